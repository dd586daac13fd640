import test_tabs { BrowserTab, css }
import ./helpers {
  lift_gauge, lit_hooks, on_phone, one_pair, open_lesson, open_plan, pick_up_copy, plan_on_show,
  tap_in_turn,
}

with test_tabs

test "a garden is hung on a free hook, and can be undone and redone" {
  tab = open_lesson("The First Bridge")
  expect lift_gauge(tab) == ["Carrying 760 of 1,700 kg", "940 kg to spare"]
    and tab.is_disabled("Undo")
  tab.click("Hang a garden")
  expect tab.count(css(".hook")) == 2
  tab.click("Hang it from the right end of Beam")
  expect lift_gauge(tab) == ["Carrying 1,660 of 1,700 kg", "40 kg to spare"]
  expect tab.count(css(".piece.garden")) == 1 and tab.count(css(".hook")) == 0
  tab.click("Undo")
  expect tab.count(css(".piece.garden")) == 0
  tab.click("Redo")
  expect tab.count(css(".piece.garden")) == 1 and tab.is_disabled("Redo")
}

test "a pair of cells is copied with its beam, as one step that's saved" {
  tab = open_plan(one_pair)
  pick_up_copy(tab, "Beam 2")
  expect tab.is_visible("Choose a hook for the copy.")
  expect lit_hooks(tab)
    == ["Hang it from the right end of Beam 1", "Hang it under Cell 1", "Hang it under Cell 2"]

  tab.click("Hang it from the right end of Beam 1")
  expect tab.texts(css("h3")) == ["Beam 3"] and tab.is_focused("Beam 3") and lit_hooks(tab) == []
  expect tab.has_text(css(".reading"), "Its rope carries 1,480 kg.") and tab.is_visible("8 at home")
  expect tab.texts(css(".goals li:nth-child(4) :is(.goal, .figure)"))
    == ["Everyone sleeps at home", "8 of 8"]

  two_pairs = one_pair + "_beam.right0.150.620.45_cell.left4.400_cell.right4.430"
  expect plan_on_show(tab) == two_pairs
  tab.click("Undo")
  expect plan_on_show(tab) == one_pair
  tab.click("Redo")
  expect plan_on_show(tab) == two_pairs
  tab.reload()
  expect plan_on_show(tab) == two_pairs
}

fn go_by_keys(tab: BrowserTab, target: Str, key: Str) {
  for _ in 0..40 {
    if not tab.is_focused(target) { tab.press(key) }
  }

  expect tab.is_focused(target)
}

test "a copy is hung within its own original, with the keyboard alone" {
  set_time_limit(120s)
  key = each("enter", "space")
  tab = open_plan("cell.kite.200_garden.under0.100")
  go_by_keys(tab, "Cell", "shift+tab")
  tab.press(key)
  go_by_keys(tab, "Copy it", "shift+tab")
  tab.press(key)
  expect tab.is_focused("Hang it under Garden")
  tab.press(key)
  tab.press("l")
  expect tab.texts(css(".load")) == ["3,240 kg", "2,520 kg", "1,620 kg", "900 kg"]
  tab.press("down")
  expect plan_on_show(tab) == "cell.kite.200_garden.under0.100_cell.under1.210_garden.under2.100"
  tab.press("ctrl+z")
  expect plan_on_show(tab) == "cell.kite.200_garden.under0.100_cell.under1.200_garden.under2.100"
}

test "a copy's residents come after those who were there" {
  plan = "beam.kite.200.1400.50_beam.left0.157.803.45_garden.right0.600_stone.right1.250_"
    + "tower.under2.120_cell.left1.400_refectory.under5.110"
  tab = open_plan(plan)
  pick_up_copy(tab, "Beam 2")
  tab.press_in("Hang it under Bell tower", "enter")
  expect plan_on_show(tab)
    == plan + "_beam.under4.157.803.45_stone.right7.250_cell.left7.400_refectory.under9.110"
  expect tab.texts(css(".lanes .lane > span")) == ["Aster", "Bede", "Cirro", "Dove"]

  // Nobody can leave home here, so the troubles say who lives where.
  tab.click("Troubles")
  expect tab.has_text(css(".troubles"), "Aster and Bede are cut off at Cell 1 – Refectory 2,")
  expect tab.has_text(css(".troubles"), "Cirro and Dove are cut off at Refectory 1 – Cell 2,")
}

test "a garden is copied on a phone, and the day follows" {
  set_time_limit(120s)
  tab = on_phone(390, 800, "/")
  tap_in_turn(tab, ["A Branch"])
  expect tab.is_visible("Harmony 50%")
  tap_in_turn(tab, ["Garden", "Copy it", "Hang it under Cell", "Troubles"])
  expect tab.texts(css("h3")) == ["Garden 2"] and tab.texts(css("output")) == ["5.7 m"]
  expect tab.is_visible("Harmony 25%") and tab.texts(css(".figure")).has("11.0°")
  expect tab.texts(css(".troubles li"))[0]
    == "Tending: Aster and Bede wait at Cell – Garden 1, a 1.9 m step, with Garden 1 higher."
}

test "a copy can be hung in every sky" {
  set_time_limit(120s)
  tab = open_plan("")
  for lesson in Lesson.all {
    tab.click(css("[role=tab]", showing: lesson.title))

    // Some kites have too little lift to spare for two beams, until a room is taken down.
    if tab.count(css(".piece")) > 0 {
      tab.press_in(css(":nth-last-child(1 of .piece)"), "enter")
      tab.press("delete")
    }

    before = tab.count(css(".piece"))
    tab.press_in("Hang a beam", "enter")
    tab.press_in(css(".offer:last-of-type > .hook"), "enter")
    tab.click("Copy it")
    tab.press("enter")
    expect tab.count(css(".piece")) == before + 2
  }
}

test "a beam that takes over a hook is the one that's selected" {
  tab = open_lesson("A Branch")
  tab.click("Hang a beam")
  tab.click("Hang it from the left end of Beam")
  expect tab.texts(css("h3")) == ["Beam 2"]
  expect tab.has_text(css(".reading"), "carries 760 kg.") and tab.has_text(css(".reading"), "left.")
}
