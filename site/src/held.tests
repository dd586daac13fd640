import test_tabs { BrowserTab, becomes_true, css, open_tab, wait }
import ./helpers { lift_gauge, on_phone, open_lesson, open_plan, plan_on_show, saved, tap_in_turn }
import ./lessons { Lesson }

with test_tabs

const one_pair = "beam.kite.200.1400.50_beam.left0.150.620.45_cell.left1.400_cell.right1.430"

fn pick_copy(tab: BrowserTab, name: Str) {
  tab.press_in(name, "enter")
  tab.click("Copy it")
}

fn lit_hooks(tab: BrowserTab) -> List<Text> {
  List.filled_by(tab.count(css(".hook")), at => {
    tab.name_of(css(":nth-child({at + 1} of .offer) > .hook"))
  })
}

test "a pair of cells is copied with its beam, as one step that's saved" {
  tab = open_plan(one_pair)
  pick_copy(tab, "Beam 2")
  expect tab.is_visible("Choose a hook for the copy.")
  expect lit_hooks(tab)
    == ["Hang it from the right end of Beam 1", "Hang it under Cell 1", "Hang it under Cell 2"]

  tab.click("Hang it from the right end of Beam 1")
  expect tab.texts(css("h3")) == ["Beam 3"] and tab.is_focused("Beam 3") and lit_hooks(tab) == []
  expect tab.has_text(css(".reading"), "Its rope carries 1,480 kg.") and tab.is_visible("8 at home")
  expect tab.texts(css(".goals li:nth-child(4) :is(.goal, .figure)"))
    == ["Everyone sleeps at home", "8 of 8"]

  two_pairs = one_pair + "_beam.right0.150.620.45_cell.left4.400_cell.right4.430"
  expect plan_on_show(tab) == two_pairs
  tab.click("Undo")
  expect plan_on_show(tab) == one_pair
  tab.click("Redo")
  expect plan_on_show(tab) == two_pairs
  tab.reload()
  expect plan_on_show(tab) == two_pairs
}

fn go_by_keys(tab: BrowserTab, target: Str, key: Str) {
  for _ in 0..40 {
    if not tab.is_focused(target) { tab.press(key) }
  }

  expect tab.is_focused(target)
}

test "a copy is hung within its own original, with the keyboard alone" {
  set_time_limit(120s)
  key = each("enter", "space")
  tab = open_plan("cell.kite.200_garden.under0.100")
  go_by_keys(tab, "Cell", "shift+tab")
  tab.press(key)
  go_by_keys(tab, "Copy it", "shift+tab")
  tab.press(key)
  expect tab.is_focused("Hang it under Garden")
  tab.press(key)
  tab.press("l")
  expect tab.texts(css(".load")) == ["3,240 kg", "2,520 kg", "1,620 kg", "900 kg"]
  tab.press("down")
  expect plan_on_show(tab) == "cell.kite.200_garden.under0.100_cell.under1.210_garden.under2.100"
  tab.press("ctrl+z")
  expect plan_on_show(tab) == "cell.kite.200_garden.under0.100_cell.under1.200_garden.under2.100"
}

test "a copy's residents come after those who were there" {
  plan = "beam.kite.200.1400.50_beam.left0.157.803.45_garden.right0.600_stone.right1.250_"
    + "tower.under2.120_cell.left1.400_refectory.under5.110"
  tab = open_plan(plan)
  pick_copy(tab, "Beam 2")
  tab.press_in("Hang it under Bell tower", "enter")
  expect plan_on_show(tab)
    == plan + "_beam.under4.157.803.45_stone.right7.250_cell.left7.400_refectory.under9.110"
  expect tab.texts(css(".lanes .lane > span")) == ["Aster", "Bede", "Cirro", "Dove"]

  // Nobody can leave home here, so the troubles say who lives where.
  tab.click("Troubles")
  expect tab.has_text(css(".troubles"), "Aster and Bede are cut off at Cell 1 – Refectory 2,")
  expect tab.has_text(css(".troubles"), "Cirro and Dove are cut off at Refectory 1 – Cell 2,")
}

test "a hook's preview is the copy's top piece, with its own rope, span and knot" {
  tab = open_plan(one_pair)
  preview = ":nth-child(2 of .offer) > .preview"
  pick_copy(tab, "Beam 2")
  expect tab.attribute(css("{preview} > .rope"), "y2") == "150"
  expect tab.attribute(css("{preview} > g"), "transform") == "translate(0 150)"
  expect ["first", "last"].map(end => tab.attribute(css("{preview} circle:{end}-of-type"), "cx"))
    == [some("-279"), some("341")]

  // A cell from the tray would hang under Cell 1 by a rope of 100.
  pick_copy(tab, "Cell 2")
  expect tab.attribute(css("{preview} > .rope"), "y2") == "430"
  expect tab.count(css("{preview} .wall")) == 1
  expect tab.attribute("Hang a cell", "aria-pressed") == "false"
}

test "a copy that the kite can't lift is refused whole, though its top piece would fit" {
  tab = open_lesson("A Branch")
  pick_copy(tab, "Beam")
  expect tab.is_visible(
    "The kite can't lift a copy. It would add 1,660 kg, with only 1,240 kg to spare."
  )
  expect lit_hooks(tab) == [] and tab.count(css(".piece")) == 3 and tab.is_disabled("Undo")
  expect tab.texts(css("h3")) == ["Beam"] and tab.is_focused("Copy it")
}

test "a copy that takes the very last of the lift is hung" {
  tab = open_plan("tower.kite.200_" + List.filled_by(5, at => "tower.under{at}.100").join("_"))
  pick_copy(tab, "Bell tower 1")
  tab.press("enter")
  expect lift_gauge(tab) == ["Carrying 12,000 of 12,000 kg", "0 kg to spare"]
}

type Way = escape | cancel | other_sky | other_piece | same_piece

test "a copy that's put back leaves the link, what's saved, Undo and Redo as they were" {
  set_time_limit(120s)
  tab = open_plan(one_pair)
  tab.press_in("Cell 1", "down")
  tab.click("Undo")
  before = saved(tab)
  for way in Way.all {
    pick_copy(tab, "Cell 2")
    expect lit_hooks(tab).size == 3 and saved(tab) == before
    match way {
      :escape => tab.press("escape")
      :cancel => tab.click("Cancel")
      :other_sky => {
        tab.click("Open Sky")
        expect lit_hooks(tab) == []
        tab.click("A Friend's Monastery")
      }
      :other_piece => tab.click("Beam 1")
      :same_piece => tab.press_in("Cell 2", "enter")
    }

    expect lit_hooks(tab) == [] and plan_on_show(tab) == one_pair and saved(tab) == before
  }

  tab.click("Redo")
  expect plan_on_show(tab) == one_pair.replace("left1.400", "left1.410") and tab.is_disabled("Redo")
  for _ in 0..2 { tab.click("Undo") }
  expect plan_on_show(tab) == "" and tab.is_disabled("Undo")
}

test "picking from the tray puts the copy back, even for a piece of the same kind" {
  kind = each("stone", "cell")
  tab = open_plan(one_pair)
  pick_copy(tab, "Cell 2")
  tab.click("Hang a {kind}")
  tab.click("Hang it under Cell 1")
  expect plan_on_show(tab) == "{one_pair}_{kind}.under2.100" and lit_hooks(tab) == []
}

test "Undo, Redo and an arrow key each put the copy back" {
  tab = open_plan(one_pair)
  for (key, rope) in [("down", 440), ("ctrl+z", 430), ("ctrl+shift+z", 440)] {
    pick_copy(tab, "Beam 2")
    expect lit_hooks(tab).size == 3
    tab.press_in("Cell 2", key)
    expect lit_hooks(tab) == [] and plan_on_show(tab) == one_pair.replace("430", "{rope}")
  }
}

test "another tab puts the copy back by changing this sky, but not by changing another" {
  first = open_plan(one_pair)
  pick_copy(first, "Cell 2")
  second = open_lesson("A Branch")
  second.press_in("Garden", "down")
  expect lit_hooks(first).size == 3
  second.click("A Friend's Monastery")
  second.press_in("Cell 1", "down")
  expect lit_hooks(first) == []
}

test "of two tabs that each hold a copy, the first to hang it puts the other's back" {
  first = open_plan(one_pair)
  second = open_tab("/")
  pick_copy(first, "Beam 2")
  pick_copy(second, "Cell 2")
  second.press("enter")
  first.press("enter")
  for tab in [first, second] {
    expect lit_hooks(tab) == [] and plan_on_show(tab) == "{one_pair}_cell.right0.430"
  }
}

test "a suggestion stays while a copy is held, and trying it puts the copy back" {
  set_time_limit(120s)
  plan = "beam.kite.200.700.63_cell.left0.500_beam.right0.100.450.74_stone.left2.610_"
    + "garden.right2.380"
  tab = open_plan(plan)
  tab.click("Suggest a change")
  expect becomes_true(20s, () => tab.is_visible("Try it"))
  pick_copy(tab, "Stone")
  expect lit_hooks(tab).size == 3 and tab.is_visible("Stone's rope, from 6.1 m to 7.4 m.")
  tab.click("Try it")
  expect lit_hooks(tab) == [] and plan_on_show(tab) == plan.replace("610", "740")
}

test "the clock waits while a copy is held" {
  tab = open_lesson("A Branch")
  pick_copy(tab, "Cell")
  tab.click("Play")
  wait(2s)
  expect tab.texts(css("time")) == ["07:00"]
  tab.press("escape")
  wait(1050ms)
  expect tab.texts(css("time")) == ["07:12"]
}

test "a double press on a hook hangs one copy" {
  tab = open_plan(one_pair)
  pick_copy(tab, "Cell 2")
  tab.double_click("Hang it under Cell 1")
  expect plan_on_show(tab) == "{one_pair}_cell.under2.430"
}

test "a garden is copied on a phone, and the day follows" {
  set_time_limit(120s)
  tab = on_phone(390, 800, "/")
  tap_in_turn(tab, ["A Branch"])
  expect tab.is_visible("Harmony 50%")
  tap_in_turn(tab, ["Garden", "Copy it", "Hang it under Cell", "Troubles"])
  expect tab.texts(css("h3")) == ["Garden 2"] and tab.texts(css("output")) == ["5.7 m"]
  expect tab.is_visible("Harmony 25%") and tab.texts(css(".figure")).has("11.0°")
  expect tab.texts(css(".troubles li"))[0]
    == "Tending: Aster and Bede wait at Cell – Garden 1, a 1.9 m step, with Garden 1 higher."
}

test "on a phone, a copy's hooks are brought into view, and the prompt covers none" {
  set_time_limit(120s)
  tab = on_phone(360, 500, "/?plan=beam.kite.100.3600.25_tower.right0.100_beam.left0.100.3600.50")
  wait(1s)
  tab.press_in("Beam 1", "enter")
  expect not tab.overflows_horizontally(css("html"))
  tab.focus("Share")
  tab.scroll_by(css(".tray"), 0.0, 500.0)
  wait(1s)
  tap_in_turn(tab, ["Copy it"])
  (prompt, hooks) = (tab.bounding_box(css(".prompt")), tab.bounding_boxes(css(".hook path")))
  expect prompt.y >= 0.0 and hooks.size == 3
  expect hooks.all(hook => prompt.y + prompt.height < hook.y < 500.0 - hook.height)
}

test "a copy can be hung in every sky" {
  set_time_limit(120s)
  tab = open_plan("")
  for lesson in Lesson.all {
    tab.click(css("[role=tab]", showing: lesson.title))

    // Some kites have too little lift to spare for two beams, until a room is taken down.
    if tab.count(css(".piece")) > 0 {
      tab.press_in(css(":nth-last-child(1 of .piece)"), "enter")
      tab.press("delete")
    }

    before = tab.count(css(".piece"))
    tab.press_in("Hang a beam", "enter")
    tab.press_in(css(".offer:last-of-type > .hook"), "enter")
    tab.click("Copy it")
    tab.press("enter")
    expect tab.count(css(".piece")) == before + 2
  }
}
