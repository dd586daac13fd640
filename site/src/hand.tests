import test_tabs { becomes_true, css, wait }
import ./helpers {
  lift_gauge, lit_hooks, one_pair, open_lesson, open_plan, pick_up_copy, plan_on_show, saved,
}

with test_tabs

test "a room that the kite can't lift is refused, with the reason" {
  tab = open_lesson("The First Bridge")
  tab.click("Hang a bell tower")
  expect tab.is_visible(
    "The kite can't lift a bell tower. It would add 1,000 kg, with only 940 kg to spare."
  )
  expect tab.count(css(".hook")) == 0 and tab.count(css(".piece")) == 2
}

test "a piece that takes the very last of the lift is hung" {
  tab = open_lesson("The First Bridge")
  tab.click("Hang a garden")
  tab.click("Hang it under Cell")
  tab.click("Hang a beam")
  tab.click("Hang it from the kite")
  expect lift_gauge(tab) == ["Carrying 1,700 of 1,700 kg", "0 kg to spare"]
}

test "a piece in hand stops the clock, and there are several ways to put it back" {
  set_time_limit(120s)
  tab = open_lesson("The First Bridge")
  tab.click("Play")
  tab.click("Hang a stone")
  wait(2s)
  expect tab.texts(css("time")) == ["07:00"] and tab.count(css(".hook")) == 2
  tab.click(each("Hang a stone", "Cancel", "Hang a refectory", "A Branch", "Start over"))
  wait(2s)
  expect tab.texts(css("time")) != ["07:00"] and tab.count(css(".hook")) == 0
}

test "a copy that the kite can't lift is refused whole, though its top piece would fit" {
  tab = open_lesson("A Branch")
  pick_up_copy(tab, "Beam")
  expect tab.is_visible(
    "The kite can't lift a copy. It would add 1,660 kg, with only 1,240 kg to spare."
  )
  expect lit_hooks(tab) == [] and tab.count(css(".piece")) == 3 and tab.is_disabled("Undo")
  expect tab.texts(css("h3")) == ["Beam"] and tab.is_focused("Copy it")
}

test "a copy that takes the very last of the lift is hung" {
  tab = open_plan("tower.kite.200_" + List.filled_by(5, at => "tower.under{at}.100").join("_"))
  pick_up_copy(tab, "Bell tower 1")
  tab.press("enter")
  expect lift_gauge(tab) == ["Carrying 12,000 of 12,000 kg", "0 kg to spare"]
}

type Way = escape | cancel | other_sky | other_piece | same_piece

test "a copy that's put back leaves the link, what's saved, Undo and Redo as they were" {
  set_time_limit(120s)
  tab = open_plan(one_pair)
  tab.press_in("Cell 1", "down")
  tab.click("Undo")
  before = saved(tab)
  for way in Way.all {
    pick_up_copy(tab, "Cell 2")
    expect lit_hooks(tab).size == 3 and saved(tab) == before
    match way {
      :escape => tab.press("escape")
      :cancel => tab.click("Cancel")
      :other_sky => {
        tab.click("Open Sky")
        expect lit_hooks(tab) == []
        tab.click("A Friend's Monastery")
      }
      :other_piece => tab.click("Beam 1")
      :same_piece => tab.press_in("Cell 2", "enter")
    }

    expect lit_hooks(tab) == [] and plan_on_show(tab) == one_pair and saved(tab) == before
  }

  tab.click("Redo")
  expect plan_on_show(tab) == one_pair.replace("left1.400", "left1.410") and tab.is_disabled("Redo")
  for _ in 0..2 { tab.click("Undo") }
  expect plan_on_show(tab) == "" and tab.is_disabled("Undo")
}

test "picking from the tray puts the copy back, even for a piece of the same kind" {
  kind = each("stone", "cell")
  tab = open_plan(one_pair)
  pick_up_copy(tab, "Cell 2")
  tab.click("Hang a {kind}")
  tab.click("Hang it under Cell 1")
  expect plan_on_show(tab) == "{one_pair}_{kind}.under2.100" and lit_hooks(tab) == []
}

test "Undo, Redo and an arrow key each put the copy back" {
  tab = open_plan(one_pair)
  for (key, rope) in [("down", 440), ("ctrl+z", 430), ("ctrl+shift+z", 440)] {
    pick_up_copy(tab, "Beam 2")
    expect lit_hooks(tab).size == 3
    tab.press_in("Cell 2", key)
    expect lit_hooks(tab) == [] and plan_on_show(tab) == one_pair.replace("430", "{rope}")
  }
}

test "a suggestion stays while a copy is in hand, and trying it puts the copy back" {
  set_time_limit(120s)
  plan = "beam.kite.200.700.63_cell.left0.500_beam.right0.100.450.74_stone.left2.610_"
    + "garden.right2.380"
  tab = open_plan(plan)
  tab.click("Suggest a change")
  expect becomes_true(20s, () => tab.is_visible("Try it"))
  pick_up_copy(tab, "Stone")
  expect lit_hooks(tab).size == 3 and tab.is_visible("Stone's rope, from 6.1 m to 7.4 m.")
  tab.click("Try it")
  expect lit_hooks(tab) == [] and plan_on_show(tab) == plan.replace("610", "740")
  tab.click("Undo")
  expect lit_hooks(tab) == [] and plan_on_show(tab) == plan
}

test "the clock waits while a copy is in hand" {
  tab = open_lesson("A Branch")
  pick_up_copy(tab, "Cell")
  tab.click("Play")
  wait(2s)
  expect tab.texts(css("time")) == ["07:00"]
  tab.press("escape")
  wait(1050ms)
  expect tab.texts(css("time")) == ["07:12"]
}
