import test_tabs { css, open_tab }
import ./helpers {
  lit_hooks, one_pair, open_lesson, open_plan, pick_up_copy, plan_on_show, store_plan,
}

with test_tabs

test "a second tab follows the first, and can't undo its work" {
  first = open_lesson("A Branch")
  second = open_tab("/")
  second.press_in("Garden", "down")
  first.click("Garden")
  expect first.texts(css("output")) == ["5.8 m"]
  first.click("Take it down")
  expect second.count(css(".piece")) == 2 and second.is_disabled("Undo")
  expect second.count(css("output")) == 0
}

test "a change in another tab ends the Undo of a sky that isn't on show" {
  first = open_lesson("A Branch")
  first.press_in("Garden", "enter")
  first.click("Take it down")
  first.click("The Tide")
  second = open_lesson("A Branch")
  second.press_in("Hang a stone", "enter")
  second.press_in("Hang it under Cell", "enter")
  first.click("A Branch")
  expect plan_on_show(first) == "beam.kite.200.800.55_cell.left0.600_stone.under1.100"
  expect first.is_disabled("Undo")
}

test "another tab's change ends a sky's Undo even if this tab slept through it" {
  tab = open_lesson("A Branch")
  tab.press_in("Garden", "down")
  tab.click("The Tide")
  store_plan(tab, "branch", "cell.kite.200", is_heard: false)
  tab.click("A Branch")
  expect plan_on_show(tab) == "cell.kite.200" and tab.is_disabled("Undo")
}

test "another tab puts the copy back by changing this sky, but not by changing another" {
  first = open_plan(one_pair)
  pick_up_copy(first, "Cell 2")
  second = open_lesson("A Branch")
  second.press_in("Garden", "down")
  expect lit_hooks(first).size == 3
  second.click("A Friend's Monastery")
  second.press_in("Cell 1", "down")
  expect lit_hooks(first) == []
}

test "of two tabs that each hold a copy, the first to hang it puts the other's back" {
  first = open_plan(one_pair)
  second = open_tab("/")
  pick_up_copy(first, "Beam 2")
  pick_up_copy(second, "Cell 2")
  second.press("enter")
  first.press("enter")
  for tab in [first, second] {
    expect lit_hooks(tab) == [] and plan_on_show(tab) == "{one_pair}_cell.right0.430"
  }
}
