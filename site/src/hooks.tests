import test_tabs { css }
import ./helpers { one_pair, open_lesson, open_plan, pick_up_copy, plan_on_show }

with test_tabs

test "a hook's preview is the copy's top piece, with its own rope, span and knot" {
  tab = open_plan(one_pair)
  preview = ":nth-child(2 of .offer) > .preview"
  pick_up_copy(tab, "Beam 2")
  expect tab.attribute(css("{preview} > .rope"), "y2") == "150"
  expect tab.attribute(css("{preview} > g"), "transform") == "translate(0 150)"
  expect ["first", "last"].map(end => tab.attribute(css("{preview} circle:{end}-of-type"), "cx"))
    == [some("-279"), some("341")]

  // A cell from the tray would hang under Cell 1 by a rope of 100.
  pick_up_copy(tab, "Cell 2")
  expect tab.attribute(css("{preview} > .rope"), "y2") == "430"
  expect tab.count(css("{preview} .wall")) == 1
  expect tab.attribute("Hang a cell", "aria-pressed") == "false"
}

test "a double press on a hook hangs one copy" {
  tab = open_plan(one_pair)
  pick_up_copy(tab, "Cell 2")
  tab.double_click("Hang it under Cell 1")
  expect plan_on_show(tab) == "{one_pair}_cell.under2.430"
}

test "a piece can be hung and adjusted with the keyboard alone" {
  tab = open_lesson("The First Bridge")
  tab.press_in("Hang a garden", "enter")
  expect tab.is_focused("Hang it from the right end of Beam")
  tab.press("enter")
  tab.press("shift+down")
  expect tab.is_focused("Garden") and tab.texts(css("output")) == ["2.5 m"]
}
