import test_tabs { css, open_tab, wait }
import ./helpers { open_lesson }

with test_tabs

test "a beam swings when a room is hung from it, and ends at the lean that the rules give" {
  tab = open_lesson("The First Bridge")
  tab.click("Hang a garden")
  tab.click("Hang it from the right end of Beam")
  wait(100ms)
  expect tab.count(css(".is-swinging")) == 1
  wait(2s)
  expect tab.count(css(".is-swinging")) == 0

  // The lean is 4 in 1,000, which drops the end of a 360 cm arm by 1 cm.
  expect tab.attribute("Beam", "transform") == "translate(0 200) rotate(0.23)"
  expect tab.attribute("Garden", "transform") == "translate(359 401) rotate(0)"
}

test "undoing in the middle of a swing stops it" {
  tab = open_lesson("The First Bridge")
  tab.click("Hang a garden")
  tab.click("Hang it from the right end of Beam")
  wait(100ms)
  tab.click("Undo")
  expect tab.count(css(".is-swinging")) == 0 and tab.count(css(".piece")) == 2
}

test "a beam swings under a copy of several pieces, but not when Undo brings them back" {
  tab = open_tab("/?plan=beam.kite.200.800.50_stone.left0.200_stone.under1.100")
  tab.press_in("Stone 1", "enter")
  tab.click("Copy it")
  tab.press_in("Hang it from the right end of Beam", "enter")
  wait(100ms)
  expect tab.count(css(".is-swinging")) == 1
  wait(2s)
  expect tab.attribute("Beam", "transform") == "translate(0 200) rotate(0)"
  tab.click("Take it down")
  tab.click("Undo")
  wait(100ms)
  expect tab.count(css(".is-swinging")) == 0 and tab.count(css(".piece")) == 5
}
