import test_tabs { BrowserTab, css, open_tab, wait }
import ./helpers { open_lesson, open_plan }

with test_tabs

const two_stones = "beam.kite.200.800.50_stone.left0.200_stone.under1.100"

test "a beam swings when a room is hung from it, and ends at the lean that the rules give" {
  tab = open_lesson("The First Bridge")
  tab.click("Hang a garden")
  tab.click("Hang it from the right end of Beam")
  wait(100ms)
  expect tab.count(css(".is-swinging")) == 1
  wait(2s)
  expect tab.count(css(".is-swinging")) == 0

  // The lean is 4 in 1,000, which drops the end of a 360 cm arm by 1 cm.
  expect tab.attribute("Beam", "transform") == "translate(0 200) rotate(0.23)"
  expect tab.attribute("Garden", "transform") == "translate(359 401) rotate(0)"
}

test "undoing in the middle of a swing stops it" {
  tab = open_lesson("The First Bridge")
  tab.click("Hang a garden")
  tab.click("Hang it from the right end of Beam")
  wait(100ms)
  tab.click("Undo")
  expect tab.count(css(".is-swinging")) == 0 and tab.count(css(".piece")) == 2
}

test "a beam swings under a copy of several pieces, but not when Undo brings them back" {
  tab = open_tab("/?plan={two_stones}")
  tab.press_in("Stone 1", "enter")
  tab.click("Copy it")
  tab.press_in("Hang it from the right end of Beam", "enter")
  wait(100ms)
  expect tab.count(css(".is-swinging")) == 1
  wait(2s)
  expect tab.attribute("Beam", "transform") == "translate(0 200) rotate(0)"
  tab.click("Take it down")
  tab.click("Undo")
  wait(100ms)
  expect tab.count(css(".is-swinging")) == 0 and tab.count(css(".piece")) == 5
}

// Whether the mobile swings once this is pressed. Any swing is over by the time that this returns.
fn swings_after(tab: BrowserTab, target: Str) -> Bool {
  tab.press_in(target, "enter")
  wait(100ms)
  swings = tab.count(css(".is-swinging")) == 1
  wait(2s)
  expect tab.count(css(".is-swinging")) == 0
  swings
}

test "Redo swings the mobile for one piece but not for several, and reduced motion never does" {
  set_time_limit(120s)
  tab = open_plan(two_stones)
  is_lively = each(true, false)
  tab.set_reduced_motion(not is_lively)
  steps = ["Hang it from the right end of Beam", "Undo", "Redo"]
  tab.click("Hang a stone")
  expect steps.map(step => swings_after(tab, step)) == [is_lively, false, is_lively]
  expect not swings_after(tab, "Undo")
  tab.press_in("Stone 1", "enter")
  tab.click("Copy it")
  expect steps.map(step => swings_after(tab, step)) == [is_lively, false, false]
  expect tab.count(css(".piece")) == 5
}
