import test_tabs { BrowserTab, css, wait }
import ./helpers { on_phone, tap_in_turn }

with test_tabs

fn old_house_with(piece: Str) -> BrowserTab {
  tab = on_phone(390, 800, "/")
  tap_in_turn(tab, ["Pause", piece])
  tab
}

// A finger lands on the middle of the target, and goes this many pixels. Returns how far down the
// page was scrolled by that.
fn swipe(tab: BrowserTab, target: Str, across: F64, down: F64) -> F64 {
  box = tab.bounding_box(target)
  tab.finger_down(target, box.width / 2.0, box.height / 2.0)
  top = tab.bounding_box(css("main")).y
  tab.finger_move(target, box.width / 2.0 + across, box.height / 2.0 + down)
  tab.finger_up()
  wait(1s)
  top - tab.bounding_box(css("main")).y
}

fn settings(tab: BrowserTab) -> List<Text> { tab.texts(css("output")) }

test "a swipe that starts on a slider scrolls the page, and changes nothing" {
  set_time_limit(120s)
  tab = old_house_with("Cell 1")
  expect swipe(tab, "Rope", 0.0, -150.0) > 100.0
  expect settings(tab) == ["5.2 m"] and tab.value("Rope") == "520"
  expect tab.is_visible("Harmony 100%") and tab.is_disabled("Undo")
  tab.reload()
  tap_in_turn(tab, ["Pause", "Cell 1"])
  expect settings(tab) == ["5.2 m"]
  tab.press_in("Beam 1", "enter")
  for slider in ["Span", "Knot"] {
    expect swipe(tab, slider, 0.0, 60.0) < 0.0
    expect settings(tab) == ["2.9 m", "24.0 m", "34%"] and tab.is_disabled("Undo")
  }
}

test "a tap or a drag along a slider is one step, and a swipe leaves Redo as it was" {
  set_time_limit(120s)
  tab = old_house_with("Cell 1")
  tap_in_turn(tab, ["Rope"])
  expect settings(tab) == ["10.5 m"]
  tap_in_turn(tab, ["Undo", "Cell 1"])
  expect settings(tab) == ["5.2 m"] and tab.is_disabled("Undo")
  expect swipe(tab, "Rope", 0.0, -150.0) > 100.0
  tap_in_turn(tab, ["Redo", "Cell 1"])
  expect settings(tab) == ["10.5 m"] and tab.is_disabled("Redo")
  expect swipe(tab, "Rope", 60.0, 0.0) == 0.0
  expect settings(tab) == ["15.7 m"]
  tap_in_turn(tab, ["Undo", "Cell 1"])
  expect settings(tab) == ["10.5 m"]
}
