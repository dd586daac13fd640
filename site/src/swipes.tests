import test_tabs { BrowserTab, becomes_true, css, wait }
import ./helpers { old_house_on_phone, on_phone, saved, tap_in_turn }

with test_tabs

// A finger lands on the middle of the target, strays sideways by `wobble`, and then goes on to the
// point that's this many pixels from the middle. Returns how far down that scrolled the page.
fn swipe(tab: BrowserTab, target: Str, across: F64, down: F64, wobble: F64 = 0.0) -> F64 {
  // The target is brought into view, and then clear of the window's edges.
  tab.scroll_by(target, 0.0, 0.0)
  box = tab.bounding_box(target)
  tab.scroll_by(target, 0.0, box.y - 250.0)
  tab.finger_down(target, box.width / 2.0, box.height / 2.0)
  top = tab.bounding_box(css("main")).y
  if wobble != 0.0 {
    tab.finger_move(target, box.width / 2.0 + wobble, box.height / 2.0)
  }

  tab.finger_move(target, box.width / 2.0 + across, box.height / 2.0 + down)
  tab.finger_up()
  wait(1s)
  top - tab.bounding_box(css("main")).y
}

fn settings(tab: BrowserTab) -> List<Text> { tab.texts(css("output")) }

test "a swipe that starts on a slider scrolls the page, and changes nothing" {
  set_time_limit(120s)
  tab = old_house_on_phone(taps: ["Cell 1"])
  expect swipe(tab, "Rope", 0.0, -150.0) > 100.0
  expect settings(tab) == ["5.2 m"] and tab.value("Rope") == "520"
  expect tab.is_visible("Harmony 100%") and tab.is_disabled("Undo")
  tab.reload()
  tap_in_turn(tab, ["Pause", "Cell 1"])
  expect settings(tab) == ["5.2 m"]
  tab.press_in("Beam 1", "enter")
  for slider in ["Span", "Knot"] {
    expect swipe(tab, slider, 0.0, 60.0) < 0.0
    expect settings(tab) == ["2.9 m", "24.0 m", "34%"] and tab.is_disabled("Undo")
  }
}

test "a tap or a drag along a slider is one step, and a swipe leaves Redo as it was" {
  set_time_limit(120s)
  tab = old_house_on_phone(taps: ["Cell 1"])
  tap_in_turn(tab, ["Rope"])
  expect settings(tab) == ["10.5 m"]
  tap_in_turn(tab, ["Undo", "Cell 1"])
  expect settings(tab) == ["5.2 m"] and tab.is_disabled("Undo")
  expect swipe(tab, "Rope", 0.0, -150.0) > 100.0
  tap_in_turn(tab, ["Redo", "Cell 1"])
  expect settings(tab) == ["10.5 m"] and tab.is_disabled("Redo")
  expect swipe(tab, "Rope", 60.0, 0.0) == 0.0
  expect settings(tab) == ["15.7 m"]
  tap_in_turn(tab, ["Undo", "Cell 1"])
  expect settings(tab) == ["10.5 m"]
}

// There's something for a swipe to spoil: a step to undo, one to redo, and a suggestion on show.
fn at_work() -> BrowserTab {
  tab = on_phone(390, 500, "/")
  tab.set_frame_rate(4)
  tap_in_turn(tab, ["The Level Beam", "Pause"])
  for key in ["down", "down", "ctrl+z", "enter"] { tab.press_in("Beam", key) }
  tab.tap("Suggest a change")
  expect becomes_true(20s, () => tab.is_visible("Try it"))
  tab
}

// All that the page shows, including its fields and disabled buttons, and all that it has saved.
fn everything(tab: BrowserTab) -> (Text, List<Text?>) { (tab.screen(), saved(tab)) }

const sliders: List<Text> = ["Rope", "Span", "Knot", "Time of day", css(".lanes .lane:first-child")]

const buttons: List<Text> = ["Level it", "Take it down", "Try it", "Hang a cell", "Redo", "Bridges"]

test "a swipe only scrolls the page, wherever it starts and however it slants" {
  set_time_limit(300s)
  tab = at_work()
  before = everything(tab)
  (across, down, wobble) =
    each((0.0, -60.0, 0.0), (-30.0, 60.0, 0.0), (60.0, -60.0, 0.0), (10.0, 80.0, 10.0))

  for target in sliders + buttons {
    expect swipe(tab, target, across, down, wobble: wobble) * down < 0.0
    expect (target, everything(tab)) == (target, before)
  }
}

// A phone's page coasts after a swipe, and goes a little further under the finger that stops it.
test "a finger that stops the page coasting sets nothing" {
  set_time_limit(120s)
  tab = at_work()
  before = everything(tab)
  for target in sliders {
    tab.finger_down(target, 100.0, 8.0)
    tab.scroll_by(target, 0.0, 10.0)
    tab.finger_up()
    wait(1s)
    expect (target, everything(tab)) == (target, before)
  }
}

test "a tap on the chart or a drag along it still moves the clock" {
  set_time_limit(120s)
  tab = old_house_on_phone(taps: ["Cell 1"])

  // On a touch screen the slider's thumb is wide, which shortens its track.
  (target, later) = each(("Time of day", "01:15"), (css(".lanes .lane:first-child"), "01:00"))
  tap_in_turn(tab, [target])
  expect tab.texts(css("time")) == ["19:00"]
  expect swipe(tab, target, tab.bounding_box(css(".dial")).width / 4.0, 0.0) == 0.0
  expect tab.texts(css("time")) == [later]
}

test "a slider answers the keys after a swipe, and an interrupted drag along it is dropped" {
  set_time_limit(120s)
  tab = old_house_on_phone(taps: ["Cell 1"])
  expect swipe(tab, "Rope", 0.0, -150.0) > 100.0
  tab.press_in("Rope", "right")
  expect settings(tab) == ["5.3 m"]
  tab.finger_down("Rope", 100.0, 10.0)
  tab.finger_move("Rope", 160.0, 10.0)
  expect settings(tab) != ["5.3 m"]
  tab.cancel_touch()
  tab.press_in("Rope", "right")
  expect settings(tab) == ["5.4 m"]
}
