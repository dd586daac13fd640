import test_tabs { BrowserTab, css, wait }
import ./helpers { on_phone, open_lesson, open_plan, plan_on_show }

with test_tabs

// The pointer is pressed on the garden, and then moved down by a quarter of its height, with its
// outline, of 430 cm.
fn start_drag(tab: BrowserTab) {
  wait(1s)
  box = tab.bounding_box(css(".garden .grip"))
  tab.point_at(css(".garden .grip"), box.width / 2.0, box.height / 2.0)
  tab.pointer_down()
  tab.point_at(css(".garden .grip"), box.width / 2.0, box.height * 0.75)
}

fn rope(tab: BrowserTab) -> List<Text> {
  tab.click("Garden")
  tab.texts(css("output"))
}

test "a room follows the pointer at any zoom, and a drag is one step to undo" {
  tab = open_lesson("A Branch")
  tab.resize(1280, 800)
  if each(false, true) {
    tab.click("Zoom in")
    tab.press_in("The monastery", "down")
    tab.press_in("The monastery", "down")
  }

  start_drag(tab)
  tab.pointer_up()
  expect tab.texts(css("output")) == ["6.8 m"]
  tab.click("Undo")
  expect tab.is_disabled("Undo") and rope(tab) == ["5.7 m"]
}

test "a click selects a piece, and changes nothing" {
  tab = open_lesson("A Branch")
  expect rope(tab) == ["5.7 m"] and tab.is_disabled("Undo")
}

test "Escape drops a drag, and the pointer then moves nothing" {
  tab = open_lesson("A Branch")
  start_drag(tab)
  expect tab.texts(css("output")) == ["6.8 m"]
  tab.press("escape")
  tab.point_at(css(".garden .grip"), 30.0, 30.0)
  tab.pointer_up()
  expect tab.texts(css("output")) == ["5.7 m"] and tab.is_disabled("Undo")
}

test "a piece can be taken down in the middle of a drag" {
  tab = open_lesson("A Branch")
  start_drag(tab)
  tab.press("delete")
  tab.point_at(css(".cell .grip"), 30.0, 30.0)
  tab.pointer_up()
  expect tab.count(css(".piece")) == 2
  tab.click("Play")
  wait(1050ms)
  expect tab.texts(css("time")) != ["07:00"]
}

test "a press on the empty sky lets go of the selection" {
  tab = open_lesson("A Branch")
  expect rope(tab) == ["5.7 m"]
  tab.point_at(css(".monastery"), 20.0, 20.0)
  tab.pointer_down()
  tab.pointer_up()
  expect tab.count(css("output")) == 0
}

test "a finger drags a room on a phone" {
  tab = on_phone(390, 800, "/")
  tab.click("A Branch")
  tab.click("Pause")
  wait(1s)
  box = tab.bounding_box(css(".garden .grip"))
  tab.finger_down(css(".garden .grip"), box.width / 2.0, box.height / 2.0)
  tab.finger_move(css(".garden .grip"), box.width / 2.0, box.height * 0.75)
  tab.finger_up()
  expect tab.texts(css("output")) == ["6.8 m"]
}

fn with_finger_on_garden() -> BrowserTab {
  tab = on_phone(1280, 800, "/")
  tab.click("A Branch")
  tab.click("Pause")
  wait(1s)
  tab.finger_down(css(".garden .grip"), 30.0, 30.0)
  tab
}

test "a finger that's left on a piece that has been taken down moves nothing" {
  set_time_limit(120s)
  tab = with_finger_on_garden()
  tab.press("delete")
  tab.press_in("Cell", "enter")
  tab.finger_down("Rope", 100.0, 10.0, finger: 2)
  chosen = tab.value("Rope")
  tab.finger_move(css(".cell .grip"), 30.0, 30.0)
  expect tab.value("Rope") == chosen
}

test "however a drag is ended, its finger has no say in the next change" {
  set_time_limit(180s)
  tab = with_finger_on_garden()
  tab.press(each("escape", "ctrl+z", "down", "delete"))
  tab.press_in("Cell", "enter")
  tab.finger_down("Rope", 100.0, 10.0, finger: 2)
  chosen = tab.value("Rope")
  expect chosen != "600"
  if each(true, false) { tab.finger_move(css(".cell .grip"), 30.0, 30.0) } else { tab.finger_up() }
  expect tab.value("Rope") == chosen

  // The slider is still held, so its change can still be dropped.
  tab.press("escape")
  expect tab.value("Rope") == "600"
}

test "the mouse doesn't take over a finger's drag, and an interrupted touch drops it" {
  set_time_limit(120s)
  tab = with_finger_on_garden()
  tab.click("Cell")
  tab.finger_move(css(".garden .grip"), 30.0, 60.0)
  expect tab.texts(css("h3")) == ["Garden"] and tab.value("Rope") != "570"
  tab.cancel_touch()
  expect tab.value("Rope") == "570" and tab.is_disabled("Undo")
}

// The mouse is pressed on the middle of a piece, and dragged by this many pixels.
fn drag_by(tab: BrowserTab, piece: Str, across: F64, down: F64) {
  (stage, box) = (tab.bounding_box(css(".stage")), tab.bounding_box(piece))
  (x, y) = (box.x + box.width / 2.0 - stage.x, box.y + box.height / 2.0 - stage.y)
  tab.point_at(css(".stage"), x, y)
  tab.pointer_down()
  tab.point_at(css(".stage"), x + across, y + down)
  tab.pointer_up()
}

// A test can press the right button, but can't move the mouse while it's down.
test "a sideways drag only selects a piece that's under another, and the right button does nothing" {
  plan = "beam.kite.200.800.50_cell.left0.200_garden.under1.100"
  tab = open_plan(plan)
  tab.reload()
  wait(1s)
  drag_by(tab, "Garden", 80.0, 0.0)
  expect tab.texts(css("h3")) == ["Garden"] and tab.is_disabled("Undo")
  expect plan_on_show(tab) == plan
  wait(1s)
  tab.right_click("Cell")
  expect tab.texts(css("h3")) == ["Garden"] and tab.is_disabled("Undo")
  expect plan_on_show(tab) == plan
}

test "a drag works straight after a click on a slider, and each is a step to undo" {
  tab = open_lesson("A Branch")
  tab.click("Garden")
  tab.click("Rope")
  wait(1s)
  expect tab.texts(css("output")) == ["10.5 m"]
  drag_by(tab, "Garden", 0.0, -80.0)
  expect tab.texts(css("output")) == ["6.7 m"]
  tab.click("Undo")
  expect rope(tab) == ["10.5 m"]
  tab.click("Undo")
  expect rope(tab) == ["5.7 m"] and tab.is_disabled("Undo")
}

test "a drag works straight after an arrow key on a slider" {
  tab = open_lesson("A Branch")
  tab.click("Beam")
  tab.press_in("Knot", "right")
  wait(1s)
  expect tab.texts(css("output")) == ["2.0 m", "8.0 m", "56%"]
  drag_by(tab, "Beam", 0.0, 60.0)
  expect tab.texts(css("output")) == ["4.4 m", "8.0 m", "56%"]
}

// These are the controls of A Branch while its beam is selected, apart from those that leave the
// sky or empty it.
const sliders: List<Text> = ["Rope", "Span", "Knot", "Time of day"]

const buttons: List<Text> = [
  "Level it", "Copy it", "Close", "Undo", "Redo", "Show loads", "Hang a stone", "Suggest a change",
  "Hurry", "Bridges", "Beam", "Garden",
]

test "whichever control was used last, the first drag moves its piece, and is one step to undo" {
  set_time_limit(300s)
  tab = open_lesson("A Branch")
  tab.set_frame_rate(4)
  (piece, is_by_key) = (each("Beam", "Garden"), each(false, true))
  for control in sliders + buttons {
    // This selects the beam, and leaves something for both Undo and Redo.
    for key in ["down", "up", "down", "ctrl+z"] { tab.press_in("Beam", key) }
    tab.press("enter")
    if is_by_key {
      tab.press_in(control, if sliders.has(control) { "right" } else { "enter" })
    } else {
      tab.click(control)
    }

    wait(1s)
    (before, was) = (ropes(tab), tab.bounding_box(css(".garden .grip")))

    // The garden's outline is 430 cm high, so this is a meter.
    drag_by(tab, piece, 0.0, was.height / 4.3)
    var expected = copy before
    expected[if piece == "Beam" { 0 } else { 2 }] += 100
    expect (control, ropes(tab)) == (control, expected)
    tab.press("ctrl+z")
    expect ropes(tab) == before
  }
}

// The length of each rope that's drawn, which can be read without moving the focus.
fn ropes(tab: BrowserTab) -> List<Int> {
  List.filled_by(tab.count(css(".monastery > .rope")), at => {
    line = css(":nth-child({at + 1} of .monastery > .rope)")
    top = tab.attribute(line, "y1")?.to_int() else panic("a rope has a top")
    foot = tab.attribute(line, "y2")?.to_int() else panic("a rope has a foot")
    foot - top
  })
}

test "however far the page is scrolled, the picture stays put under a finger" {
  set_time_limit(120s)
  tab = on_phone(390, 800, "/")
  tab.tap("Pause")
  tab.scroll_by(css(".stage"), 0.0, -1000.0)
  for _ in 0..4 {
    tab.scroll_by(css(".stage"), 0.0, 100.0)
    before = tab.bounding_box(css(".stage"))
    tab.finger_down("Cell 1", 15.0, 15.0)
    expect tab.bounding_box(css(".stage")) == before
    tab.finger_up()
    tab.press("escape")
    expect tab.bounding_box(css(".stage")) == before
  }
}
