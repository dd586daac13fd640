import test_tabs { BrowserTab, css, wait }
import ./helpers { on_phone, tap_in_turn }

with test_tabs

// In pixels, from the top left corner of the picture's frame.
data Spot { x: F64, y: F64 }

fn Spot.moved(self, across: F64, down: F64) -> Spot { Spot { x: @x + across, y: @y + down } }

fn middle_of(tab: BrowserTab, target: Str) -> Spot {
  (frame, box) = (tab.bounding_box(css(".stage")), tab.bounding_box(target))
  Spot { x: box.x + box.width / 2.0 - frame.x, y: box.y + box.height / 2.0 - frame.y }
}

fn land(tab: BrowserTab, finger: Int, spot: Spot) {
  tab.finger_down(css(".stage"), spot.x, spot.y, finger: finger)
}

fn slide(tab: BrowserTab, finger: Int, spot: Spot) {
  tab.finger_move(css(".stage"), spot.x, spot.y, finger: finger)
}

// The first finger goes this far, and the second goes as far the other way.
fn pinch(tab: BrowserTab, first: Spot, second: Spot, across: F64, down: F64) {
  land(tab, 1, first)
  land(tab, 2, second)
  slide(tab, 1, first.moved(across, down))
  slide(tab, 2, second.moved(-across, -down))
  for finger in [1, 2] { tab.finger_up(finger: finger) }
}

fn zoom(tab: BrowserTab) -> F64 {
  tab.bounding_box(css(".monastery")).width / tab.bounding_box(css(".stage")).width
}

fn old_house() -> BrowserTab {
  tab = on_phone(390, 800, "/")
  tap_in_turn(tab, ["Pause"])
  tab
}

const hook = "Hang it under Garden 2"

test "a pinch with a finger on a piece zooms the picture, and changes nothing" {
  set_time_limit(120s)
  tab = old_house()
  cell = middle_of(tab, "Cell 1")
  match each("cell first", "sky first", "two pieces") {
    "cell first" => pinch(tab, cell, cell.moved(0.0, -110.0), -20.0, 30.0)
    "sky first" => pinch(tab, cell.moved(0.0, -110.0), cell, 20.0, -30.0)
    else => pinch(tab, cell, middle_of(tab, "Garden 2"), -20.0, 30.0)
  }

  expect zoom(tab) > 1.1
  expect tab.is_visible("Harmony 100%") and tab.is_disabled("Undo")
  tab.press_in("Cell 1", "enter")
  expect tab.texts(css("output")) == ["5.2 m"]
}

test "a second finger drops a drag, and the first then moves nothing" {
  set_time_limit(120s)
  tab = old_house()
  cell = middle_of(tab, "Cell 1")
  land(tab, 1, cell)
  slide(tab, 1, cell.moved(0.0, 30.0))
  expect tab.texts(css("output")) == ["8.9 m"]
  land(tab, 2, cell.moved(0.0, -110.0))
  expect tab.texts(css("output")) == ["5.2 m"]
  tab.finger_up(finger: 2)
  slide(tab, 1, cell.moved(0.0, 60.0))
  tab.finger_up()
  expect tab.texts(css("output")) == ["5.2 m"] and tab.is_disabled("Undo")
}

test "a pinch with a finger on a lit hook zooms the picture, and hangs nothing" {
  set_time_limit(120s)
  tab = old_house()
  tap_in_turn(tab, ["Hang a stone"])
  spot = middle_of(tab, hook)
  pinch(tab, spot, spot.moved(-20.0, -150.0), 10.0, 30.0)
  expect zoom(tab) > 1.1
  expect tab.count(css(".piece")) == 13 and tab.count(css(".hook")) == 6
}
