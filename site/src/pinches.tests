import test_tabs { BrowserTab, css, wait }
import ./helpers { old_house_on_phone, saved, tap_in_turn }

with test_tabs

// In pixels, from the top left corner of the sky.
data Spot { x: F64, y: F64 }

fn Spot.moved(self, across: F64, down: F64) -> Spot { Spot { x: @x + across, y: @y + down } }

fn middle_of(tab: BrowserTab, target: Str) -> Spot {
  (sky, box) = (tab.bounding_box(css(".sky")), tab.bounding_box(target))
  Spot { x: box.x + box.width / 2.0 - sky.x, y: box.y + box.height / 2.0 - sky.y }
}

fn touch(tab: BrowserTab, finger: Int, spot: Spot) {
  tab.finger_down(css(".sky"), spot.x, spot.y, finger: finger)
}

fn slide(tab: BrowserTab, finger: Int, spot: Spot) {
  tab.finger_move(css(".sky"), spot.x, spot.y, finger: finger)
}

// The first finger goes this far, and the second goes as far the other way.
fn pinch(tab: BrowserTab, first: Spot, second: Spot, across: F64, down: F64) {
  touch(tab, 1, first)
  touch(tab, 2, second)
  slide(tab, 1, first.moved(across, down))
  slide(tab, 2, second.moved(-across, -down))
  for finger in [1, 2] { tab.finger_up(finger: finger) }
}

fn zoom(tab: BrowserTab) -> F64 {
  tab.bounding_box(css(".monastery")).width / tab.bounding_box(css(".stage")).width
}

const hook = "Hang it under Garden 2"

test "a pinch with a finger on a piece zooms the picture, and changes nothing" {
  set_time_limit(120s)
  tab = old_house_on_phone()
  cell = middle_of(tab, "Cell 1")
  match each("cell first", "sky first", "two pieces") {
    "cell first" => pinch(tab, cell, cell.moved(0.0, -110.0), -20.0, 30.0)
    "sky first" => pinch(tab, cell.moved(0.0, -110.0), cell, 20.0, -30.0)
    else => pinch(tab, cell, middle_of(tab, "Garden 2"), -20.0, 30.0)
  }

  expect zoom(tab) > 1.1
  expect tab.is_visible("Harmony 100%") and tab.is_disabled("Undo")
  tab.press_in("Cell 1", "enter")
  expect tab.texts(css("output")) == ["5.2 m"]
}

test "a second finger drops a drag, and the first then moves nothing" {
  set_time_limit(120s)
  tab = old_house_on_phone()
  cell = middle_of(tab, "Cell 1")
  touch(tab, 1, cell)
  slide(tab, 1, cell.moved(0.0, 30.0))
  expect tab.texts(css("output")) == ["8.9 m"]
  touch(tab, 2, cell.moved(0.0, -110.0))
  expect tab.texts(css("output")) == ["5.2 m"]
  tab.finger_up(finger: 2)
  slide(tab, 1, cell.moved(0.0, 60.0))
  tab.finger_up()
  expect tab.texts(css("output")) == ["5.2 m"] and tab.is_disabled("Undo")
}

test "a pinch with a finger on a lit hook zooms the picture, and hangs nothing" {
  set_time_limit(120s)
  tab = old_house_on_phone(taps: ["Hang a stone"])
  spot = middle_of(tab, hook)
  pinch(tab, spot, spot.moved(-20.0, -150.0), 10.0, 30.0)
  expect zoom(tab) > 1.1
  expect tab.count(css(".piece")) == 13 and tab.count(css(".hook")) == 6
}

// A finger alone in the margin, which is the sky above the drawing, would scroll the page.
type Place = sky | margin | room | beam | hook

fn Place.spot(self, tab: BrowserTab, finger: Int) -> Spot {
  match self {
    :sky => Spot { x: if finger == 1 { 60.0 } else { 340.0 }, y: 90.0 + 5.0 * F64(finger) }
    :margin => Spot { x: if finger == 1 { 15.0 } else { 375.0 }, y: 6.0 + 5.0 * F64(finger) }
    :room => middle_of(tab, if finger == 1 { "Cell 1" } else { "Garden 2" })
    :beam => middle_of(tab, if finger == 1 { "Beam 1" } else { "Beam 2" })
    :hook => middle_of(tab, if finger == 1 { hook } else { "Hang it under Garden 1" })
  }
}

fn Spot.distance(self, other: Spot) -> F64 { (@x - other.x).hypot(@y - other.y) }

// What's saved, what's in hand, and whether there's anything to undo or redo.
fn work(tab: BrowserTab) -> (List<Text?>, List<Text>, Bool, Bool) {
  (saved(tab), tab.texts(css(".prompt")), tab.is_disabled("Undo"), tab.is_disabled("Redo"))
}

test "wherever two fingers land, they zoom by as much as they spread, and change nothing" {
  set_time_limit(300s)
  tab = old_house_on_phone()
  tab.set_frame_rate(4)
  for key in ["down", "ctrl+z"] { tab.press_in("Cell 1", key) }
  tap_in_turn(tab, ["Hang a stone"])
  before = work(tab)

  // The first finger may have begun a drag by the time that the second lands.
  (first, drift) = each(
    (Place.sky, 20.0),
    (Place.margin, 0.0),
    (Place.room, 0.0),
    (Place.room, 20.0),
    (Place.beam, 20.0),
    (Place.hook, 20.0),
  )

  for second in Place.all {
    (landing, other) = (first.spot(tab, 1), second.spot(tab, 2))
    one = landing.moved(0.0, drift)
    touch(tab, 1, landing)
    slide(tab, 1, one)
    touch(tab, 2, other)
    down = if one.y > other.y { 40.0 } else { -40.0 }
    slide(tab, 1, one.moved(0.0, down))
    slide(tab, 2, other.moved(0.0, -down))
    for finger in [1, 2] { tab.finger_up(finger: finger) }
    spread = one.moved(0.0, 2.0 * down).distance(other) / one.distance(other)
    expect (zoom(tab) - spread).abs() < 0.01
    expect (second, work(tab)) == (second, before)
    tab.press_in("The monastery", "0")
    wait(1s)
  }

  // One finger alone still drags a piece, at the first try.
  cell = middle_of(tab, "Cell 1")
  touch(tab, 1, cell)
  slide(tab, 1, cell.moved(0.0, 30.0))
  tab.finger_up()
  expect tab.texts(css("output")) == ["8.9 m"] and zoom(tab) == 1.0
}

test "a pinch that strays onto the prompt changes nothing, and leaves a copy in hand" {
  set_time_limit(120s)
  tab = old_house_on_phone(taps: ["Cell 2", "Take it down", "Cell 1", "Copy it"])
  before = work(tab)
  expect tab.has_text(css(".prompt"), "copy")
  (cell, prompt) = (middle_of(tab, "Cell 1"), middle_of(tab, css(".prompt p")))
  if each(true, false) {
    pinch(tab, cell, prompt, 0.0, 30.0)
  } else {
    pinch(tab, prompt, cell, 0.0, -30.0)
  }

  expect work(tab) == before
}

test "one finger presses a hook, but not while there has been a second" {
  set_time_limit(120s)
  tab = old_house_on_phone(taps: ["Hang a stone"])
  for order in [[1, 2], [2, 1]] {
    for finger in [1, 2] { touch(tab, finger, Place.hook.spot(tab, finger)) }
    for finger in order { tab.finger_up(finger: finger) }
    wait(1s)
  }

  expect tab.count(css(".piece")) == 13
  tab.tap(hook)
  expect tab.count(css(".piece")) == 14
}

test "a finger that was lifted off the sky doesn't make the next one a pinch" {
  set_time_limit(120s)
  tab = old_house_on_phone()
  stray = middle_of(tab, "Garden 2")
  touch(tab, 1, stray)
  tab.press("delete")
  slide(tab, 1, stray.moved(0.0, -350.0))
  tab.finger_up()
  tab.press("ctrl+z")
  wait(1s)
  cell = middle_of(tab, "Cell 1")
  touch(tab, 2, cell)
  slide(tab, 2, cell.moved(0.0, 30.0))
  tab.finger_up(finger: 2)
  expect tab.texts(css("output")) == ["8.9 m"]
}

test "the page stays put as a pinch brings back hooks that are out of view" {
  set_time_limit(120s)
  tab = old_house_on_phone(taps: ["Zoom in", "Zoom in", "Hang a stone"])
  tab.scroll_by(css(".sky"), 0.0, -1000.0)
  (before, beam) = (tab.bounding_box(css(".sky")), middle_of(tab, "Beam 1"))
  touch(tab, 1, beam)
  expect tab.count(css(".hook")) == 0
  touch(tab, 2, beam.moved(0.0, -100.0))
  expect tab.count(css(".hook")) == 6 and tab.bounding_box(css(".sky")) == before
}
