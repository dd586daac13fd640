import test_tabs { BrowserTab, css, open_tab, wait }
import ./helpers { crowded_plan, on_phone, open_lesson, tap_in_turn }

with test_tabs

fn open_troubles(title: Str) -> BrowserTab {
  tab = open_lesson(title)
  tab.click("Troubles")
  tab
}

fn line(number: Int) -> Text { css(".troubles li:nth-child({number}) button") }

fn lines(tab: BrowserTab) -> List<Text> { tab.texts(css(".troubles li")) }

test "The Tide starts with five lines, and each stops the clock at its closing bell" {
  tab = open_troubles("The Tide")
  expect lines(tab) == [
    "Tending: Aster, Bede, Eyrie and Finch wait at Belfry – Cell 2, a 0.9 m step, with Cell 2 higher.",
    "Supper: Aster, Bede, Eyrie and Finch wait at Cell 1 – Belfry, a 0.9 m step, with Cell 1 higher.",
    "Supper: Cirro and Dove wait at Belfry – Cell 2, a 0.7 m step, with Cell 2 higher.",
    "Meditation: Cirro and Dove wait at Belfry – Cell 2, a 0.7 m step, with Cell 2 higher.",
    "Sleep: Aster and Bede wait at Cell 1 – Belfry, a 0.7 m step, with Cell 1 higher.",
  ]

  tab.click("Play")
  for at, bell in ["16:00", "20:00", "20:00", "00:00", "07:00"] {
    tab.click(line(at + 1))
    wait(1s)
    expect tab.texts(css("time")) == [bell] and tab.count(css(".doorway")) == 2
    expect tab.texts(css(".troubles [aria-current=true]")) == [lines(tab)[at]]
  }
}

test "a pressed trouble has rings on its own doorways, until the clock moves" {
  tab = open_troubles("The Tide")
  expect tab.count(css(".doorway")) == 0

  // Both of these are missing at 20:00, and Cell 1 – Belfry is drawn first.
  for at, number in [2, 3] {
    tab.click(line(number))
    miss = css(":nth-child({at + 1} of .missing-bridge) > line")
    expect tab.attribute(css(":nth-child(1 of .doorway)"), "cx") == tab.attribute(miss, "x1")
    expect tab.attribute(css(":nth-child(2 of .doorway)"), "cx") == tab.attribute(miss, "x2")
  }

  tab.press(".")
  tab.press(",")
  expect tab.texts(css("time")) == ["20:00"] and tab.count(css(".doorway")) == 0
}

test "the list of troubles follows each change, and the rings go with their line" {
  tab = open_troubles("The First Bridge")
  expect lines(tab) == ["Tending: Aster and Bede have no garden to go to."]
  tab.click(line(1))
  expect tab.texts(css("time")) == ["16:00"] and tab.count(css(".doorway")) == 0
  tab.click("Hang a garden")
  tab.click("Hang it from the right end of Beam")
  expect lines(tab)
    == ["Tending: Aster and Bede wait at Cell – Garden, a 2.0 m step, with Garden higher."]
  tab.click(line(1))
  tab.type("Rope", "250")
  expect lines(tab)
    == ["Tending: Aster and Bede wait at Cell – Garden, a 1.5 m step, with Garden higher."]
  expect tab.count(css(".doorway")) == 2
  tab.type("Rope", "370")
  expect tab.is_visible("Nobody misses anything that this sky asks for.")
  expect lines(tab) == [] and tab.count(css(".doorway")) == 0
}

fn line_count(tab: BrowserTab) -> List<Text> { tab.texts(css(".line-count strong")) }

test "the number of the troubles' lines is given, and follows each change" {
  tab = open_troubles("The Tide")
  expect line_count(tab) == ["5 lines in all."]
  tab.click("The First Bridge")
  expect line_count(tab) == ["1 line in all."]
  tab.click("Show me one way")
  expect line_count(tab) == [] and tab.is_visible("Nobody misses anything that this sky asks for.")
}

test "the number of the troubles' lines is in view when most of them aren't" {
  tab = open_tab("/?plan={crowded_plan}")
  tab.resize(920, 800)
  tab.click("Troubles")
  expect line_count(tab) == ["23 lines in all."] and lines(tab).size == 23
  count = tab.bounding_box(css(".line-count"))
  expect count.y + count.height <= 800.0 < tab.bounding_box(line(23)).y
}

test "another sky has its own troubles, and none of this one's rings" {
  tab = open_troubles("The Tide")
  tab.click(line(1))
  tab.click("Open Sky")
  expect tab.is_visible("Nobody lives here yet, so nobody misses anything.")
  expect tab.count(css(".doorway")) == 0
}

test "the list of troubles works by keyboard" {
  tab = open_lesson("The Tide")
  tab.press_in("Residents", "left")
  for _ in 0..10 {
    if not tab.is_focused(line(3)) { tab.press("tab") }
  }

  tab.press("enter")
  expect tab.texts(css("time")) == ["20:00"] and tab.count(css(".doorway")) == 2
}

test "on a phone, pressing a line brings its doorways into view" {
  tab = on_phone(360, 500, "/")
  tap_in_turn(tab, ["The Tide", "Troubles"])
  tab.tap(line(5))
  expect not tab.overflows_horizontally(css("html"))
  rings = tab.bounding_boxes(css(".doorway"))
  expect rings.size == 2 and rings.all(ring => 0.0 < ring.y < 500.0 - ring.height)
}
