import test_tabs { BrowserTab, css, open_tab }
import ./helpers { crowded_plan, open_lesson }

with test_tabs

// The garden hangs 40 cm below the cell. Bede has the nearer bed, 85 cm from the threshold, and so
// steps out in the third minute. Halfway over, at 07:07, Bede's weight begins to lower the garden.
// The bridge holds until Bede steps off at 07:11, and then parts for good.
fn stranding() -> BrowserTab {
  tab = open_lesson("A Branch")
  tab.click("Garden")
  tab.type("Rope", "640")
  tab
}

fn in_lane(number: Int, part: Str) -> Text { ".lanes .lane:nth-child({number}) {part}" }

test "each resident's lane shows when they wait" {
  tab = stranding()
  expect tab.texts(css(".lanes .lane > span")) == ["Aster", "Bede"]
  expect tab.attribute(css(in_lane(1, "svg")), "aria-label") == "Aster waits 07:11 to 16:01"

  // Bede is back at the garden's threshold 6 minutes after the supper bell, and stays there.
  expect tab.attribute(css(in_lane(2, "rect:last-child")), "x") == "549"
  expect tab.attribute(css(in_lane(2, "rect:last-child")), "fill") == "#d81f4b"
  expect tab.is_visible("Harmony 25%")
}

test "a bridge's lane shows when it stands, and each crossing" {
  tab = stranding()
  tab.click("Bridges")
  expect tab.attribute(css(in_lane(1, "svg")), "aria-label")
    == "Cell – Garden stands 07:00 to 07:11"
  expect tab.attribute(css("rect.standing"), "width") == "11"
  expect tab.attribute(css("rect.crossing"), "x") == "3"
}

test "the picture has a bridge just while the chart says that it stands" {
  tab = stranding()
  tab.type("Time of day", "10")
  expect tab.count(css(".bridge")) == 1
  tab.type("Time of day", "11")
  expect tab.count(css(".bridge")) == 0
}

test "pressing a lane moves the clock there" {
  tab = stranding()
  tab.click(css(in_lane(1, "svg")))
  expect tab.texts(css("time")) == ["19:00"]
}

test "an empty sky says what the chart is waiting for" {
  tab = open_lesson("Open Sky")
  expect tab.is_visible("Hang a cell, and two residents will move in.")
  tab.click("Bridges")
  expect tab.is_visible("No two doorways come level all day.") and tab.is_visible("Harmony 0%")
}

test "a bridge is named for its rooms, and a tower's upper floor is its belfry" {
  tab = open_lesson("The Bell Tower")
  tab.click("Show me one way")
  tab.click("Bridges")
  expect tab.texts(css(".lanes .lane > span"))
    == ["Cell 1 – Belfry", "Bell tower – Cell 2", "Belfry – Refectory", "Refectory – Garden"]
}

// The widths are on both sides of each change of layout.
test "the dial has room for every office's name, on each tab and in any window" {
  set_time_limit(120s)
  tab = open_tab("/?plan={crowded_plan}")
  tab.click("Pause")
  tab.click(each("Residents", "Bridges", "Troubles"))
  for width in [320, 360, 600, 601, 860, 861, 920, 1000, 1060, 1061, 1101, 1180, 1181, 1400] {
    tab.resize(width, 800)
    expect tab.texts(css(".dial > span"))
      == ["07:00 Tending", "16:00 Supper", "20:00 Meditation", "00:00 Sleep"]
    expect not tab.overflows_horizontally(css(".dial > span"))

    // The lanes and the playhead share the dial's axis.
    dial = tab.bounding_box(css(".dial"))
    for part in tab.bounding_boxes(css(".lane > svg, .playhead")) {
      expect (part.x, part.width) == (dial.x, dial.width)
    }
  }
}

test "the chart's three tabs fit beside the dial, in any window" {
  tab = open_lesson("The Tide")
  for width in [1400, 1100, 1061, 861, 601, 600, 360] {
    tab.resize(width, 700)
    expect not tab.overflows_horizontally(css(".heading [role=tablist]"))
    expect not tab.bounding_box("Troubles").overlaps(tab.bounding_box(css(".dial")))
  }
}
