import test_tabs { BrowserTab, css, open_tab, wait }
import ./helpers { crowded_plan, open_lesson, open_plan, store_plan }

with test_tabs

// In "A Branch" the beam is 8 m long, with its knot at 55%. Once both residents are in the garden
// it leans by 76 in 1,000, so its left end is 33 cm above the knot and its right end 27 cm below.
fn at_noon() -> BrowserTab {
  tab = open_lesson("A Branch")
  tab.type("Time of day", "300")
  tab
}

fn attributes(tab: BrowserTab, selector: Str, names: [Str]) -> List<Text> {
  names.map(name => tab.attribute(css(selector), name) else "")
}

test "the ropes run from the beam's ends to the rooms" {
  tab = at_noon()
  expect tab.attribute("Beam", "transform") == "translate(0 200) rotate(4.36)"
  expect attributes(tab, ".rope:nth-of-type(2)", ["x1", "y1", "y2"]) == ["-438", "167", "767"]
  expect attributes(tab, ".rope:nth-of-type(3)", ["x1", "y1", "y2"]) == ["358", "227", "797"]
  expect tab.attribute("Cell", "transform") == "translate(-438 767) rotate(0)"
  expect tab.attribute("Garden", "transform") == "translate(358 797) rotate(0)"
}

test "the bridge joins the two doorways, and the residents stand on the garden's floor" {
  tab = at_noon()
  expect tab.attribute(css(".planks"), "d") == "M -238 1116 L 78 1146"
  expect tab.attribute(css(".person.robe-0"), "transform") == "translate(233 1137)"
  expect tab.attribute(css(".person.robe-1"), "transform") == "translate(483 1137)"
}

test "rooms that knock together are marked" {
  tab = at_noon()
  expect tab.count(css(".is-knocking")) == 0
  tab.click("Beam")
  tab.type("Span", "400")
  expect tab.count(css(".is-knocking")) == 2 and tab.is_visible("2 do")
}

test "a stone in a bridge's way is marked, and the bridge is still crossed" {
  tab = open_tab(
    "/?plan=beam.kite.200.700.63_cell.left0.500_beam.right0.100.450.74_stone.left2.610_"
      + "garden.right2.380"
  )

  expect tab.count(css(".is-knocking")) == 1 and tab.count(css(".stone.is-knocking")) == 1
  expect tab.texts(css(".goals li:not(.is-met) .goal")).has("No rooms knock together")
  expect tab.texts(css(".goals li:last-child .figure")) == ["1 does"]
  met = tab.texts(css(".is-met .goal"))
  expect met.has("Everyone tends a garden") and met.has("Everyone sleeps at home")
  expect tab.is_visible("Harmony 50%")
}

// This monastery is under the kite of "A Branch".
fn with_beam_in_hand(plan: Str) -> BrowserTab {
  tab = open_lesson("A Branch")
  store_plan(tab, "branch", plan)
  tab.reload()
  expect tab.count(css(".piece")) == plan.split('_').list().size
  tab.click("Hang a beam")
  tab
}

const low_on_the_left = "beam.kite.100.3600.55_garden.left0.2000_cell.under1.100_"
  + "beam.right0.100.3600.55_stone.left3.100_beam.right3.100.800.50"

test "the toolbar doesn't cover the hook under a low room" {
  tab = with_beam_in_hand(low_on_the_left)
  expect not tab.bounding_box("Hang it under Cell").overlaps(tab.bounding_box(css(".toolbar")))
}

test "nothing covers the middle of a hook at any edge of the picture, in any window" {
  set_time_limit(180s)
  tab = with_beam_in_hand(
    each(
      low_on_the_left,
      "beam.kite.100.3600.25_cell.right0.100_beam.left0.100.3600.50",
      "cell.kite.2000_cell.under0.2000_cell.under1.2000_stone.under2.2000",
      "beam.kite.100.3600.50_refectory.left0.2000_beam.right0.100.3600.50_stone.right2.100",
    )
  )

  for (width, height) in [(1280, 800), (1100, 600), (920, 600), (800, 600), (360, 740)] {
    tab.resize(width, height)
    expect not tab.bounding_box("Zoom in").overlaps(tab.bounding_box(css(".monastery")))
    covers = tab.bounding_boxes(css(".sky :is(.toolbar, .tray, .prompt, button)"))
    for hook in tab.bounding_boxes(css(".hook path")) {
      expect not covers.any(cover => cover.overlaps(hook))
    }
  }
}

test "those who are cut off have one missing bridge, with its figure" {
  tab = open_plan(
    "beam.kite.200.1700.39_beam.left0.200.700.50_cell.left1.400_cell.right1.400_garden.right0.600",
    minute: 200,
  )

  expect tab.texts(css("time")) == ["10:20"] and tab.texts(css(".miss text")) == ["8.7 m gap"]

  // Cell 2 is at x = -312 and the garden at 1,035, and their doorways are 2 m and 2.8 m from those.
  expect attributes(tab, ".missing-bridge line", ["x1", "x2"]) == ["-112", "755"]
}

test "no bridge is drawn as missing if no doorways face each other" {
  tab = open_plan("cell.kite.200_garden.under0.100", minute: 200)
  expect tab.count(css(".person.is-waiting")) == 2 and tab.count(css(".miss")) == 0
}

test "each missing bridge's figure can be read, in any window and among the loads" {
  set_time_limit(120s)
  tab = open_plan(crowded_plan, minute: 200)
  expect tab.count(css(".person")) == 22
  if each(false, true) { tab.click("Show loads") }
  for (width, height) in [(1400, 900), (900, 600), (360, 740)] {
    tab.resize(width, height)
    wait(1s)
    (figures, all) = (tab.bounding_boxes(css(".miss text")), tab.bounding_boxes(css(".sky text")))
    expect figures.size >= 4 and figures.size == tab.count(css(".missing-bridge"))
    picture = tab.bounding_box(css(".stage"))
    for figure in figures {
      expect all.count(other => other.overlaps(figure)) == 1 and figure.height >= 10.0
      expect picture.x <= figure.x <= picture.x + picture.width - figure.width
      expect picture.y <= figure.y <= picture.y + picture.height - figure.height
    }
  }
}

test "every rope shows its load, which follows the residents" {
  tab = open_lesson("A Branch")
  expect tab.texts(css(".load")) == []
  tab.click("Show loads")
  expect tab.texts(css(".load")) == ["1,660 kg", "720 kg", "900 kg"]
  tab.type("Time of day", "10")
  expect tab.texts(css(".load")) == ["1,660 kg", "660 kg", "960 kg"]
  tab.type("Time of day", "300")
  expect tab.texts(css(".load")) == ["1,660 kg", "600 kg", "1,020 kg"]
}

test "Space selects the piece that has the focus, so Delete takes down that one" {
  tab = open_lesson("A Branch")
  tab.press_in("Cell", "enter")
  tab.press_in("Garden", "space")
  tab.press("delete")
  expect tab.count(css(".piece.cell")) == 1 and tab.count(css(".piece.garden")) == 0
}
