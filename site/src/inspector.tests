import test_tabs { BrowserTab, css, wait }
import ./helpers { on_phone, open_lesson, tap_in_turn }

with test_tabs

fn reading(tab: BrowserTab) -> List<Text> { tab.texts(css(".reading")) }

test "a rope's load and a beam's lean follow the residents" {
  tab = open_lesson("A Branch")
  tab.click("Garden")
  expect reading(tab) == ["Its rope carries 900 kg."]
  tab.type("Time of day", "300")
  expect reading(tab) == ["Its rope carries 1,020 kg."]
  tab.click("Beam")
  expect reading(tab) == ["Its rope carries 1,660 kg. It leans 4.4° right."]

  // The right end bears 1,040 of 1,660 kg, which is 62.7%.
  tab.click("Level it")
  expect tab.texts(css("output")) == ["2.0 m", "8.0 m", "63%"]
}

test "taking a beam down takes its rooms too, in one step" {
  tab = open_lesson("The Bell Tower")
  tab.click("Beam 3")
  tab.click("Take it down")
  expect tab.count(css(".piece")) == 3 and tab.is_visible("Carrying 800 of 4,600 kg")
  expect reading(tab) == []
  tab.click("Undo")
  expect tab.count(css(".piece")) == 7
}

test "each slider has its setting's range and step, and each key is one step to undo" {
  set_time_limit(120s)
  tab = open_lesson("A Branch")
  tab.click("Beam")
  for (keys, readings) in [
    ("home", "1.0 m, 4.0 m, 10%"),
    ("left right", "1.1 m, 4.1 m, 11%"),
    ("end", "20.0 m, 36.0 m, 90%"),
    ("right left", "19.9 m, 35.9 m, 89%"),
  ] {
    for slider in ["Rope", "Span", "Knot"] {
      for key in keys.words() { tab.press_in(slider, key) }
    }

    expect tab.texts(css("output")).join(", ") == readings
  }

  for _ in 0..12 {
    expect tab.is_enabled("Undo")
    tab.click("Undo")
  }

  expect tab.is_disabled("Undo")
}

test "on a phone, a copy's hooks are brought into view, and the prompt covers none" {
  set_time_limit(120s)
  tab = on_phone(360, 500, "/?plan=beam.kite.100.3600.25_tower.right0.100_beam.left0.100.3600.50")
  wait(1s)
  tab.press_in("Beam 1", "enter")
  expect not tab.overflows_horizontally(css("html"))
  tab.focus("Share")
  tab.scroll_by(css(".tray"), 0.0, 500.0)
  wait(1s)
  tap_in_turn(tab, ["Copy it"])
  (prompt, hooks) = (tab.bounding_box(css(".prompt")), tab.bounding_boxes(css(".hook path")))
  expect prompt.y >= 0.0 and hooks.size == 3
  expect hooks.all(hook => prompt.y + prompt.height < hook.y < 500.0 - hook.height)
}
