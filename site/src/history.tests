import test_tabs { css }
import ./helpers { lift_gauge, open_lesson }

with test_tabs

test "Undo doesn't bring one lesson's monastery, or its kite, into another" {
  tab = open_lesson("The Tide")
  tab.click("Show me one way")
  tab.click("The First Bridge")
  expect tab.is_disabled("Undo") and tab.is_disabled("Redo")
  expect lift_gauge(tab) == ["Carrying 760 of 1,700 kg", "940 kg to spare"]
}

test "each sky keeps its own Undo and Redo, until a reload" {
  tab = open_lesson("A Branch")
  tab.press_in("Garden", "enter")
  tab.click("Take it down")
  for (button, pieces) in [("Undo", 3), ("Redo", 2)] {
    tab.click("The Tide")
    expect tab.is_disabled("Undo") and tab.is_disabled("Redo")
    tab.click("A Branch")
    expect tab.is_enabled(button)
    tab.click(button)
    expect tab.count(css(".piece")) == pieces
  }

  tab.reload()
  expect tab.count(css(".piece")) == 2 and tab.is_disabled("Undo") and tab.is_disabled("Redo")
}

test "a sky keeps its Undo when the browser has no room to save" {
  tab = open_lesson("A Branch")
  tab.set_storage_full(true)
  tab.press_in("Garden", "enter")
  tab.click("Take it down")
  tab.click("The Tide")
  tab.click("A Branch")
  expect tab.count(css(".piece")) == 2
  tab.click("Undo")
  expect tab.count(css(".piece")) == 3
}
