import test_tabs { css, open_tab }

with test_tabs

// README.md gives this as its example.
test "a newcomer passes The First Bridge, and goes on to The Level Beam" {
  tab = open_tab("/")
  tab.click("Learn to hang your own")
  expect tab.texts(css("h2")) == ["The First Bridge"]
  tab.click("Hang a garden")
  tab.click("Hang it from the right end of Beam")
  expect tab.texts(css("output")) == ["2.0 m"] and tab.is_visible("Harmony 25%")
  tab.click("Troubles")
  expect tab.texts(css(".troubles li"))
    == ["Tending: Aster and Bede wait at Cell – Garden, a 2.0 m step, with Garden higher."]

  for _ in 0..17 { tab.press_in("Rope", "right") }
  expect tab.texts(css("output")) == ["3.7 m"] and tab.is_visible("Harmony 50%")
  expect tab.is_visible("Gracefully hung.")
  tab.click("Next: The Level Beam")
  expect tab.texts(css("h2")) == ["The Level Beam"]
}
