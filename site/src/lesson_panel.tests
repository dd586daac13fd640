import test_tabs { css, open_tab, wait }
import ./helpers { open_lesson }

with test_tabs

// README.md gives this as its example.
test "a newcomer passes The First Bridge, and goes on to The Level Beam" {
  tab = open_tab("/")
  tab.click("Learn to hang your own")
  expect tab.texts(css("h2")) == ["The First Bridge"]
  tab.click("Hang a garden")
  tab.click("Hang it from the right end of Beam")
  expect tab.texts(css("output")) == ["2.0 m"] and tab.is_visible("Harmony 25%")
  tab.click("Troubles")
  expect tab.texts(css(".troubles li"))
    == ["Tending: Aster and Bede wait at Cell – Garden, a 2.0 m step, with Garden higher."]

  for _ in 0..17 { tab.press_in("Rope", "right") }
  expect tab.texts(css("output")) == ["3.7 m"] and tab.is_visible("Harmony 50%")
  expect tab.is_visible("Gracefully hung.")
  tab.click("Next: The Level Beam")
  expect tab.texts(css("h2")) == ["The Level Beam"]
}

test "a lesson opens at dawn, and lists its own goals" {
  tab = open_tab("/")
  tab.type("Time of day", "700")
  tab.click("The Level Beam")
  expect tab.texts(css("h2")) == ["The Level Beam"] and tab.texts(css("time")) == ["07:00"]
  expect tab.texts(css(".goal"))
    == ["Everyone comes to supper", "Everyone sleeps at home", "No beam leans past 4°"]

  // One resident gets across, and is stranded. The right end then bears 1,180 of 1,860 kg, with the
  // knot at 35, so the lean is 284 in 1,000.
  expect tab.texts(css(".figure")) == ["1 of 2", "1 of 2", "16.5°"]
  expect tab.count(css(".is-met")) == 0
  tab.click("The First Bridge")
  expect tab.texts(css(".is-met .goal")) == ["Everyone sleeps at home"]
}

test "the first lesson is passed by following its words" {
  tab = open_lesson("The First Bridge")
  tab.click("Hang a garden")
  tab.click("Hang it from the right end of Beam")
  wait(2s)  // Nobody is shown until the beam has stopped swinging.
  tab.type("Time of day", "100")

  // The garden's rope is 2 m shorter than the cell's, and the beam is all but level.
  expect tab.texts(css(".miss text")) == ["2.0 m step"] and tab.count(css(".bridge")) == 0
  expect tab.is_visible("2 waiting") and not tab.is_visible("Gracefully hung.")
  tab.type("Rope", "370")
  expect tab.count(css(".miss")) == 0 and tab.count(css(".bridge")) == 1
  expect tab.is_visible("2 tending") and tab.is_visible("Gracefully hung.")
}
