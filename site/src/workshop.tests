import test_tabs { css, role, wait }
import ./helpers { lift_gauge, open_lesson }

with test_tabs

test "a garden is hung on a free hook, and can be undone and redone" {
  tab = open_lesson("The First Bridge")
  expect lift_gauge(tab) == ["Carrying 760 of 1,700 kg", "940 kg to spare"]
    and tab.is_disabled("Undo")
  tab.click("Hang a garden")
  expect tab.count(css(".hook")) == 2
  tab.click("Hang it from the right end of Beam")
  expect lift_gauge(tab) == ["Carrying 1,660 of 1,700 kg", "40 kg to spare"]
  expect tab.count(css(".piece.garden")) == 1 and tab.count(css(".hook")) == 0
  tab.click("Undo")
  expect tab.count(css(".piece.garden")) == 0
  tab.click("Redo")
  expect tab.count(css(".piece.garden")) == 1 and tab.is_disabled("Redo")
}

test "a room that the kite can't lift is refused, with the reason" {
  tab = open_lesson("The First Bridge")
  tab.click("Hang a bell tower")
  expect tab.is_visible(
    "The kite can't lift a bell tower. It would add 1,000 kg, with only 940 kg to spare."
  )
  expect tab.count(css(".hook")) == 0 and tab.count(css(".piece")) == 2
}

test "a piece that takes the very last of the lift is hung" {
  tab = open_lesson("The First Bridge")
  tab.click("Hang a garden")
  tab.click("Hang it under Cell")
  tab.click("Hang a beam")
  tab.click("Hang it from the kite")
  expect lift_gauge(tab) == ["Carrying 1,700 of 1,700 kg", "0 kg to spare"]
}

test "a piece in hand stops the clock, and there are several ways to put it back" {
  set_time_limit(120s)
  tab = open_lesson("The First Bridge")
  tab.click("Play")
  tab.click("Hang a stone")
  wait(2s)
  expect tab.texts(css("time")) == ["07:00"] and tab.count(css(".hook")) == 2
  tab.click(each("Hang a stone", "Cancel", "Hang a refectory", "A Branch", "Start over"))
  wait(2s)
  expect tab.texts(css("time")) != ["07:00"] and tab.count(css(".hook")) == 0
}

test "a solution passes its lesson, and Undo takes it back" {
  tab = open_lesson("The Tide")
  tab.click("Show me one way")
  expect tab.is_visible("Gracefully hung.") and tab.is_visible("Next: A Full House")
  tab.click("Undo")
  expect not tab.is_visible("Gracefully hung.")
}

test "the clock stops at the end of a day that leaves people away from home" {
  tab = open_lesson("The Tide")
  tab.type("Time of day", "1435")
  tab.click("Play")
  wait(2s)
  expect tab.is_visible("The day is over, and 2 residents never got home.")
  tab.click("Watch it again")
  wait(1050ms)
  expect tab.texts(css("time")) == ["07:12"]
}

test "a solution replaces the player's attempt only if they agree" {
  tab = open_lesson("A Branch")
  tab.press_in("Cell", "down")
  tab.click("Show me one way")
  tab.click("Keep it")
  expect tab.count(css(".piece")) == 3
  tab.click("Show me one way")
  tab.click("Replace it")
  expect tab.count(css(".piece")) == 5 and tab.is_visible("Gracefully hung.")
}

test "declining to start over changes nothing, and agreeing is one step to undo" {
  tab = open_lesson("A Branch")
  tab.press_in("Garden", "down")
  tab.press_in("Garden", "down")
  before = tab.screen()
  tab.click("Start over")
  if each(true, false) { tab.click("Keep it") } else { tab.press("escape") }
  expect tab.screen() == before

  tab.click("Start over")
  tab.click("Replace it")
  tab.press_in("Garden", "enter")
  expect tab.texts(css("output")) == ["5.7 m"]
  tab.click("Undo")
  tab.press_in("Garden", "enter")
  expect tab.texts(css("output")) == ["5.9 m"]
}

test "starting over asks nothing, and makes no step, if it would change nothing" {
  tab = open_lesson("A Branch")
  tab.click("Start over")
  expect not tab.is_visible(role(:dialog)) and tab.is_disabled("Undo")
  tab.press_in("Garden", "down")
  tab.click("Start over")
  expect tab.is_visible(role(:dialog))
}

test "starting over can be undone after a visit to another sky" {
  set_time_limit(120s)
  tab = open_lesson("Open Sky")
  tab.click("Hang a cell")
  tab.click("Hang it from the kite")
  tab.click("Start over")
  tab.click("Keep it")
  tab.reload()
  expect tab.count(css(".piece.cell")) == 1
  tab.click("Start over")
  tab.click("Replace it")
  expect tab.count(css(".piece")) == 0
  tab.click("A Branch")
  tab.click("Open Sky")
  expect tab.is_enabled("Undo")
  tab.click("Undo")
  expect tab.count(css(".piece.cell")) == 1
}
