import test_tabs { css, open_tab, wait }
import ./helpers { open_lesson }

with test_tabs

test "the day passes until it's paused, and faster when it's hurried" {
  tab = open_tab("/")
  wait(1050ms)
  tab.click("Pause")
  expect tab.texts(css("time")) == ["07:12"]
  wait(2s)
  expect tab.texts(css("time")) == ["07:12"]
  tab.click("Hurry")
  tab.click("Play")
  wait(1s)
  expect tab.texts(css("time")) == ["07:48"]
}

test "a day that ends well comes round again" {
  tab = open_tab("/")
  tab.type("Time of day", "1434")
  tab.click("Play")
  wait(1050ms)
  expect tab.texts(css("time")) == ["07:06"]
}

test "the clock stops at the end of a day that leaves people away from home" {
  tab = open_lesson("The Tide")
  tab.type("Time of day", "1435")
  tab.click("Play")
  wait(2s)
  expect tab.is_visible("The day is over, and 2 residents never got home.")
  tab.click("Watch it again")
  wait(1050ms)
  expect tab.texts(css("time")) == ["07:12"]
}
