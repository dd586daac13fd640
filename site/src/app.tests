import test_tabs { css, open_tab, wait }

with test_tabs

test "the page opens on the old house, with everyone in bed" {
  tab = open_tab("/")
  expect tab.count(css(".monastery .piece")) == 13 and tab.count(css(".rope")) == 13
  expect tab.count(css(".piece.cell")) == 4 and tab.count(css(".piece.tower")) == 1
  expect tab.count(css(".person.is-sleeping")) == 8
}

test "the clock's face says where everyone is at each office" {
  tab = open_tab("/")
  for (minute, time, office, roll_call, posture) in [
    (500, "15:20", "Tending", "8 tending", "tending"),
    (770, "19:50", "Supper", "8 at supper", "eating"),
    (1010, "23:50", "Meditation", "8 meditating", "sitting"),
    (1400, "06:20", "Sleep", "8 at home", "sleeping"),
  ] {
    tab.type("Time of day", "{minute}")
    expect tab.texts(css(".clock-face :is(time, span, .roll-call)")) == [time, office, roll_call]
    expect tab.count(css(".person.is-{posture}")) == 8
  }
}

test "the day passes until it's paused, and faster when it's hurried" {
  tab = open_tab("/")
  wait(1050ms)
  tab.click("Pause")
  expect tab.texts(css("time")) == ["07:12"]
  wait(2s)
  expect tab.texts(css("time")) == ["07:12"]
  tab.click("Hurry")
  tab.click("Play")
  wait(1s)
  expect tab.texts(css("time")) == ["07:48"]
}

test "a day that ends well comes round again" {
  tab = open_tab("/")
  tab.type("Time of day", "1434")
  tab.click("Play")
  wait(1050ms)
  expect tab.texts(css("time")) == ["07:06"]
}

test "a lesson opens at dawn, and lists its own goals" {
  tab = open_tab("/")
  tab.type("Time of day", "700")
  tab.click("The Level Beam")
  expect tab.texts(css("h2")) == ["The Level Beam"] and tab.texts(css("time")) == ["07:00"]
  expect tab.texts(css(".goal"))
    == ["Everyone comes to supper", "Everyone sleeps at home", "No beam leans past 4°"]

  // One resident gets across, and is stranded. The right end then bears 1,180 of 1,860 kg, with the
  // knot at 35, so the lean is 284 in 1,000.
  expect tab.texts(css(".figure")) == ["1 of 2", "1 of 2", "16.5°"]
  expect tab.count(css(".is-met")) == 0
  tab.click("The First Bridge")
  expect tab.texts(css(".is-met .goal")) == ["Everyone sleeps at home"]
}

test "the bell swings as an office begins, and its sound can be switched on" {
  tab = open_tab("/")
  expect tab.attribute("Sound the bell", "aria-pressed") == "false"
  tab.click("Sound the bell")
  expect tab.attribute("Sound the bell", "aria-pressed") == "true"
  tab.type("Time of day", "535")
  expect tab.count(css(".is-ringing")) == 0
  tab.click("Play")
  wait(1s)
  expect tab.count(css(".is-ringing")) == 1
}

test "the page fits a phone" {
  tab = open_tab("/")
  tab.resize(360, 740)
  tab.click("Beam 1")
  expect not tab.overflows_horizontally(css("html"))
}

test "pressing things at random breaks nothing" {
  set_time_limit(180s)
  tab = open_tab("/")
  tab.set_frame_rate(4)
  tab.click(each("The Old House", "A Branch", "Open Sky"))
  tab.run_random_steps(60)
}
