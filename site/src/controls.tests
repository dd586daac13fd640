import test_tabs { css, open_tab }

with test_tabs

test "the clock's face says where everyone is at each office" {
  tab = open_tab("/")
  for (minute, time, office, roll_call, posture) in [
    (500, "15:20", "Tending", "8 tending", "tending"),
    (770, "19:50", "Supper", "8 at supper", "eating"),
    (1010, "23:50", "Meditation", "8 meditating", "sitting"),
    (1400, "06:20", "Sleep", "8 at home", "sleeping"),
  ] {
    tab.type("Time of day", "{minute}")
    expect tab.texts(css(".clock-face :is(time, span, .roll-call)")) == [time, office, roll_call]
    expect tab.count(css(".person.is-{posture}")) == 8
  }
}
