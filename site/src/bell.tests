import test_tabs { BrowserTab, becomes_true, css, open_tab, wait }
import ./helpers { open_lesson }

type Muffled {}

Muffled is Speaker {
  fn strike(self, _pitch: F64) {}
}

with test_tabs, Speaker = Muffled {}

fn pitches_heard() -> List<F64> { Speaker.strike.calls.map(call => call.args.pitch) }

// Supper's bell is at 16:00.
fn play_past_supper(tab: BrowserTab) {
  tab.type("Time of day", "530")
  expect tab.texts(css("time")) == ["15:50"]
  tab.click("Play")
  expect becomes_true(5s, () => tab.texts(css("time"))[0] >= "16:10")
}

test "the bell sounds as it's switched on, and is silent once it's switched off" {
  tab = open_lesson("A Branch")
  tab.click("Sound the bell")
  expect pitches_heard() == [392.0]
  tab.click("Sound the bell")
  play_past_supper(tab)
  expect pitches_heard() == [392.0]
}

test "a bell that's left on sounds for supper too" {
  tab = open_lesson("A Branch")
  tab.click("Sound the bell")
  play_past_supper(tab)
  expect pitches_heard() == [392.0, 329.6]
}

test "a bell that was never switched on is silent" {
  play_past_supper(open_lesson("A Branch"))
  expect pitches_heard() == []
}

test "the bell swings as an office begins, and its sound can be switched on" {
  tab = open_tab("/")
  expect tab.attribute("Sound the bell", "aria-pressed") == "false"
  tab.click("Sound the bell")
  expect tab.attribute("Sound the bell", "aria-pressed") == "true"
  tab.type("Time of day", "535")
  expect tab.count(css(".is-ringing")) == 0
  tab.click("Play")
  wait(1s)
  expect tab.count(css(".is-ringing")) == 1
}
