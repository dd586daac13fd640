import test_tabs { becomes_true, css, open_tab }
import ./helpers { on_phone, open_lesson, shows_in_dialog }

with test_tabs

test "keys take a piece down, undo that and redo it" {
  tab = open_lesson("A Branch")
  tab.press("delete")
  expect tab.count(css(".piece")) == 3
  tab.press_in("Garden", "enter")
  tab.press("delete")
  tab.press("delete")
  expect tab.count(css(".piece")) == 2
  tab.press("ctrl+z")
  expect tab.count(css(".piece")) == 3
  tab.press("ctrl+shift+z")
  expect tab.count(css(".piece")) == 2
}

test "Backspace on a slider takes its piece down, as a step after the slider's own" {
  tab = open_lesson("A Branch")
  tab.click("Garden")
  for key in ["right", "backspace"] { tab.press_in("Rope", key) }
  expect tab.count(css(".piece")) == 2
  for rope in ["5.8 m", "5.7 m"] {
    tab.click("Undo")
    tab.press_in("Garden", "enter")
    expect tab.texts(css("output")) == [rope]
  }
}

test "keys move the clock, which stops at dawn" {
  tab = open_lesson("A Branch")
  for key in [",", ".", ".", ".", ","] { tab.press(key) }
  expect tab.texts(css("time")) == ["07:20"]
  tab.press("p")
  expect tab.is_visible("Pause")
}

test "the help opens and closes" {
  tab = open_lesson("A Branch")
  tab.press("?")
  expect tab.is_visible("Back to the sky")
  tab.press("escape")
  expect not tab.is_visible("Back to the sky")
}

test "the help explains harmony, stones, troubles, suggestions and copies" {
  tab = open_lesson("A Branch")
  tab.press("?")
  for words in [
    "The share of all four offices that the residents keep",
    "A stone mustn't hang in a bridge's way.",
    "says who missed each office that's a goal, and why",
    "Suggestions can run out before a lesson is passed.",
    "“Copy it” picks up a copy of the selected piece",
  ] {
    expect tab.has_text(css(".help"), words)
  }
}

test "the help opens at its title every time, on a phone and in a short window" {
  set_time_limit(120s)
  is_phone = each(true, false)
  tab = if is_phone { on_phone(390, 800, "/") } else { open_tab("/") }
  if not is_phone { tab.resize(1366, 650) }
  opening = css(".help :is(h2, .stack:first-child > p:first-child)")
  tab.click("How it works")
  expect shows_in_dialog(tab, opening)
  tab.scroll_by(css(".help"), 0.0, 2000.0)
  expect not shows_in_dialog(tab, opening)
  tab.click("Back to the sky")
  tab.press("?")
  expect shows_in_dialog(tab, opening)
  tab.press("escape")
  expect not tab.is_visible("Back to the sky")
}

test "the keyboard alone scrolls the help, and closes it" {
  set_time_limit(120s)
  tab = open_lesson("A Branch")
  tab.resize(390, 800)
  tab.press("?")
  expect not shows_in_dialog(tab, "Back to the sky")
  tab.press("end")
  expect becomes_true(5s, () => shows_in_dialog(tab, "Back to the sky"))
  tab.press("tab")
  tab.press("enter")
  expect not tab.is_visible("Back to the sky")
}
