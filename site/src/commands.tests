import test_tabs { BrowserTab, becomes_true, css, open_tab, role }
import ./helpers { on_phone, open_lesson }

with test_tabs

test "keys take a piece down, undo that and redo it" {
  tab = open_lesson("A Branch")
  tab.press("delete")
  expect tab.count(css(".piece")) == 3
  tab.press_in("Garden", "enter")
  tab.press("delete")
  tab.press("delete")
  expect tab.count(css(".piece")) == 2
  tab.press("ctrl+z")
  expect tab.count(css(".piece")) == 3
  tab.press("ctrl+shift+z")
  expect tab.count(css(".piece")) == 2
}

test "Backspace on a slider takes its piece down, as a step after the slider's own" {
  tab = open_lesson("A Branch")
  tab.click("Garden")
  for key in ["right", "backspace"] { tab.press_in("Rope", key) }
  expect tab.count(css(".piece")) == 2
  for rope in ["5.8 m", "5.7 m"] {
    tab.click("Undo")
    tab.press_in("Garden", "enter")
    expect tab.texts(css("output")) == [rope]
  }
}

test "a piece can be hung and adjusted with the keyboard alone" {
  tab = open_lesson("The First Bridge")
  tab.press_in("Hang a garden", "enter")
  expect tab.is_focused("Hang it from the right end of Beam")
  tab.press("enter")
  tab.press("shift+down")
  expect tab.is_focused("Garden") and tab.texts(css("output")) == ["2.5 m"]
}

test "keys move the clock, which stops at dawn" {
  tab = open_lesson("A Branch")
  for key in [",", ".", ".", ".", ","] { tab.press(key) }
  expect tab.texts(css("time")) == ["07:20"]
  tab.press("p")
  expect tab.is_visible("Pause")
}

test "every rope shows its load, which follows the residents" {
  tab = open_lesson("A Branch")
  expect tab.texts(css(".load")) == []
  tab.click("Show loads")
  expect tab.texts(css(".load")) == ["1,660 kg", "720 kg", "900 kg"]
  tab.type("Time of day", "10")
  expect tab.texts(css(".load")) == ["1,660 kg", "660 kg", "960 kg"]
  tab.type("Time of day", "300")
  expect tab.texts(css(".load")) == ["1,660 kg", "600 kg", "1,020 kg"]
}

test "the help opens and closes" {
  tab = open_lesson("A Branch")
  tab.press("?")
  expect tab.is_visible("Back to the sky")
  tab.press("escape")
  expect not tab.is_visible("Back to the sky")
}

test "Space selects the piece that has the focus, so Delete takes down that one" {
  tab = open_lesson("A Branch")
  tab.press_in("Cell", "enter")
  tab.press_in("Garden", "space")
  tab.press("delete")
  expect tab.count(css(".piece.cell")) == 1 and tab.count(css(".piece.garden")) == 0
}

test "the keyboard can find out what harmony means" {
  tab = open_lesson("A Branch")
  tab.press("?")
  expect tab.has_text(css(".help"), "The share of all four offices that the residents keep")
}

test "the help says where a stone mustn't hang" {
  tab = open_lesson("A Branch")
  tab.press("?")
  expect tab.has_text(css(".help"), "A stone mustn't hang in a bridge's way.")
}

test "the help explains the troubles and the suggestions" {
  tab = open_lesson("A Branch")
  tab.press("?")
  expect tab.has_text(css(".help"), "says who missed each office that's a goal, and why")
  expect tab.has_text(css(".help"), "Suggestions can run out before a lesson is passed.")
}

test "the help explains copying" {
  tab = open_lesson("A Branch")
  tab.press("?")
  expect tab.has_text(css(".help"), "“Copy it” picks up a copy of the selected piece")
}

test "all that's drawn as a button answers both Enter and Space" {
  key = each("enter", "space")
  tab = open_lesson("A Branch")
  tab.click("Hang a stone")
  expect tab.count(css("[role=button]")) == tab.count(css(".piece, .hook"))
  tab.press_in("Hang it under Cell", key)
  for name in ["Beam", "Cell", "Garden", "Stone"] {
    tab.press_in(name, key)
    expect tab.texts(css("h3")) == [name]
  }
}

// A lesson's tooltip is its title, which shows as soon as the arrow keys reach its tab.
test "every tooltip is on a button, or else the help repeats it" {
  tab = open_lesson("A Branch")
  tab.press_in("Beam", "enter")
  out_of_reach = css("[data-tip]:not(button, [role=tab] *)")
  expect tab.count(out_of_reach) == 1
  tip = tab.attribute(out_of_reach, "data-tip") else panic("it has a tip")
  tab.press("?")
  expect tab.has_text(css(".help"), tip)
}

test "the help opens at its title every time, on a phone and in a short window" {
  set_time_limit(120s)
  is_phone = each(true, false)
  tab = if is_phone { on_phone(390, 800, "/") } else { open_tab("/") }
  if not is_phone { tab.resize(1366, 650) }
  opening = css(".help :is(h2, .stack:first-child > p:first-child)")
  tab.click("How it works")
  expect shows_in_dialog(tab, opening)
  tab.scroll_by(css(".help"), 0.0, 2000.0)
  expect not shows_in_dialog(tab, opening)
  tab.click("Back to the sky")
  tab.press("?")
  expect shows_in_dialog(tab, opening)
  tab.press("escape")
  expect not tab.is_visible("Back to the sky")
}

fn shows_in_dialog(tab: BrowserTab, target: Str) -> Bool {
  frame = tab.bounding_box(role(:dialog))
  tab.bounding_boxes(target).all(box => frame.y <= box.y <= frame.y + frame.height - box.height)
}

test "every dialog opens at its title, in any window" {
  set_time_limit(180s)
  tab = open_lesson("A Branch")
  tab.press_in("Garden", "down")
  button = each("How it works", "Share", "Start over", "Show me one way")
  for (width, height) in [(320, 640), (568, 320), (640, 240), (1366, 650), (1920, 1200)] {
    tab.resize(width, height)
    tab.press_in(button, "enter")
    expect (width, shows_in_dialog(tab, css("dialog h2"))) == (width, true)
    tab.press("escape")
  }
}

test "the keyboard alone scrolls the help, and closes it" {
  set_time_limit(120s)
  tab = open_lesson("A Branch")
  tab.resize(390, 800)
  tab.press("?")
  expect not shows_in_dialog(tab, "Back to the sky")
  tab.press("end")
  expect becomes_true(5s, () => shows_in_dialog(tab, "Back to the sky"))
  tab.press("tab")
  tab.press("enter")
  expect not tab.is_visible("Back to the sky")
}
