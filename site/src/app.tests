import test_tabs { css, open_tab }
import ./helpers { open_lesson, shows_in_dialog }

with test_tabs

test "the page opens on the old house, with everyone in bed" {
  tab = open_tab("/")
  expect tab.count(css(".monastery .piece")) == 13 and tab.count(css(".rope")) == 13
  expect tab.count(css(".piece.cell")) == 4 and tab.count(css(".piece.tower")) == 1
  expect tab.count(css(".person.is-sleeping")) == 8
}

test "the page fits a phone" {
  tab = open_tab("/")
  tab.resize(360, 740)
  tab.click("Beam 1")
  expect not tab.overflows_horizontally(css("html"))
}

test "all that's drawn as a button answers both Enter and Space" {
  key = each("enter", "space")
  tab = open_lesson("A Branch")
  tab.click("Hang a stone")
  expect tab.count(css("[role=button]")) == tab.count(css(".piece, .hook"))
  tab.press_in("Hang it under Cell", key)
  for name in ["Beam", "Cell", "Garden", "Stone"] {
    tab.press_in(name, key)
    expect tab.texts(css("h3")) == [name]
  }
}

// A lesson's tooltip is its title, which shows as soon as the arrow keys reach its tab.
test "every tooltip is on a button, or else the help repeats it" {
  tab = open_lesson("A Branch")
  tab.press_in("Beam", "enter")
  out_of_reach = css("[data-tip]:not(button, [role=tab] *)")
  expect tab.count(out_of_reach) == 1
  tip = tab.attribute(out_of_reach, "data-tip") else panic("it has a tip")
  tab.press("?")
  expect tab.has_text(css(".help"), tip)
}

test "every dialog opens at its title, in any window" {
  set_time_limit(180s)
  tab = open_lesson("A Branch")
  tab.press_in("Garden", "down")
  button = each("How it works", "Share", "Start over", "Show me one way")
  for (width, height) in [(320, 640), (568, 320), (640, 240), (1366, 650), (1920, 1200)] {
    tab.resize(width, height)
    tab.press_in(button, "enter")
    expect (width, shows_in_dialog(tab, css("dialog h2"))) == (width, true)
    tab.press("escape")
  }
}

test "pressing things at random breaks nothing" {
  set_time_limit(180s)
  tab = open_tab("/")
  tab.set_frame_rate(4)
  tab.click(each("The Old House", "A Branch", "Open Sky"))
  tab.run_random_steps(60)
}
