import test_tabs { css, open_tab, role }
import ./helpers { open_lesson, plan_on_show }

with test_tabs

test "a solution passes its lesson, and Undo takes it back" {
  tab = open_lesson("The Tide")
  tab.click("Show me one way")
  expect tab.is_visible("Gracefully hung.") and tab.is_visible("Next: A Full House")
  tab.click("Undo")
  expect not tab.is_visible("Gracefully hung.")
}

test "a solution replaces the player's attempt only if they agree" {
  tab = open_lesson("A Branch")
  tab.press_in("Cell", "down")
  tab.click("Show me one way")
  tab.click("Keep it")
  expect tab.count(css(".piece")) == 3
  tab.click("Show me one way")
  tab.click("Replace it")
  expect tab.count(css(".piece")) == 5 and tab.is_visible("Gracefully hung.")
}

test "declining to start over changes nothing, and agreeing is one step to undo" {
  tab = open_lesson("A Branch")
  tab.press_in("Garden", "down")
  tab.press_in("Garden", "down")
  before = tab.screen()
  tab.click("Start over")
  if each(true, false) { tab.click("Keep it") } else { tab.press("escape") }
  expect tab.screen() == before

  tab.click("Start over")
  tab.click("Replace it")
  tab.press_in("Garden", "enter")
  expect tab.texts(css("output")) == ["5.7 m"]
  tab.click("Undo")
  tab.press_in("Garden", "enter")
  expect tab.texts(css("output")) == ["5.9 m"]
}

test "starting over asks nothing, and makes no step, if it would change nothing" {
  tab = open_lesson("A Branch")
  tab.click("Start over")
  expect not tab.is_visible(role(:dialog)) and tab.is_disabled("Undo")
  tab.press_in("Garden", "down")
  tab.click("Start over")
  expect tab.is_visible(role(:dialog))
}

test "starting over can be undone after a visit to another sky" {
  set_time_limit(120s)
  tab = open_lesson("Open Sky")
  tab.click("Hang a cell")
  tab.click("Hang it from the kite")
  tab.click("Start over")
  tab.click("Keep it")
  tab.reload()
  expect tab.count(css(".piece.cell")) == 1
  tab.click("Start over")
  tab.click("Replace it")
  expect tab.count(css(".piece")) == 0
  tab.click("A Branch")
  tab.click("Open Sky")
  expect tab.is_enabled("Undo")
  tab.click("Undo")
  expect tab.count(css(".piece.cell")) == 1
}

test "asking to see a solution doesn't by itself cost the player their own attempt" {
  tab = open_lesson("A Full House")
  tab.click("Hang a stone")
  tab.click("Hang it from the kite")
  tab.click("Show me one way")
  tab.reload()
  expect tab.count(css(".piece")) == 1
}

test "\"Start over\" doesn't by itself cost the player their monastery" {
  tab = open_lesson("Open Sky")
  tab.click("Hang a cell")
  tab.click("Hang it from the kite")
  tab.click("Start over")
  tab.reload()
  expect tab.count(css(".piece")) == 1
}

type Detour = other_lesson | solution | same_link | other_link | empty_link | reload

test "looking around, and agreeing to nothing, loses none of the player's work" {
  set_time_limit(180s)
  link = "/?plan=cell.kite.200"
  tab = open_tab(link)
  tab.press_in("Cell", "down")
  tab.click("A Branch")
  tab.press_in("Cell", "down")
  match Detour.all[each(0..6)] {
    :other_lesson => tab.click("The Tide")
    :solution => tab.click("Show me one way")
    :same_link => tab.visit(link)
    :other_link => tab.visit("/?plan=cell.kite.900")
    :empty_link => tab.visit("/?plan=")
    :reload => tab.reload()
  }

  tab.press("escape")
  for (title, pieces, rope) in [("A Friend's Monastery", 1, "2.1 m"), ("A Branch", 3, "6.1 m")] {
    tab.click(css("[role=tab]", showing: title))
    expect tab.count(css(".piece")) == pieces
    tab.press_in("Cell", "enter")
    expect tab.texts(css("output")) == [rope]
  }
}

// The reload leaves nothing to undo, so no button here has any reason to change the monastery.
test "no button of the toolbar or the lesson replaces the player's work unless they agree" {
  set_time_limit(180s)
  title = each("The Old House", "A Branch", "A Friend's Monastery")
  tab = open_tab("/?plan=beam.kite.200.800.50")
  tab.click(title)
  tab.press_in(css("#piece-0"), "down")
  work = plan_on_show(tab)
  tab.reload()

  buttons = each(".toolbar button", ".lesson button:not(.advice *)", ".advice button")
  for number in 1..=tab.count(css(buttons)) {
    button = css("{buttons}:nth-of-type({number})")
    if tab.is_disabled(button) { continue }
    tab.click(button)
    tab.press("escape")
    tab.click(css("[role=tab]", showing: title))
    expect plan_on_show(tab) == work
  }
}
