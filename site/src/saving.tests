import test_tabs { css, open_tab }
import ./helpers { open_lesson, plan_on_show, storage_key, store_plan }

with test_tabs

test "each lesson keeps its own monastery, across a reload" {
  tab = open_lesson("A Branch")
  tab.click("Show me one way")
  tab.click("Open Sky")
  tab.click("Hang a cell")
  tab.click("Hang it from the kite")
  tab.reload()
  expect tab.texts(css("h2")) == ["Open Sky"] and tab.count(css(".piece")) == 1
  tab.click("A Branch, passed")
  expect tab.count(css(".piece")) == 5 and tab.is_disabled("Undo")
}

test "Undo is saved, and a lesson stays passed" {
  tab = open_lesson("A Branch")
  tab.click("Show me one way")
  tab.click("Undo")
  tab.reload()
  expect tab.count(css(".piece")) == 3 and tab.count(css(".seal.is-passed")) == 1
}

test "a saved plan that's too heavy for its kite isn't hung" {
  tab = open_tab("/")
  store_plan(tab, "first_bridge", "tower.kite.200_tower.under0.200")
  tab.reload()
  expect tab.is_visible("Carrying 760 of 1,700 kg")
}

test "saved text that's cut short opens as a first visit" {
  tab = open_lesson("A Branch")
  tab.press_in("Garden", "down")
  expect tab.texts(css("output")) == ["5.8 m"]
  text = tab.stored(:local, storage_key) else panic("the change is saved")
  tab.store(:local, storage_key, text[..text.size - 20], is_heard: false)
  tab.reload()
  expect tab.texts(css("h2")) == ["The Old House"] and tab.count(css(".piece")) == 13
  tab.click("A Branch")
  tab.press_in("Garden", "enter")
  expect tab.texts(css("output")) == ["5.7 m"]
}

test "building goes on when the browser has no room to save" {
  tab = open_lesson("A Branch")
  tab.set_storage_full(true)
  tab.click("Show me one way")
  expect tab.count(css(".piece")) == 5
}

test "asking to see a solution doesn't by itself cost the player their own attempt" {
  tab = open_lesson("A Full House")
  tab.click("Hang a stone")
  tab.click("Hang it from the kite")
  tab.click("Show me one way")
  tab.reload()
  expect tab.count(css(".piece")) == 1
}

type Detour = other_lesson | solution | same_link | other_link | empty_link | reload

test "looking around, and agreeing to nothing, loses none of the player's work" {
  set_time_limit(180s)
  link = "/?plan=cell.kite.200"
  tab = open_tab(link)
  tab.press_in("Cell", "down")
  tab.click("A Branch")
  tab.press_in("Cell", "down")
  match Detour.all[each(0..6)] {
    :other_lesson => tab.click("The Tide")
    :solution => tab.click("Show me one way")
    :same_link => tab.visit(link)
    :other_link => tab.visit("/?plan=cell.kite.900")
    :empty_link => tab.visit("/?plan=")
    :reload => tab.reload()
  }

  tab.press("escape")
  for (title, pieces, rope) in [("A Friend's Monastery", 1, "2.1 m"), ("A Branch", 3, "6.1 m")] {
    tab.click(css("[role=tab]", showing: title))
    expect tab.count(css(".piece")) == pieces
    tab.press_in("Cell", "enter")
    expect tab.texts(css("output")) == [rope]
  }
}

test "\"Start over\" doesn't by itself cost the player their monastery" {
  tab = open_lesson("Open Sky")
  tab.click("Hang a cell")
  tab.click("Hang it from the kite")
  tab.click("Start over")
  tab.reload()
  expect tab.count(css(".piece")) == 1
}

// The reload leaves nothing to undo, so no button here has any reason to change the monastery.
test "no button of the toolbar or the lesson replaces the player's work unless they agree" {
  set_time_limit(180s)
  title = each("The Old House", "A Branch", "A Friend's Monastery")
  tab = open_tab("/?plan=beam.kite.200.800.50")
  tab.click(title)
  tab.press_in(css("#piece-0"), "down")
  work = plan_on_show(tab)
  tab.reload()

  buttons = each(".toolbar button", ".lesson button:not(.advice *)", ".advice button")
  for number in 1..=tab.count(css(buttons)) {
    button = css("{buttons}:nth-of-type({number})")
    if tab.is_disabled(button) { continue }
    tab.click(button)
    tab.press("escape")
    tab.click(css("[role=tab]", showing: title))
    expect plan_on_show(tab) == work
  }
}
