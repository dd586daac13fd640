import test_tabs { css, open_tab }
import ./helpers { open_lesson, storage_key, store_plan }

with test_tabs

test "each lesson keeps its own monastery, across a reload" {
  tab = open_lesson("A Branch")
  tab.click("Show me one way")
  tab.click("Open Sky")
  tab.click("Hang a cell")
  tab.click("Hang it from the kite")
  tab.reload()
  expect tab.texts(css("h2")) == ["Open Sky"] and tab.count(css(".piece")) == 1
  tab.click("A Branch, passed")
  expect tab.count(css(".piece")) == 5 and tab.is_disabled("Undo")
}

test "Undo is saved, and a lesson stays passed" {
  tab = open_lesson("A Branch")
  tab.click("Show me one way")
  tab.click("Undo")
  tab.reload()
  expect tab.count(css(".piece")) == 3 and tab.count(css(".seal.is-passed")) == 1
}

test "a saved plan that's too heavy for its kite isn't hung" {
  tab = open_tab("/")
  store_plan(tab, "first_bridge", "tower.kite.200_tower.under0.200")
  tab.reload()
  expect tab.is_visible("Carrying 760 of 1,700 kg")
}

test "saved text that's cut short opens as a first visit" {
  tab = open_lesson("A Branch")
  tab.press_in("Garden", "down")
  expect tab.texts(css("output")) == ["5.8 m"]
  text = tab.stored(:local, storage_key) else panic("the change is saved")
  tab.store(:local, storage_key, text[..text.size - 20], is_heard: false)
  tab.reload()
  expect tab.texts(css("h2")) == ["The Old House"] and tab.count(css(".piece")) == 13
  tab.click("A Branch")
  tab.press_in("Garden", "enter")
  expect tab.texts(css("output")) == ["5.7 m"]
}

test "building goes on when the browser has no room to save" {
  tab = open_lesson("A Branch")
  tab.set_storage_full(true)
  tab.click("Show me one way")
  expect tab.count(css(".piece")) == 5
}
