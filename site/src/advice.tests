import test_tabs { BrowserTab, becomes_true, css, open_tab, wait }
import ./helpers {
  crowded_plan, on_phone, open_lesson, open_plan, plan_on_show, saved, tap_in_turn,
}

with test_tabs

const nothing_helps =
  "No small change to one piece helps. It may take a larger change, or another piece."

fn answer(tab: BrowserTab) -> List<Text> { tab.texts(css(".advice [role=status] :is(p, li)")) }

fn wait_for_reply(tab: BrowserTab) -> List<Text> {
  expect tab.is_visible("Stop")
  expect becomes_true(20s, () => not tab.is_visible("Stop"))
  answer(tab)
}

fn ask(tab: BrowserTab) -> List<Text> {
  tab.click("Suggest a change")
  wait_for_reply(tab)
}

fn expect_no_search_or_reply(tab: BrowserTab) {
  expect tab.is_visible("Suggest a change") and tab.count(css(".advice progress")) == 0
  expect answer(tab) == [] and not tab.is_visible("Try it") and tab.count(css(".is-suggested")) == 0
}

test "The Tide's suggestion changes nothing until it's tried, and is then one step of Undo" {
  set_time_limit(180s)
  tab = open_lesson("The Tide")
  (plan, before) = (plan_on_show(tab), saved(tab))
  expect ask(tab) == [
    "Bell tower's rope, from 6.0 m to 5.8 m.",
    "Harmony would be 100%.",
    "It gains 5 goals:",
    "Everyone tends a garden",
    "Everyone comes to supper",
    "Everyone meditates in a tower",
    "Everyone sleeps at home",
    "Use a bridge that's apart at dawn",
  ]

  expect tab.attribute(css(".is-suggested"), "aria-label") == "Bell tower"
  expect tab.is_disabled("Undo") and saved(tab) == before
  tab.reload()
  expect plan_on_show(tab) == plan
  expect_no_search_or_reply(tab)

  tab.click("Troubles")
  _ = ask(tab)
  tab.click("Try it")
  expect plan_on_show(tab) == plan.replace("tower.right1.600", "tower.right1.580")
  expect tab.is_visible("Harmony 100%") and tab.is_visible("The Tide, passed")
  expect tab.count(css(".troubles li")) == 0 and tab.count(css(".advice, .is-suggested")) == 0
  tab.click("Undo")
  expect tab.is_visible("Harmony 41%") and tab.count(css(".troubles li")) == 5
  expect tab.is_disabled("Undo")
  expect_no_search_or_reply(tab)

  _ = ask(tab)
  expect tab.is_visible("Try it")
  open_tab("/").press_in("Garden", "down")
  expect_no_search_or_reply(tab)
}

test "The Level Beam has two suggestions, and then they run out" {
  tab = open_lesson("The Level Beam")
  expect ask(tab) == [
    "Beam's knot, from 35% to 45%.", "Harmony would be 50%.",
    "The lean would go from 16.5° to 12.5°.", "It gains 2 goals:", "Everyone comes to supper",
    "Everyone sleeps at home",
  ]

  tab.click("Try it")
  expect tab.is_visible("Harmony 50%")
  expect ask(tab) == [
    "Beam's knot, from 45% to 48%.",
    "Harmony would be 50%.",
    "The lean would go from 12.5° to 10.7°.",
  ]

  tab.click("Try it")
  expect tab.texts(css(".goals .figure")) == ["2 of 2", "2 of 2", "10.7°"]
  expect ask(tab) == [nothing_helps] and not tab.is_visible("Try it")
}

test "a suggestion is offered just while a goal is unmet, even in an empty sky" {
  tab = open_tab("/")
  expect not tab.is_visible("Suggest a change")
  tab.click("Beam 1")
  tab.type("Knot", "60")
  expect tab.is_visible("Suggest a change")
  tab.click("Open Sky")
  expect ask(tab) == [nothing_helps]
}

type Interruption = move | other_tab | undo | redo | drag_and_cancel | other_tab_and_back | leave

// Each but the first two ends with the very monastery that was asked about.
test "any change ends a search and withdraws a reply, and so does leaving the sky" {
  set_time_limit(180s)
  tab = open_lesson("The Level Beam")
  for key in ["down", "down", "ctrl+z"] { tab.press_in("Cell", key) }
  tab.click("Suggest a change")
  if each(true, false) { wait(50ms) } else { _ = wait_for_reply(tab) }
  expect tab.is_visible("Stop") or tab.is_visible("Try it")
  match Interruption.all[each(0..7)] {
    :move => tab.press_in("Refectory", "down")
    :other_tab => open_tab("/").press_in("Cell", "down")
    :undo => for button in ["Undo", "Redo"] { tab.click(button) }
    :redo => for button in ["Redo", "Undo"] { tab.click(button) }
    :drag_and_cancel => {
      tab.point_at("Cell", 10.0, 10.0)
      tab.pointer_down()
      tab.point_at("Cell", 10.0, 60.0)
      tab.press("escape")
    }
    :other_tab_and_back => {
      tab.hide()
      other = open_tab("/")
      for key in ["down", "up"] { other.press_in("Cell", key) }
      tab.show()
    }
    :leave => for sky in ["A Branch", "The Level Beam"] { tab.click(sky) }
  }

  expect_no_search_or_reply(tab)
  wait(2s)
  expect_no_search_or_reply(tab)
}

test "a reply doesn't follow the player to a sky that has the same monastery, or back" {
  tab = open_tab("/?plan=")
  expect ask(tab) == [nothing_helps]
  for sky in ["Open Sky", "A Friend's Monastery"] {
    tab.click(sky)
    expect_no_search_or_reply(tab)
  }
}

test "a reply stays through all that doesn't change its monastery" {
  tab = open_lesson("The Level Beam")
  said = ask(tab)
  tab.click("Cell")
  tab.type("Time of day", "600")
  tab.click("Start over")
  other = open_tab("/")
  other.click("A Branch")
  other.press_in("Cell", "down")
  expect answer(tab) == said and tab.is_visible("Try it")
}

test "the day plays on during a search, which shows its progress and can be stopped" {
  set_time_limit(180s)
  tab = open_plan(crowded_plan, minute: 200)
  tab.click("Play")
  tab.click("Suggest a change")
  wait(155ms)
  expect tab.texts(css(".advice small")) == ["140 of 1,516"]
  expect tab.attribute(css(".advice progress"), "value") == "140"

  // Nothing stirs at this hour, so the clock is speeding up.
  expect tab.texts(css("time")) == ["10:23"]
  if each(true, false) {
    tab.click("Stop")
  } else {
    for sky in ["A Branch", "A Friend's Monastery"] { tab.click(sky) }
  }

  wait(2s)
  expect_no_search_or_reply(tab)
  expect plan_on_show(tab) == crowded_plan
}

test "suggestions work by keyboard" {
  tab = open_lesson("The Level Beam")
  tab.press_in("Suggest a change", "enter")
  expect tab.is_focused("Stop")
  _ = wait_for_reply(tab)
  tab.press("tab")
  expect tab.is_focused("Try it")
  tab.press("enter")
  expect tab.is_visible("Harmony 50%") and tab.is_focused("Suggest a change")
}

test "on a phone, a suggestion shows together with its piece" {
  tab = on_phone(360, 740, "/")
  tap_in_turn(tab, ["The Level Beam"])
  tab.tap("Suggest a change")
  _ = wait_for_reply(tab)
  (piece, button) = (tab.bounding_box(css(".is-suggested")), tab.bounding_box("Try it"))
  expect 0.0 < button.y + button.height - piece.y < 740.0
  expect not tab.overflows_horizontally(css("html"))
  tab.tap("Try it")
  expect tab.is_visible("Harmony 50%")
}

test "a piece from the tray stays in hand when a suggestion is tried, but not through Undo" {
  tab = open_lesson("The Level Beam")
  _ = ask(tab)
  tab.click("Hang a beam")
  expect tab.count(css(".hook")) == 5
  tab.click("Try it")
  expect plan_on_show(tab).starts_with("beam.kite.200.860.45_")
  expect tab.count(css(".hook")) == 5 and tab.is_visible("Choose a hook for the beam.")
  tab.click("Undo")
  expect tab.count(css(".hook")) == 0 and tab.count(css(".prompt")) == 0
}
