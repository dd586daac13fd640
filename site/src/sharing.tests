import test_tabs { css, open_tab, role }
import ./helpers { open_lesson, plan_on_show, store_plan }

with test_tabs

const branch_link = "/?plan=beam.kite.200.800.55_cell.left0.600_garden.right0.570"

test "the link that's copied holds the monastery on show" {
  tab = open_lesson("A Branch")
  tab.click("Share")
  tab.click("Copy the link")
  expect tab.is_visible("Copied.") and (tab.copied() else "").ends_with(branch_link)
}

test "a link opens beside the player's own work, and changes to it outlast a reload" {
  tab = open_lesson("Open Sky")
  tab.click("Hang a stone")
  tab.click("Hang it from the kite")
  tab.visit(branch_link)
  expect tab.texts(css("h2")) == ["A Friend's Monastery"] and tab.count(css(".piece")) == 3
  tab.press_in("Garden", "enter")
  tab.click("Take it down")
  tab.reload()
  expect tab.count(css(".piece")) == 2
  tab.click("Open Sky")
  expect tab.count(css(".piece")) == 1 and tab.count(css(".piece.stone")) == 1
}

test "a broken link says so, and opens the page as usual" {
  tab = open_tab("/?plan=cell.left7.200")
  expect tab.is_visible("That link doesn't hold a monastery that can be hung.")
  expect tab.texts(css("h2")) == ["The Old House"] and tab.count(css(".seal")) == 8
}

test "coming back by the same link doesn't wipe the changes made since" {
  tab = open_tab(branch_link)
  tab.click("Hang a stone")
  tab.click("Hang it under Cell")
  tab.visit(branch_link)
  tab.reload()
  expect tab.count(css(".piece")) == 4
}

test "a second link replaces the first if the player agrees, and Undo takes that back" {
  tab = open_tab(branch_link)
  tab.visit("/?plan=cell.kite.200")
  expect tab.is_visible("Replace this monastery with the one in the link?")
  tab.click("Replace it")
  expect tab.count(css(".piece")) == 1
  tab.click("Undo")
  expect tab.count(css(".piece")) == 3

  // A link to what's there already has nothing to replace.
  tab.visit(branch_link)
  expect not tab.is_visible("Replace it")
}

test "a friend's monastery starts over as it was sent, and a declined link doesn't count" {
  tab = open_tab(branch_link)
  tab.press_in("Garden", "enter")
  tab.click("Take it down")
  tab.visit("/?plan=cell.kite.200")
  tab.click("Keep it")
  tab.reload()
  tab.click("Start over")
  tab.click("Replace it")
  expect tab.count(css(".piece")) == 3 and "/?plan={plan_on_show(tab)}" == branch_link
  tab.click("Start over")
  expect not tab.is_visible(role(:dialog)) and "/?plan={plan_on_show(tab)}" == branch_link
}

test "Undo doesn't change which link the sky starts over to" {
  tab = open_tab(branch_link)
  tab.visit("/?plan=cell.kite.200")
  tab.click("Replace it")
  tab.click("Undo")
  tab.click("Start over")
  tab.click("Replace it")
  expect plan_on_show(tab) == "cell.kite.200"
}

test "a link that's opened in another tab while the page asks is the one to start over to" {
  first = open_tab(branch_link)
  first.press_in("Cell", "down")
  first.click("Start over")
  open_tab("/?plan=cell.kite.200").click("Replace it")
  first.click("Replace it")
  expect plan_on_show(first) == "cell.kite.200"
}

test "a friend's monastery that was saved without its link opens, and starts over to nothing" {
  tab = open_tab("/")
  store_plan(tab, "visit", "cell.kite.200")
  tab.reload()
  expect plan_on_show(tab) == "cell.kite.200"
  tab.click("Start over")
  tab.click("Replace it")
  expect tab.count(css(".piece")) == 0
}

test "a friend's copy that can't be hung gives way to the one that was sent" {
  tab = open_tab("/")
  store_plan(tab, "visit", "barn", sent: "cell.kite.200")
  tab.reload()
  expect plan_on_show(tab) == "cell.kite.200"
}

test "a link that doesn't pass takes the mark from the friend's sky, and from no other" {
  tab = open_lesson("A Branch")
  tab.click("Show me one way")
  tab.click("The Old House")
  tab.visit("/?plan={plan_on_show(tab)}")
  marked = css("[role=tab]:has(.is-passed) .sr-only")
  expect tab.texts(marked) == ["A Branch, passed", "A Friend's Monastery, passed"]
  tab.visit("/?plan=cell.kite.200")
  tab.click("Keep it")
  expect tab.texts(marked) == ["A Branch, passed", "A Friend's Monastery, passed"]
  tab.visit("/?plan=cell.kite.200")
  tab.click("Replace it")
  expect tab.texts(marked) == ["A Branch, passed"]
  tab.reload()
  expect tab.texts(marked) == ["A Branch, passed"]
}

test "a link to the very monastery that's there is taken, though nothing is asked" {
  tab = open_tab("/")
  store_plan(tab, "visit", "cell.kite.200", is_latest: false, is_passed: true)
  expect tab.count(css(".seal.is-passed")) == 1
  tab.visit("/?plan=cell.kite.200")
  expect tab.count(css(".seal.is-passed")) == 0
  tab.click("Start over")
  expect not tab.is_visible(role(:dialog)) and plan_on_show(tab) == "cell.kite.200"
}
