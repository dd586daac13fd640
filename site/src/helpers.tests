import test_tabs { BrowserTab, css, open_blank_tab, open_tab, role, wait }

pub const storage_key = "hanging-monastery"

// The lesson is paused at dawn.
pub fn open_lesson(title: Str) -> BrowserTab {
  tab = open_tab("/")
  tab.click(title)
  tab.click("Pause")
  tab
}

// The link's monastery is paused at this minute of its day.
pub fn open_plan(plan: Str, minute: Int = 0) -> BrowserTab {
  tab = open_tab("/?plan={plan}")
  tab.type("Time of day", "{minute}")
  tab
}

// A second tap at once, in the same place, would be ignored as a double press.
pub fn tap_in_turn(tab: BrowserTab, targets: [Str]) {
  for target in targets {
    tab.tap(target)
    wait(1s)
  }
}

pub fn on_phone(width: Int, height: Int, address: Str) -> BrowserTab {
  tab = open_blank_tab()
  tab.add_touch_screen()
  tab.resize(width, height)
  tab.visit(address)
  tab
}

// The Old House is paused, and then these are tapped.
pub fn old_house_on_phone(taps: [Str] = []) -> BrowserTab {
  tab = on_phone(390, 800, "/")
  tap_in_turn(tab, ["Pause"])
  tap_in_turn(tab, taps)
  tab
}

// All that the page has saved, under any key.
pub fn saved(tab: BrowserTab) -> List<Text?> {
  tab.stored_keys(:local).map(key => tab.stored(:local, key))
}

// Saves one sky's plan, as another tab would. The text is written out here, and has only the fields
// that are needed, so these tests also show that work from an older page still opens.
pub fn store_plan(
  tab: BrowserTab,
  sky: Str,
  plan: Str,
  is_latest: Bool = true,
  is_passed: Bool = false,
  sent: Str = "",
  is_heard: Bool = true,
) {
  latest = if is_latest { `"latest":"` + sky + `",` } else { "" }
  mark = if is_passed { `,"is_passed":true` } else { "" }
  draft = `{"lesson":"` + sky + `","plan":"` + plan + `"` + mark + "}"
  link = if sent.is_empty() { "" } else { `,"sent":"` + sent + `"` }
  text = `{` + latest + `"drafts":[` + draft + "]" + link + "}"
  tab.store(:local, storage_key, text, is_heard: is_heard)
}

// The plan in the link that "Share" gives.
pub fn plan_on_show(tab: BrowserTab) -> Text {
  tab.click("Share")
  link = tab.value("Link")
  tab.click("Done")
  link.cut_text("?plan=").1 else panic("the link has a plan")
}

// This houses 22, and many of its bridges are missing at once.
pub const crowded_plan = "beam.kite.100.3362.49_beam.left0.100.1802.61_beam.left1.100.690.67_"
  + "cell.left2.716_beam.right2.100.460.50_cell.left4.616_cell.right4.616_beam.right1.100.1133.58_"
  + "beam.left7.100.460.50_cell.left8.611_cell.right8.611_beam.right7.100.660.55_"
  + "garden.left11.611_refectory.right11.571_beam.right0.100.1658.54_beam.left14.100.690.60_"
  + "tower.left15.160_beam.right15.100.460.50_cell.left17.622_cell.right17.622_"
  + "beam.right14.100.920.50_beam.left20.100.460.50_cell.left21.617_cell.right21.617_"
  + "beam.right20.100.460.50_cell.left24.617_cell.right24.617"

pub fn lift_gauge(tab: BrowserTab) -> List<Text> { tab.texts(css(".lift span")) }

// A beam with a cell on each end hangs from the left end of another.
pub const one_pair = "beam.kite.200.1400.50_beam.left0.150.620.45_cell.left1.400_cell.right1.430"

pub fn pick_up_copy(tab: BrowserTab, name: Str) {
  tab.press_in(name, "enter")
  tab.click("Copy it")
}

pub fn lit_hooks(tab: BrowserTab) -> List<Text> {
  List.filled_by(tab.count(css(".hook")), at => {
    tab.name_of(css(":nth-child({at + 1} of .offer) > .hook"))
  })
}

// Whether all that matches is within the part of the dialog that's scrolled into view.
pub fn shows_in_dialog(tab: BrowserTab, target: Str) -> Bool {
  frame = tab.bounding_box(role(:dialog))
  tab.bounding_boxes(target).all(box => frame.y <= box.y <= frame.y + frame.height - box.height)
}
