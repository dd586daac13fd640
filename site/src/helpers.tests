import test_tabs { BrowserTab, open_blank_tab, open_tab, wait }

// The lesson is paused at dawn.
pub fn open_lesson(title: Str) -> BrowserTab {
  tab = open_tab("/")
  tab.click(title)
  tab.click("Pause")
  tab
}

// A second tap at once, in the same place, would be ignored as a double press.
pub fn tap_in_turn(tab: BrowserTab, targets: [Str]) {
  for target in targets {
    tab.tap(target)
    wait(1s)
  }
}

pub fn on_phone(width: Int, height: Int, address: Str) -> BrowserTab {
  tab = open_blank_tab()
  tab.add_touch_screen()
  tab.resize(width, height)
  tab.visit(address)
  tab
}

// The plan in the link that "Share" gives.
pub fn plan_on_show(tab: BrowserTab) -> Text {
  tab.click("Share")
  link = tab.value("Link")
  tab.click("Done")
  link.cut_text("?plan=").1 else panic("the link has a plan")
}

// This houses 22, and many of its bridges are missing at once.
pub const crowded_plan = "beam.kite.100.3362.49_beam.left0.100.1802.61_beam.left1.100.690.67_"
  + "cell.left2.716_beam.right2.100.460.50_cell.left4.616_cell.right4.616_beam.right1.100.1133.58_"
  + "beam.left7.100.460.50_cell.left8.611_cell.right8.611_beam.right7.100.660.55_"
  + "garden.left11.611_refectory.right11.571_beam.right0.100.1658.54_beam.left14.100.690.60_"
  + "tower.left15.160_beam.right15.100.460.50_cell.left17.622_cell.right17.622_"
  + "beam.right14.100.920.50_beam.left20.100.460.50_cell.left21.617_cell.right21.617_"
  + "beam.right20.100.460.50_cell.left24.617_cell.right24.617"
