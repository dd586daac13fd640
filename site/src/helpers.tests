import test_tabs { BrowserTab, open_tab }

// The lesson is paused at dawn.
pub fn open_lesson(title: Str) -> BrowserTab {
  tab = open_tab("/")
  tab.click(title)
  tab.click("Pause")
  tab
}

// The plan in the link that "Share" gives.
pub fn plan_on_show(tab: BrowserTab) -> Text {
  tab.click("Share")
  link = tab.value("Link")
  tab.click("Done")
  link.cut_text("?plan=").1 else panic("the link has a plan")
}
