import test_tabs { BrowserTab, open_tab }

// The lesson is paused at dawn.
pub fn open_lesson(title: Str) -> BrowserTab {
  tab = open_tab("/")
  tab.click(title)
  tab.click("Pause")
  tab
}
