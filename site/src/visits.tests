// Helpers that the page's tests share. Their clock starts on March 1, 2027.
import test_tabs { BrowserTab, open_tab }

pub fn open_example() -> BrowserTab {
  tab = open_tab("/")
  tab.click("Try an example household")
  tab
}
