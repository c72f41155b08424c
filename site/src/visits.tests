// Helpers that the page's tests share. Their clock starts on March 1, 2027.
import test_tabs { BrowserTab, css, open_tab, wait }

pub fn open_example() -> BrowserTab {
  tab = open_tab("/")
  tab.click("Try an example household")
  tab
}

pub fn begin(tab: BrowserTab, name: Str, price: Str, charge: Str) {
  tab.click("Add a subscription")
  tab.type("Name", name)
  tab.type("Price before discounts", price)
  tab.type("Next charge, or a past one", charge)
}

pub fn review(tab: BrowserTab, name: Str) { tab.click(css(".queue strong", text: name)) }
pub fn choose(tab: BrowserTab, option: Str) { tab.click(css(".option strong", text: option)) }

pub fn decide(tab: BrowserTab, name: Str, option: Str) {
  review(tab, name)
  choose(tab, option)
}

pub fn open_name(tab: BrowserTab) -> Text { tab.texts(css(".subscription h2"))[0] }

pub fn show(tab: BrowserTab, screen: Str) { tab.click(css("[role=tab] span", text: screen)) }

pub fn return_after(tab: BrowserTab, days: Int) -> BrowserTab {
  tab.close()
  wait(24h * days)
  open_tab("/")
}
