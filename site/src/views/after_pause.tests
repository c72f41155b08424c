// Canceling a subscription that's paused, through each screen that shows it.
import test_tabs { BrowserTab, css, open_tab }
import ../visits { begin, choose, decide, return_after, review, show }

with test_tabs

fn book_pause(tab: BrowserTab) {
  decide(tab, "TV", "Pause")
  show(tab, "To do")
  tab.click("Done: TV")
  show(tab, "Review")
}

// It's March 1. TV is paused from March 10 until June 10, and earns a discount on Net.
fn with_tv_paused() -> BrowserTab {
  tab = open_tab("/")
  begin(tab, "TV", "10", "2027-03-10")
  tab.click("Save")
  begin(tab, "Net", "50", "2027-03-15")
  tab.click("Add a discount")
  tab.type("Off each charge", "8")
  tab.type("While you have", "TV")
  tab.click("Save")
  book_pause(tab)
  tab
}

fn on_june_1() -> BrowserTab {
  tab = return_after(with_tv_paused(), 92)
  review(tab, "TV")
  tab
}

test "a paused subscription can be canceled before billing resumes" {
  tab = on_june_1()
  expect tab.texts(css(".deadline strong")) == ["Wednesday, Jun 9, 2027"]
  expect tab.texts(css(".totals")) == ["You'll pay $624.00 through May 31, 2028."]
  expect tab.texts(css(".option")) == ["Cancel Saves $24.00"]
  choose(tab, "Cancel")
  expect tab.has_text(css(".totals"), "You'll pay $600.00 instead of $624.00")
}
