// Deferring a change to a later renewal, through each screen that shows it.
import test_tabs { BrowserTab, css, open_tab }
import ../visits {
  add_later_price, begin, calendar_lines, choose, defer, open_gym, open_net, open_tv_and_fiber,
  return_after, review, show, start_new_review, tick, try_edit, years_cost,
}

with test_tabs

test "the card, To do, Copy and the calendar have a deferred change's deadline and date" {
  (option, verb, badge) = each(
    ("Pause", "pause", "Pause later"),
    ("Downgrade", "downgrade", "Downgrade later"),
    ("Cancel", "stop", "Leaving later"),
  )

  tab = open_net()
  try_edit(tab, "Cheaper plan's price", "20")
  defer(tab, option, "Jun 15, 2027")
  request = "Ask the provider to {verb} it on Jun 15, 2027, and no sooner."
  expect tab.texts(css(".deadline strong, .request")) == ["Tuesday, Jun 1, 2027", request]
  expect tab.has_text(css(".queue"), "Give notice by Mar 1, 2027")
  expect tab.is_visible(badge) and tab.count(css(".urgent")) == 0

  show(tab, "To do")
  expect tab.texts(css(".errand h3")) == ["{option} Net by Jun 1, 2027"]
  expect tab.has_text(css(".errand .what"), request)
  tab.click("Copy")
  copied = tab.copied() else panic("nothing was copied")
  expect copied.starts_with("{option} Net by Jun 1, 2027.") and copied.ends_with(request)
  expect calendar_lines(tab, "DTSTART") == ["DTSTART;VALUE=DATE:20270601"]
  expect calendar_lines(tab, "DESCRIPTION")[0].replace(`\,`, ",").contains(request)
}

test "a deferred change is flagged once its deadline is the next one" {
  first = open_net()
  defer(first, "Cancel", "Sep 15, 2027")
  tab = return_after(first, 180)  // August 28
  expect tab.is_visible("To cancel") and tab.texts(css(".queue .urgent b")) == ["1"]
}

test "the day outlasts the same choice and new prices, but not another choice" {
  tab = open_net()
  defer(tab, "Cancel", "Jun 15, 2027")
  tab.press("c")
  choose(tab, "Cancel")
  try_edit(tab, "Applies from", "2027-04-01")
  expect tab.value("Takes effect") == "2027-06-15" and years_cost(tab) == "$140.00"

  if each(true, false) {
    tab.type("Takes effect", "Mar 15, 2027 (soonest)")
  } else {
    choose(tab, "Pause")
    choose(tab, "Cancel")
  }

  expect tab.value("Takes effect") == "" and years_cost(tab) == "$0.00"
  expect tab.count(css(".request")) == 0
}

test "a cancellation that's deferred to after a discount's last charge loses none of it" {
  tab = open_tv_and_fiber()
  review(tab, "TV")
  defer(tab, "Cancel", "Jul 10, 2027")
  expect tab.texts(css(".outcome dd")) == ["$80.00", "$80.00"]
}

test "a deferred cancellation pays its own day's exit fee" {
  tab = open_gym()
  expect years_cost(tab) == "$535.00"
  defer(tab, "Cancel", "Jun 30, 2027")
  expect tab.texts(css(".deadline strong")) == ["Sunday, May 30, 2027"]
  expect tab.texts(css(".outcome dd")) == ["$405.00", "-$150.00", "$255.00"]
  expect tab.texts(css(".timings small")) == ["Saves $345.00", "Saves $360.00"]
  expect tab.count(css(".timings [aria-pressed=true]")) == 0
  choose(tab, "Leave Jul 31, 2027 with no fee")
  expect tab.value("Takes effect") == "2027-07-31"
  choose(tab, "Leave Apr 30, 2027 and pay $150.00")
  expect tab.texts(css(".saving")) == ["$345.00"]
}

// TV is $10 from March 10, and $12 from July 1.
fn with_pause_deferred() -> BrowserTab {
  tab = open_tab("/")
  begin(tab, "TV", "10", "2027-03-10")
  add_later_price(tab, "12", "2027-07-01")
  tab.click("Save")
  expect years_cost(tab) == "$136.00"
  defer(tab, "Pause", "Jun 10, 2027")
  tab
}

test "a pause can be deferred, and then a cancellation behind it" {
  tab = with_pause_deferred()
  expect tab.texts(css(".deadline strong, .saving")) == ["$34.00", "Wednesday, Jun 9, 2027"]
  expect tab.is_visible("Service pauses on Jun 10, 2027, and billing resumes on Sep 10, 2027.")
  tick(tab, "TV")
  expect tab.texts(css(".deadline strong")) == ["Thursday, Sep 9, 2027"]
  defer(tab, "Cancel", "Dec 10, 2027")
  expect tab.texts(css(".details option"))[..2] == ["Sep 10, 2027 (soonest)", "Oct 10, 2027"]
  expect tab.texts(css(".deadline strong")) == ["Thursday, Dec 9, 2027"]
  show(tab, "To do")
  expect tab.texts(css(".errand h3")) == ["Pause TV by Jun 9, 2027", "Cancel TV by Dec 9, 2027"]
  expect tab.texts(css(".errand .amount")) == ["Saves $34.00", "Saves $36.00"]
  expect years_cost(tab) == "$66.00"
}

test "a deferred cancellation keeps its day when a new review settles the pause before it" {
  first = with_pause_deferred()
  tick(first, "TV")
  defer(first, "Cancel", "Dec 10, 2027")
  if each(true, false) { tick(first, "cancel TV") }
  tab = return_after(first, 203)  // September 20
  start_new_review(tab)
  expect tab.texts(css(".outcome p")) == ["Service runs through Dec 9 and stops on Dec 10, 2027."]
  expect years_cost(tab) == "$24.00"
}

test "a start that an edit puts beyond two years is still shown" {
  tab = open_net()
  defer(tab, "Cancel", "Feb 15, 2029")
  try_edit(tab, "Billed", "every year")
  expect tab.value("Takes effect") == "2029-03-15"
}
