// Canceling a subscription that's paused, through each screen that shows it.
import test_tabs { BrowserTab, css, open_tab }
import ../visits {
  add_discount, begin, calendar_lines, choose, decide, return_after, review, show, start_new_review,
  tick, try_edit,
}

with test_tabs

// It's March 1. TV is paused from March 10 until June 10, and earns a discount on Net.
fn with_tv_paused() -> BrowserTab {
  tab = open_tab("/")
  begin(tab, "TV", "10", "2027-03-10")
  tab.click("Save")
  begin(tab, "Net", "50", "2027-03-15")
  add_discount(tab, "8", "TV")
  tab.click("Save")
  decide(tab, "TV", "Pause")
  tick(tab, "TV")
  tab
}

fn on_june_1() -> BrowserTab {
  tab = return_after(with_tv_paused(), 92)
  review(tab, "TV")
  tab
}

test "a paused subscription can be canceled before billing resumes" {
  tab = on_june_1()
  expect tab.texts(css(".deadline strong")) == ["Wednesday, Jun 9, 2027"]
  expect tab.texts(css(".totals")) == ["You'll pay $624.00 through May 31, 2028."]
  expect tab.texts(css(".option")) == ["Cancel Saves $24.00"]
  choose(tab, "Cancel")
  expect tab.has_text(css(".totals"), "You'll pay $600.00 instead of $624.00")
}

test "the list has the pause and the cancellation, through a reload and a new review" {
  tab = on_june_1()
  choose(tab, "Cancel")
  expect tab.texts(css(".queue .badge")) == ["To cancel"]
  tick(tab, "cancel TV")
  tab.reload()
  start_new_review(tab)
  review(tab, "TV")
  expect tab.texts(css(".queue .badge")) == ["Canceled"]
  expect tab.count(css(".choices, .deadline")) == 0
  show(tab, "To do")
  expect tab.texts(css(".errand h3")) == ["Pause TV by Mar 9, 2027", "Cancel TV by Jun 9, 2027"]
  expect tab.texts(css(".errand p")) == [
    "Service pauses on Mar 10, 2027, and stays off until it stops for good on Jun 10, 2027.",
    "The subscription stops on Jun 10, 2027.",
  ]
  expect tab.is_checked("Done: cancel TV")
  expect tab.has_text(css(".totals"), "You'll pay $600.00 ")
}

test "each has its own saving, and taking the cancellation back leaves the pause" {
  tab = with_tv_paused()
  expect tab.has_text(css(".totals"), "You'll pay $618.00 instead of $624.00")
  choose(tab, "Cancel")
  expect tab.has_text(css(".totals"), "You'll pay $600.00 instead of $624.00")
  expect tab.texts(css(".option")) == ["Cancel Saves $18.00"]
  expect tab.texts(css(".outcome .total dd")) == ["$6.00", "$18.00"]
  expect tab.texts(css(".timeline .legend span")) == ["12 avoided"]
  show(tab, "To do")
  expect tab.texts(css(".errand .amount")) == ["Saves $6.00", "Saves $18.00"]
  expect tab.texts(css(".to-do dd")) == ["$24.00"]
  expect tab.is_disabled("Done: TV") and not tab.is_checked("Done: cancel TV")

  show(tab, "Review")
  tab.click("Take back the cancellation")
  expect tab.has_text(css(".totals"), "You'll pay $618.00 ")
  show(tab, "To do")
  expect tab.is_checked("Done: TV") and tab.is_enabled("Done: TV")
  expect tab.texts(css(".errand p"))
    == ["Service pauses on Mar 10, 2027, and billing resumes on Jun 10, 2027."]
}

fn after_missing_the_deadline() -> BrowserTab {
  first = on_june_1()
  choose(first, "Cancel")
  tab = return_after(first, 9)
  if each(false, true) { start_new_review(tab) }
  show(tab, "To do")
  tab
}

test "a cancellation that's missed starts a renewal after the pause's end" {
  tab = after_missing_the_deadline()
  expect tab.has_text(css(".missed"), "The deadline for TV was Jun 9, 2027.")
  expect tab.has_text(css(".totals"), "You'll pay $602.00 ")
  expect tab.texts(css(".saving")) == ["$22.00"]
  tab.click("I'll use the new date")
  expect tab.count(css(".missed")) == 0
  expect tab.is_visible("Service runs through Jul 9 and stops on Jul 10, 2027.")
}

test "a cancellation behind a pause can be recorded late" {
  tab = after_missing_the_deadline()
  tab.click("I told them in time")
  expect tab.has_text(css(".totals"), "You'll pay $600.00 ")
  expect tab.is_visible("The subscription stops on Jun 10, 2027.")
}

// TV is paused from April 10 until July 10.
fn with_fee_and_notice(free_from: Str) -> BrowserTab {
  tab = open_tab("/")
  begin(tab, "TV", "10", "2027-03-10")
  tab.type("Notice needed", "30")
  tab.type("Exit fee", "25")
  tab.type("Free to leave from", free_from)
  tab.click("Save")
  decide(tab, "TV", "Pause")
  tick(tab, "TV")
  tab
}

test "the cancellation needs its own notice, and pays the exit fee" {
  tab = return_after(with_fee_and_notice(""), 122)
  choose(tab, "Cancel")
  expect tab.name_of(css(".track .mark-unavoidable")) == "Too late to avoid: $10.00 on Jul 10, 2027"
  expect tab.texts(css(".deadline strong")) == ["Sunday, Jul 11, 2027"]
  expect tab.texts(css(".outcome p")) == [
    "Service pauses on Apr 10, 2027, and billing resumes on Jul 10, 2027.",
    "Service runs through Aug 9 and stops on Aug 10, 2027. The exit fee is $25.00.",
  ]
  expect tab.texts(css(".option")) == ["Cancel Saves $85.00"]
}

test "a fee can be waited out behind a pause" {
  tab = with_fee_and_notice("2027-08-01")
  choose(tab, "Cancel")
  expect tab.texts(css(".timings small")) == ["Saves $55.00", "Saves $70.00"]
  choose(tab, "Leave Aug 10, 2027 with no fee")
  tab.press("c")
  expect tab.texts(css(".deadline strong")) == ["Sunday, Jul 11, 2027"]
  expect tab.has_text(css(".queue"), "Give notice by Jun 10, 2027")
  expect tab.texts(css(".saving")) == ["$100.00"]
}

test "while it's paused, the keys can only cancel it and take that back" {
  tab = on_june_1()
  for key in ["c", "p", "d"] { tab.press(key) }
  expect tab.texts(css(".queue .badge")) == ["To cancel"] and tab.count(css("dialog")) == 0
  tab.press("k")
  expect tab.texts(css(".queue .badge")) == ["Pause booked"]
}

test "once it has stopped, one click takes it off the list" {
  first = on_june_1()
  choose(first, "Cancel")
  tick(first, "cancel TV")
  tab = return_after(first, 10)
  review(tab, "TV")
  tab.click("Take it off the list")
  expect tab.texts(css(".queue strong")) == ["Net"]
}

test "the calendar has an event for each, and the cancellation's outlasts the pause" {
  first = on_june_1()
  choose(first, "Cancel")
  expect calendar_lines(first, "SUMMARY")
    == [`SUMMARY:Pause TV by Mar 9\, 2027 (done)`, `SUMMARY:Cancel TV by Jun 9\, 2027`]
  expect calendar_lines(first, "BEGIN")
    == ["BEGIN:VCALENDAR", "BEGIN:VEVENT", "BEGIN:VEVENT", "BEGIN:VALARM"]
  expect not calendar_lines(first, "DESCRIPTION").any(line => line.contains("resumes"))
  ids = calendar_lines(first, "UID")
  expect ids[0] != ids[1]

  tab = return_after(first, 9)
  start_new_review(tab)
  expect calendar_lines(tab, "UID") == ids[1..]
}

test "entering the next charge settles the pause, says so, and leaves the cancellation" {
  tab = on_june_1()
  choose(tab, "Cancel")
  tick(tab, "cancel TV")
  try_edit(tab, "Next charge, or a past one", "2027-06-10")
  expect tab.has_text(css(".toast"), "took the pause of TV off your to-do list")
  expect tab.is_visible("Service is off from Mar 10, 2027.")
  expect tab.texts(css(".outcome p")) == ["The subscription stops on Jun 10, 2027."]
  expect tab.has_text(css(".totals"), "You'll pay $600.00 ")
}

test "an edit that drops just the cancellation says so" {
  tab = with_fee_and_notice("2027-08-01")
  choose(tab, "Cancel")
  choose(tab, "Leave Aug 10, 2027 with no fee")
  try_edit(tab, "Exit fee", "0")
  expect tab.has_text(css(".toast"), "took the cancellation of TV off your to-do list")
  expect tab.texts(css(".queue .badge")) == ["Pause booked"]
}
