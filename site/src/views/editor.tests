import test_tabs { BrowserTab, css, open_tab, role }
import ../visits {
  add_discount, begin, choose, decide, open_example, return_after, review, show, tick, trial_box,
  try_edit,
}

with test_tabs

// The phone's change starts on April 20, and it's now April 25.
fn after_phone_change(option: Str) -> BrowserTab {
  first = open_example()
  decide(first, "Kestrel Mobile", option)
  tick(first, "Kestrel Mobile")
  tab = return_after(first, 55)
  review(tab, "Kestrel Mobile")
  tab
}

test "a charge on February 28 is asked about, and then follows the month's end" {
  tab = open_tab("/")
  begin(tab, "Gym", "30.01", "2027-02-28")
  tab.type("Notice needed", "1")
  tab.type("Unit of notice", "months")
  tab.click("Save")
  expect tab.is_focused("In longer months, it's billed on")
  tab.type("In longer months, it's billed on", "the last day")
  tab.click("Save")
  expect tab.texts(css(".deadline"))
    == ["Give notice by Tuesday, Mar 30, 2027 to avoid the charge on Apr 30, 2027."]
  expect tab.name_of(css(".track .mark:last-child")) == "Charged: $30.01 on Feb 29, 2028"
}

test "a discount and an exit fee count as they were entered" {
  tab = open_tab("/")
  begin(tab, "Broadband", "50", "2027-03-05")
  tab.type("Exit fee", "20")
  tab.type("Free to leave from", "2027-06-05")
  tab.click("The fee is for each renewal left before that day")
  tab.click("Save")
  begin(tab, "Films", "10", "2027-03-04")
  tab.click(trial_box)
  add_discount(tab, "2.50", "Broadband")
  tab.click("Save")
  expect tab.is_visible("Free trial ends Mar 4, 2027")
  decide(tab, "Broadband", "Cancel")
  expect tab.texts(css(".outcome dd")) == ["$600.00", "-$60.00", "-$27.50", "$512.50"]
}

test "a price that's blank or isn't a sum of money isn't saved" {
  tab = open_tab("/")
  begin(tab, "TV", "", "2027-03-10")
  tab.click("Save")
  expect tab.is_visible("Enter its price.")
  for price in ["ten", "-1", "9.9999"] {
    tab.type("Price before discounts", price)
    tab.click("Save")
    expect tab.count(css(".queue li")) == 0
  }
}

test "a mistyped exit fee isn't taken for no fee" {
  tab = open_tab("/")
  begin(tab, "TV", "10", "2027-03-10")
  tab.type("Exit fee", "5o")
  tab.click("Save")
  expect tab.count(css(".queue li")) == 0
}

test "Escape asks before it discards a half-filled form" {
  tab = open_tab("/")
  begin(tab, "TV", "10", "2027-03-10")
  tab.press("escape")
  tab.click("Keep editing")
  expect tab.value("Name") == "TV"
  tab.click("Close")
  tab.click("Discard")
  tab.click("Add a subscription")
  expect tab.value("Name") == ""
  tab.press("escape")
  expect tab.count(role(:dialog)) == 0
}

test "the browser asks before a reload, but only while there's typing to lose" {
  tab = open_tab("/")
  tab.click("Add a subscription")
  tab.reload()
  begin(tab, "TV", "10", "2027-03-10")
  tab.click("Save")
  tab.reload()
  expect tab.browser_messages().is_empty()
  begin(tab, "Gym", "30", "2027-03-12")
  tab.reload()
  expect tab.browser_messages() == ["Leave site?"]
}

test "editing a price keeps the decision, and works its saving out again" {
  tab = open_example()
  choose(tab, "Cancel")
  tab.click("Edit")
  expect tab.value("Price before discounts") == "39.50"
  tab.type("Price before discounts", "10.01")
  tab.click("Save")
  expect tab.texts(css(".saving")) == ["$260.26"]
  expect tab.count(css(".queue li")) == 7
}

test "a ticked pause outlasts a corrected date, but doesn't move to the day that it ends" {
  tab = open_example()
  decide(tab, "Cadence Music", "Pause")
  tick(tab, "Cadence Music")
  for (charge, saving) in [("2027-03-16", "$26.97"), ("2027-06-16", "$0.00")] {
    try_edit(tab, "Next charge, or a past one", charge)
    if charge == "2027-03-16" { tab.click("Move the dates") }
    expect tab.texts(css(".saving")) == [saving]
  }
}

test "a stopped service is off until its new billing date, unless it's said to be running" {
  tab = after_phone_change("Cancel")
  try_edit(tab, "Next charge, or a past one", "2027-07-20")
  expect tab.is_visible("Service is off from Apr 20, 2027 until Jul 20, 2027.")

  // That's 2,718.64 less 2 × 45 for the phone, and 3 × 8 more for the TV.
  expect tab.texts(css(".totals")) == ["You'll pay $2,652.64 through Apr 24, 2028."]
  tab.click("Count it as running")
  expect tab.texts(css(".totals")) == ["You'll pay $2,628.64 through Apr 24, 2028."]
  expect not tab.is_visible("Count it as running")
}

test "waiting out a fee leaves at the end of a free trial that's entered later" {
  tab = open_example()
  decide(tab, "Ironworks Gym", "Cancel")
  choose(tab, "Leave Jun 30, 2027 with no fee")
  tab.click("Edit")
  tab.click(trial_box)
  tab.click("Save")
  expect tab.texts(css(".deadline strong")) == ["Wednesday, Mar 17, 2027"]
  expect tab.texts(css(".saving")) == ["$588.00"]  // 12 × 49
}

test "an edit that takes a cancellation off the list says so" {
  tab = open_example()
  decide(tab, "Ironworks Gym", "Cancel")
  choose(tab, "Leave Jun 30, 2027 with no fee")
  try_edit(tab, "Exit fee", "0")
  expect tab.has_text(css(".toast"), "That edit took Ironworks Gym off your to-do list")
  tab.click("Undo")
  expect tab.is_visible("Leaving later")
}

test "there's a warning just when an edit takes a change off the list" {
  set_time_limit(120s)
  tab = after_phone_change(each("Pause", "Downgrade", "Cancel"))
  (field, text) = each(
    ("Price before discounts", "46"),
    ("Next charge, or a past one", "2027-07-20"),
    ("Cheaper plan's price", ""),
  )

  try_edit(tab, field, text)
  show(tab, "To do")
  expect tab.count(css(".toast")) == 1 - tab.count(css(".errand"))
}

test "Downgrade asks for a price when none is known" {
  tab = open_example()
  decide(tab, "Lantern TV", "Downgrade")
  tab.click("Save")
  expect tab.is_visible("Enter its price.")
  tab.type("Cheaper plan's price", "7.99")
  tab.click("It still counts in bundles")
  tab.click("Save")

  // It cost 9.99 with its discount, and the music loses 3.00 a month.
  expect tab.texts(css(".outcome dd")) == ["$24.00", "-$36.00", "-$12.00"]
}

test "moving a charge to the end of a short month asks for its usual day afresh" {
  tab = open_example()
  review(tab, "Ironworks Gym")
  try_edit(tab, "Next charge, or a past one", "2027-04-30")
  expect tab.is_visible("Choose the day, since it decides your deadlines.")
}

test "going from weekly to monthly billing at the end of a short month asks for the day" {
  tab = open_tab("/")
  begin(tab, "Gym", "10", "2027-02-28")
  tab.type("Billed", "every week")
  tab.click("Save")
  try_edit(tab, "Billed", "every month")
  expect tab.is_visible("Choose the day, since it decides your deadlines.")
}
