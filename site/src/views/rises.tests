// Rises, and leaving at one. Most of these follow Net, whose price rises on September 15.
import test_tabs { BrowserTab, css }
import ../visits {
  add_later_price, choose, open_gym, open_net, open_tv_and_fiber, return_after, saving_of, show,
  start_new_review, tick, try_edit, years_cost,
}

with test_tabs

test "the queue marks a rise, and the card gives its day and its deadline" {
  tab = open_net()
  expect tab.texts(css(".rise-mark, .rise")) == [
    "Rises Sep 15",
    "Rise on Sep 15, 2027: the price goes up to $55.00. Give notice by Sep 1, 2027 to avoid it.",
  ]
  expect tab.texts(css(".at-rise .option")) == ["Cancel at the rise Saves $330.00"]
}

test "a rise after the coming year is only on the card, and is one press for two years" {
  (from, marks, options) = each(("2028-02-15", 1, 1), ("2028-02-16", 0, 1), ("2029-02-16", 0, 0))
  tab = open_net()
  try_edit(tab, "Applies from", from)
  expect tab.count(css(".rise")) == 1
  expect tab.count(css(".rise-mark")) == marks and tab.count(css(".at-rise .option")) == options
}

test "a discount that runs out is a rise, and the queue keeps its order" {
  tab = open_tv_and_fiber()
  expect tab.texts(css(".queue strong, .rise-mark")) == ["TV", "Fiber", "Rises Jul 15"]
  expect tab.texts(css(".rise")) == [
    "Rise on Jul 15, 2027: the $8.00 off with TV no longer applies. Give notice by Jul 14, 2027 to avoid it.",
  ]
}

test "a rise on a month's last day needs notice by the same day of the month before" {
  expect open_gym().texts(css(".rise")) == [
    "Rise on Apr 30, 2027: the price goes up to $45.00. Give notice by Mar 30, 2027 to avoid it.",
  ]
}

test "a rise that has yet to be charged outlasts an edit, and one that has been stays gone" {
  august = return_after(open_net(), 177)  // August 25
  try_edit(august, "Price before discounts", "57")
  expect august.has_text(css(".rise"), "Rise on Sep 15, 2027: the price goes up to $57.00.")
  tab = return_after(august, 26)
  try_edit(tab, "Next charge, or a past one", "2027-10-15")
  expect tab.count(css(".rise, .rise-mark")) == 0
}

fn expect_to_leave_at_the_rise(tab: BrowserTab) {
  expect years_cost(tab) == "$180.00" and tab.has_text(css(".queue"), "Give notice by Mar 1, 2027")
  show(tab, "To do")
  expect tab.texts(css(".errand h3, .errand p, .errand .amount")) == [
    "Cancel Net by Sep 1, 2027",
    "Service runs through Sep 14 and stops on Sep 15, 2027.",
    "Saves $330.00",
  ]
  show(tab, "Review")
}

test "canceling at the rise keeps its dates through a new review, a tick and a reload" {
  tab = open_net()
  choose(tab, "Cancel at the rise")
  expect tab.count(css(".at-rise [aria-pressed=true]")) == 1
  expect_to_leave_at_the_rise(tab)
  start_new_review(tab)
  expect_to_leave_at_the_rise(tab)
  tick(tab, "Net")
  tab.reload()
  start_new_review(tab)
  expect_to_leave_at_the_rise(tab)
  expect tab.count(css(".deadline, .rise, .rise-mark")) == 0

  try_edit(tab, "Next charge, or a past one", "2027-03-10")
  expect tab.has_text(css("dialog"), "on Sep 15, 2027. This edit would stop it on Oct 10, 2027.")
}

fn after_missing_the_rise() -> BrowserTab {
  first = open_net()
  choose(first, "Cancel at the rise")
  return_after(first, 185)  // September 2
}

test "a cancellation at the rise that's missed starts a renewal later" {
  tab = after_missing_the_rise()
  expect tab.texts(css(".missed p")) == [
    "The deadline for Net was Sep 1, 2027. Your saving now assumes you give notice by Oct 1, 2027.",
  ]
  expect tab.texts(css(".rise"))
    == ["Rise on Sep 15, 2027: the price goes up to $55.00. It's too late to give notice for it."]
  if each(false, true) { tab.click("I'll use the new date") }
  expect tab.is_visible("Service runs through Oct 14 and stops on Oct 15, 2027.")
  expect years_cost(tab) == "$55.00" and tab.texts(css(".saving")) == ["$605.00"]
  expect tab.count(css(".at-rise")) == 0
}

test "notice that was in time for the rise can be recorded late" {
  tab = after_missing_the_rise()
  tab.click("I told them in time")
  expect years_cost(tab) == "$0.00" and tab.count(css(".rise")) == 0
}

fn with_second_rise_and_plan() -> BrowserTab {
  tab = open_net()
  tab.click("Edit")
  add_later_price(tab, "60", "2028-01-01")
  tab.type("Cheaper plan's price", "40")
  tab.click("Save")
  tab
}

test "a downgrade at the rise keeps its plan's price through a rename and a new review" {
  first = with_second_rise_and_plan()
  expect years_cost(first) == "$520.00" and first.count(css(".rise")) == 2
  expect saving_of(first, "Downgrade") == "Saves $40.00"
  expect first.texts(css(".at-rise small")) == ["Saves $100.00", "Saves $340.00"]
  choose(first, "Downgrade at the Sep 15, 2027 rise")
  tick(first, "Net")
  expect first.texts(css(".deadline strong")) == ["Wednesday, Sep 1, 2027"]

  tab = return_after(first, 199)  // September 16
  expect years_cost(tab) == "$480.00"
  try_edit(tab, "Name", "Web")
  expect years_cost(tab) == "$480.00" and tab.is_visible("Downgraded")
  start_new_review(tab)
  expect years_cost(tab) == "$480.00" and tab.count(css(".rise")) == 0
}

test "once it's too late for one rise, the next is offered" {
  tab = return_after(with_second_rise_and_plan(), 185)
  expect saving_of(tab, "Cancel at the Jan 15, 2028 rise") == "Saves $480.00"
}

test "behind a pause, only Cancel is offered at the rise" {
  tab = with_second_rise_and_plan()
  choose(tab, "Pause")
  tick(tab, "Net")
  expect tab.texts(css(".at-rise .option")) == ["Cancel at the Sep 15, 2027 rise Saves $340.00"]
  choose(tab, "Cancel at the Sep 15, 2027 rise")
  expect years_cost(tab) == "$90.00"
}
