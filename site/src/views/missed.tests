// Saying that notice was given in time, once one deadline or several have passed.
import test_tabs { BrowserTab, css, open_tab }
import ../visits { begin_tv, choose, open_gym_on_trial, return_after, show, tick, years_cost }

with test_tabs

// Gym's deadlines are March 7, March 9 and April 8.
fn back_to_gym_after(days: Int) -> BrowserTab {
  first = open_gym_on_trial()
  choose(first, "Cancel")
  tab = return_after(first, days)
  tab.click("I told them in time")
  tab
}

fn answer(tab: BrowserTab, day: Str) {
  tab.type("Day you told them", day)
  tab.click("Save")
}

test "after two missed deadlines, the day that's given is the day of notice" {
  (day, stop, cost) = each(
    ("2027-03-01", "Mar 8", "$0.00"),
    ("2027-03-07", "Mar 8", "$0.00"),
    ("2027-03-09", "Apr 8", "$100.00"),
    ("2027-03-10", "May 8", "$140.00"),
  )

  tab = back_to_gym_after(9)
  expect years_cost(tab) == "$140.00"
  answer(tab, day)
  expect tab.has_text(css(".outcome p"), "stops on {stop}, 2027.") and years_cost(tab) == cost
  expect tab.count(css("dialog, .missed")) == 0 and tab.is_visible("Canceled")
}

test "a day before the decision or after today is refused, and backing out records nothing" {
  tab = back_to_gym_after(9)
  answer(tab, each("2027-02-28", "2027-03-11", ""))
  expect tab.texts(css(".field-error"))
    == ["Enter a day from Mar 1, 2027, when you decided, to today."]
  tab.type("Day you told them", "2027-03-07")
  if each(true, false) { tab.click("Close") } else { tab.press("escape") }
  expect tab.count(css("dialog")) == 0 and tab.count(css(".missed")) == 1
  expect years_cost(tab) == "$140.00" and tab.is_visible("To cancel")
}

test "after one missed deadline, it's one press" {
  tab = back_to_gym_after(8)
  expect tab.count(css("dialog, .missed")) == 0
  expect tab.has_text(css(".outcome p"), "stops on Mar 8, 2027.") and years_cost(tab) == "$0.00"
}

test "a cancellation behind a pause takes its own day, and leaves the pause's" {
  first = begin_tv(open_tab("/"))
  first.click("Save")
  choose(first, "Pause")
  tick(first, "TV")
  choose(first, "Cancel")
  tab = return_after(first, 131)  // July 10, so June 9 and July 9 have passed.
  tab.click("I told them in time")
  answer(tab, "2027-06-20")
  expect tab.is_visible("Service runs through Jul 9 and stops on Jul 10, 2027.")
  show(tab, "To do")
  expect tab.has_text(css(".errand:first-child"), "Notice given by Mar 1, 2027.")
  expect tab.has_text(css(".errand:last-child"), "Notice given by Jun 20, 2027.")
}
