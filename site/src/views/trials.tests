// Editing a subscription whose free trial has ended.
import test_tabs { BrowserTab, css, open_tab }
import ../visits { begin, choose, return_after, saving_of, tick, trial_box, try_edit }

with test_tabs

fn with_trial_until_march_8() -> BrowserTab {
  tab = open_tab("/")
  begin(tab, "Gym", "40", "2027-03-08")
  tab.click(trial_box)
  tab.type("Exit fee", "100")
  tab.click("Save")
  tab
}

test "a new date after a trial is an ordinary charge, unless the box is ticked again" {
  tab = return_after(with_trial_until_march_8(), 92)
  try_edit(tab, css("#field-first"), "2027-06-08")
  expect saving_of(tab, "Cancel") == "Saves $380.00"
  expect not tab.is_visible("Free trial ends Jun 8, 2027")

  tab.click("Edit")
  tab.click(trial_box)
  tab.click("Save")
  expect saving_of(tab, "Cancel") == "Saves $480.00"
  expect tab.is_visible("Free trial ends Jun 8, 2027")
}

test "a cancellation at a trial's end stays free when the date isn't touched" {
  first = with_trial_until_march_8()
  choose(first, "Cancel")
  tick(first, "Gym")
  tab = return_after(first, 7)
  try_edit(tab, "Name", "Old gym")
  expect tab.count(css("dialog")) == 0
  expect tab.texts(css(".outcome p")) == ["Service runs through Mar 7 and stops on Mar 8, 2027."]
  expect tab.has_text(css(".totals"), "You'll pay $0.00 ")
}

test "whatever is edited, the box, the trial and the free exit last just until the trial ends" {
  set_time_limit(120s)
  (days, is_in_trial) = each((6, true), (7, false), (92, false))
  (field, text) = each((css("#field-price"), "41"), (css("#field-first"), "2027-06-08"))
  tab = return_after(with_trial_until_march_8(), days)
  tab.click("Edit")
  expect tab.is_checked(trial_box) == is_in_trial
  tab.type(field, text)
  tab.click("Save")
  choose(tab, "Cancel")
  expect tab.has_text(css(".terms"), "Free trial") == is_in_trial
  expect tab.has_text(css(".outcome"), "The exit fee is $100.00.") == not is_in_trial
}
