// Edits that would move the dates of a change that's ticked off.
import test_tabs { BrowserTab, css, open_tab }
import ../visits { choose, tick, try_edit, with_phone_ticked }

with test_tabs

test "an edit that moves a ticked cancellation is saved only once it's agreed to" {
  tab = with_phone_ticked("Cancel")
  try_edit(tab, "Notice needed", "14")
  expect tab.texts(css(".saving")) == ["$495.00"]
  expect tab.has_text(
    css("dialog"),
    "The provider was told to stop it on Apr 20, 2027. This edit would stop it on Mar 20, 2027.",
  )
  tab.click("Keep editing")
  expect tab.texts(css(".saving")) == ["$495.00"] and tab.value("Notice needed") == "14"
  tab.click("Save")
  tab.click("Move the dates")
  expect tab.texts(css(".saving")) == ["$540.00"] and tab.count(css("dialog")) == 0
}

test "there's a question just when an edit would move a ticked change's dates" {
  set_time_limit(240s)
  option = each("Pause", "Downgrade", "Cancel")
  (field, text, moves) = each(
    ("Notice needed", "25", false),
    ("Notice needed", "60", true),
    ("Billed", "every 3 months", true),
    ("Next charge, or a past one", "2027-03-21", true),
    ("Next charge, or a past one", "2027-04-20", false),
  )

  tab = with_phone_ticked(option)
  before = tab.texts(css(".outcome p"))
  try_edit(tab, field, text)
  expect tab.texts(css(".outcome p")) == before
  expect tab.is_visible("Move the dates") == moves
  if moves { tab.click("Move the dates") }
  expect (tab.texts(css(".outcome p")) != before) == moves
}

test "the question has both a pause and the cancellation behind it" {
  tab = with_phone_ticked("Pause")
  choose(tab, "Cancel")
  tick(tab, "cancel Phone")
  try_edit(tab, "Notice needed", "14")
  expect tab.has_text(
    css("dialog"),
    "The provider was told to pause it from Apr 20, 2027 until Jul 20, 2027. "
      + "This edit would pause it from Mar 20, 2027 until Jun 20, 2027. "
      + "The provider was told to stop it on Jul 20, 2027. "
      + "This edit would stop it on Jun 20, 2027.",
  )
}

test "a billing date that replaces a pause is asked about if it isn't the pause's end" {
  tab = with_phone_ticked("Pause")
  try_edit(tab, "Next charge, or a past one", "2027-08-20")
  expect tab.has_text(
    css("dialog"),
    "until Jul 20, 2027. This edit would pause it from Apr 20, 2027 until Aug 20, 2027.",
  )
  tab.click("Move the dates")
  expect tab.is_visible("Service is off from Apr 20, 2027 until Aug 20, 2027.")
}
