import test_tabs { BrowserTab, open_tab }
import ../visits { begin, calendar_lines, choose, decide, open_example, show, try_edit }

test "the calendar and the copy have what's still to do" with test_tabs {
  tab = open_example()
  decide(tab, "Supper Box", "Cancel")
  decide(tab, "Ironworks Gym", "Cancel")
  show(tab, "To do")
  tab.click("Done: Supper Box")

  tab.click("Copy")
  expect tab.copied()
    == "Cancel Ironworks Gym by Mar 17, 2027. "
      + "Service runs through Mar 30 and stops on Mar 31, 2027. "
      + "The exit fee is $180.00. Sign the form at the front desk."

  expect calendar_lines(tab, "DTSTART") == ["DTSTART;VALUE=DATE:20270317"]
  expect calendar_lines(tab, "SUMMARY") == [`SUMMARY:Cancel Ironworks Gym by Mar 17\, 2027`]

  show(tab, "To do")
  tab.click("Done: Ironworks Gym")
  expect tab.is_disabled("Add to calendar")
}

test "a corrected billing date moves its calendar event, and doesn't add another" with test_tabs {
  tab = open_example()
  decide(tab, "Lantern TV", "Cancel")
  before = calendar_lines(tab, "UID:")
  try_edit(tab, "Next charge, or a past one", "2027-03-05")
  expect before.size == 1 and calendar_lines(tab, "UID:") == before
}

fn canceling(name: Str) -> BrowserTab {
  tab = open_tab("/", browser: name)
  begin(tab, name, "10", "2027-02-10")
  tab.click("Save")
  choose(tab, "Cancel")
  tab
}

test "however its deadline moves, an event replaces itself and nobody else's" with test_tabs {
  tab = canceling("Gym")
  before = calendar_lines(tab, "UID:")
  expect before != calendar_lines(canceling("TV"), "UID:")
  for (field, text) in [
    ("Notice needed", "14"),
    ("Billed", "every year"),
    ("Next charge, or a past one", "2027-05-01"),
  ] {
    try_edit(tab, field, text)
    expect calendar_lines(tab, "UID:") == before
  }
}
