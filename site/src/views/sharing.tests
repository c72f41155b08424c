import test_tabs { BrowserTab, open_tab }
import ../visits { choose, decide, open_example, show }

test "the calendar and the copy have what's still to do" with test_tabs {
  tab = open_example()
  decide(tab, "Supper Box", "Cancel")
  decide(tab, "Ironworks Gym", "Cancel")
  show(tab, "To do")
  tab.click("Done: Supper Box")

  tab.click("Copy")
  expect tab.copied()
    == "Cancel Ironworks Gym by Mar 17, 2027. "
      + "Service runs through Mar 30 and stops on Mar 31, 2027. "
      + "The exit fee is $180.00. Sign the form at the front desk."

  tab.click("Add to calendar")
  lines = tab.downloads()[0].text().split_text("\r\n").list()
  expect lines.filter(line => line.starts_with("DTSTART") or line.starts_with("SUMMARY"))
    == ["DTSTART;VALUE=DATE:20270317", `SUMMARY:Cancel Ironworks Gym by Mar 17\, 2027`]

  tab.click("Done: Ironworks Gym")
  expect tab.is_disabled("Add to calendar")
}

fn event_ids(tab: BrowserTab) -> List<Text> {
  show(tab, "To do")
  tab.click("Add to calendar")
  show(tab, "Review")
  file = tab.downloads().last() else panic("nothing was downloaded")
  unfolded = file.text().replace("\r\n ", "")
  unfolded.lines().filter(line => line.starts_with("UID:")).map(line => "{line}")
}

test "a corrected billing date moves its calendar event, and doesn't add another" with test_tabs {
  tab = open_example()
  decide(tab, "Lantern TV", "Cancel")
  before = event_ids(tab)
  tab.click("Edit")
  tab.type("Next charge, or a past one", "2027-03-05")
  tab.click("Save")
  expect before.size == 1 and event_ids(tab) == before
}

fn canceling(name: Str) -> BrowserTab {
  tab = open_tab("/", browser: name)
  tab.click("Add a subscription")
  tab.type("Name", name)
  tab.type("Price before discounts", "10")
  tab.type("Next charge, or a past one", "2027-02-10")
  tab.click("Save")
  choose(tab, "Cancel")
  tab
}

test "however its deadline moves, an event replaces itself and nobody else's" with test_tabs {
  tab = canceling("Gym")
  before = event_ids(tab)
  expect before != event_ids(canceling("TV"))
  for (field, text) in [
    ("Notice needed", "14"),
    ("Billed", "every year"),
    ("Next charge, or a past one", "2027-05-01"),
  ] {
    tab.click("Edit")
    tab.type(field, text)
    tab.click("Save")
    expect event_ids(tab) == before
  }
}
