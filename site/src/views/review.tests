import test_tabs { css, open_blank_tab, open_tab, wait }
import ../visits { begin, choose, open_example, return_after }

with test_tabs

test "the queue is in order of the last day to give notice, and outlasts a reload" {
  tab = open_example()
  tab.reload()
  expect tab.texts(css(".queue strong")) == [
    "Supper Box", "Lantern TV", "Cadence Music", "Ironworks Gym", "Kestrel Mobile", "Attic Cloud",
    "Morning Post",
  ]
  expect tab.texts(css(".queue .date-tile b")) == ["2", "9", "13", "17", "21", "10", "27"]
  expect tab.texts(css(".standing small")) == [
    "tomorrow", "in 8 days", "in 12 days", "in 16 days", "in 20 days", "in 40 days", "in 87 days",
  ]
}

test "the queue moves on at the household's own midnight" {
  tab = open_blank_tab()
  tab.set_time_zone("Pacific/Honolulu")
  tab.visit("/")
  tab.click("Try an example household")
  expect tab.is_visible("February 28, 2027")
  wait(61m)
  expect tab.is_visible("March 1, 2027")
  expect tab.texts(css(".standing small"))[0] == "today"
}

test "a deadline within a week is flagged, unless the subscription is being kept" {
  tab = open_example()
  expect tab.texts(css(".queue .urgent b")) == ["2"]
  choose(tab, "Keep")
  expect tab.count(css(".queue .urgent")) == 0
}

test "on its last day, a picked day is urgent in the queue, but a fee that's waited out isn't" {
  (is_waiting, status, flags) = each((true, "Leaving later", 0), (false, "To cancel", 1))
  first = open_tab("/")
  begin(first, "TV", "40", "2027-03-10")
  first.type("Exit fee", "300")
  first.type("Free to leave from", "2027-07-01")
  first.click("Save")
  choose(first, "Cancel")
  if is_waiting {
    choose(first, "Leave Jul 10, 2027 with no fee")
  } else {
    first.type("Takes effect", "Jul 10, 2027")
  }

  expect first.texts(css(".deadline strong")) == ["Friday, Jul 9, 2027"]
  expect first.texts(css(".queue .sr-only, .queue .badge"))
    == ["Give notice by Mar 9, 2027", "Leaving later"]

  tab = return_after(first, 130)  // July 9
  expect tab.count(css(".deadline.urgent")) == 1
  expect tab.texts(css(".queue .badge, .standing small")) == [status, "today"]
  expect tab.count(css(".queue .urgent")) == flags and tab.count(css(".badge.warning")) == flags
}
