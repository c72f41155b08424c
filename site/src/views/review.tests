import test_tabs { css, open_blank_tab, wait }
import ../visits { choose, open_example }

with test_tabs

test "the queue is in order of the last day to give notice, and outlasts a reload" {
  tab = open_example()
  tab.reload()
  expect tab.texts(css(".queue strong")) == [
    "Supper Box", "Lantern TV", "Cadence Music", "Ironworks Gym", "Kestrel Mobile", "Attic Cloud",
    "Morning Post",
  ]
  expect tab.texts(css(".queue .date-tile b")) == ["2", "9", "13", "17", "21", "10", "27"]
  expect tab.texts(css(".standing small")) == [
    "tomorrow", "in 8 days", "in 12 days", "in 16 days", "in 20 days", "in 40 days", "in 87 days",
  ]
}

test "the queue moves on at the household's own midnight" {
  tab = open_blank_tab()
  tab.set_time_zone("Pacific/Honolulu")
  tab.visit("/")
  tab.click("Try an example household")
  expect tab.is_visible("February 28, 2027")
  wait(61m)
  expect tab.is_visible("March 1, 2027")
  expect tab.texts(css(".standing small"))[0] == "today"
}

test "a deadline within a week is flagged, unless the subscription is being kept" {
  tab = open_example()
  expect tab.texts(css(".queue .urgent b")) == ["2"]
  choose(tab, "Keep")
  expect tab.count(css(".queue .urgent")) == 0
}
