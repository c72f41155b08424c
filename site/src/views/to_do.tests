import test_tabs { BrowserTab, css, open_tab, wait }
import time
import ../visits { choose, decide, open_example, open_name, return_after, review, show, tick }

with test_tabs

fn with_tv_to_cancel() -> BrowserTab {
  tab = open_example()
  decide(tab, "Lantern TV", "Cancel")
  show(tab, "To do")
  tab
}

test "a whole review ends in a dated list" {
  tab = open_example()
  for option in ["Cancel", "Keep", "Pause", "Keep", "Keep", "Downgrade"] {
    choose(tab, option)
    tab.click("Next")
  }

  choose(tab, "Keep")
  decide(tab, "Ironworks Gym", "Cancel")
  choose(tab, "Leave Jun 30, 2027 with no fee")
  tab.click("See what to do")
  expect tab.texts(css(".errand h3")) == [
    "Cancel Supper Box by Mar 2, 2027",
    "Pause Cadence Music by Mar 13, 2027",
    "Downgrade Attic Cloud by Apr 10, 2027",
    "Cancel Ironworks Gym by Jun 16, 2027",
  ]
  expect tab.texts(css(".errand .date-tile b")) == ["2", "13", "10", "16"]
  expect tab.texts(css(".errand p")) == [
    "Service runs through Mar 3 and stops on Mar 4, 2027.",
    "Service pauses on Mar 14, 2027, and billing resumes on Jun 14, 2027.",
    "The $35.88 plan starts on Apr 17, 2027.",
    "Service runs through Jun 29 and stops on Jun 30, 2027.",
  ]
  expect tab.has_text(css(".errand small"), "no sooner, to avoid the exit fee. Sign the form")
  expect tab.texts(css(".errand .amount"))
    == ["Saves $1,027.00", "Saves $26.97", "Saves $84.00", "Saves $441.00"]
  expect tab.texts(css(".to-do dd")) == ["$1,578.97"]
}

test "with no changes, there's nothing to do" {
  tab = open_example()
  choose(tab, "Keep")
  show(tab, "To do")
  expect tab.is_visible("Nothing to cancel")
}

test "the list adds up to the total when two changes share a bundle" {
  tab = open_example()
  decide(tab, "Lantern TV", "Cancel")
  decide(tab, "Kestrel Mobile", "Cancel")
  show(tab, "To do")
  expect tab.texts(css(".errand .amount")) == ["Saves $163.88", "Saves $425.00"]
  expect tab.texts(css(".to-do dd")) == ["-$80.00", "$508.88"]
}

test "a missed deadline takes its charge out of the saving" {
  last_day = return_after(with_tv_to_cancel(), 8)
  expect last_day.count(css(".missed")) == 0
  expect last_day.texts(css(".saving")) == ["$83.88"]  // 12 × (9.99 - 3)

  tab = return_after(last_day, 1)
  expect tab.texts(css(".missed p")) == [
    "The deadline for Lantern TV was Mar 9, 2027. Your saving now assumes you give notice by Apr 9, 2027.",
  ]
  expect tab.texts(css(".saving")) == ["$76.89"]
  tab.click("I'll use the new date")
  expect tab.count(css(".missed")) == 0
  expect tab.texts(css(".saving")) == ["$76.89"]
}

test "a missed pause is still a pause on its new date" {
  first = open_example()
  decide(first, "Lantern TV", "Pause")
  tab = return_after(first, 9)
  tab.click("I'll use the new date")
  show(tab, "To do")
  expect tab.texts(css(".errand p"))
    == ["Service pauses on Apr 10, 2027, and billing resumes on Jul 10, 2027."]
}

test "a tick just after midnight is too late, though the page hasn't noticed the date yet" {
  with_tv_to_cancel().close()
  last_seconds = time.parse("2027-03-09T23:59:55Z") else panic("that isn't a time")
  wait(last_seconds - Clock.now())
  tab = open_tab("/")
  show(tab, "To do")
  wait(10s)
  expect tab.texts(css(".errand h3")) == ["Cancel Lantern TV by Mar 9, 2027"]
  tab.click("Done: Lantern TV")
  expect tab.is_visible("Notice given by Mar 10, 2027.")
  expect tab.texts(css(".saving")) == ["$76.89"]
}

test "once notice is given for the term's end, no earlier deadline is shown" {
  tab = open_example()
  decide(tab, "Ironworks Gym", "Cancel")
  choose(tab, "Leave Jun 30, 2027 with no fee")
  expect tab.count(css(".deadline")) == 1
  tick(tab, "Ironworks Gym")
  expect open_name(tab) == "Ironworks Gym" and tab.count(css(".deadline")) == 0
}

test "notice that was given in time can be recorded late" {
  tab = return_after(with_tv_to_cancel(), 9)
  tab.click("I told them in time")
  show(tab, "To do")
  expect tab.is_checked("Done: Lantern TV")
  expect tab.texts(css(".saving")) == ["$83.88"]
}

test "ticking a cancellation off fixes its dates, and locks the decision" {
  first = with_tv_to_cancel()
  first.click("Done: Lantern TV")
  tab = return_after(first, 40)
  review(tab, "Lantern TV")
  expect tab.count(css(".missed, .choices, .deadline")) == 0
  expect tab.has_text(css(".outcome p"), "Mar 10, 2027")

  show(tab, "To do")
  tab.click("Done: Lantern TV")
  expect tab.texts(css(".errand h3")) == ["Cancel Lantern TV by May 9, 2027"]
}

test "a downgrade that has begun can be reviewed again at its new price" {
  first = open_example()
  decide(first, "Attic Cloud", "Downgrade")
  tick(first, "Attic Cloud")
  tab = return_after(first, 60)
  review(tab, "Attic Cloud")
  tab.click("Review it again")
  choose(tab, "Cancel")
  expect tab.texts(css(".saving")) == ["$35.88"]
}
