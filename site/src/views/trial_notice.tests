// A free trial that has its own notice.
import test_tabs { BrowserTab, css, open_tab }
import ../visits {
  add_later_price, backup_of, begin, calendar_lines, choose, defer, open_gym_on_trial, restore_from,
  return_after, review, saving_of, show, tick, trial_box, try_edit, years_cost,
}

with test_tabs

const field = "Notice during the trial"

fn queue(tab: BrowserTab) -> List<Text> { tab.texts(css(".about strong, .about .sr-only")) }
fn deadline(tab: BrowserTab) -> Text { tab.texts(css(".deadline"))[0] }
fn outcome(tab: BrowserTab) -> List<Text> { tab.texts(css(".outcome p")) }

test "the trial can be left for free by its own deadline, after a reload and from a backup too" {
  var tab = open_gym_on_trial()
  match each(0..3) {
    0 => {}
    1 => tab.reload()
    else => {
      backup = backup_of(tab)
      tab = open_tab("/", browser: "phone")
      restore_from(tab, backup.bytes)
    }
  }

  expect queue(tab) == ["Gym", "Give notice by Mar 7, 2027"]
  expect deadline(tab) == "Give notice by Sunday, Mar 7, 2027 to avoid the charge on Mar 8, 2027."
  expect tab.texts(css(".terms li")) == [
    "Free trial ends Mar 8, 2027",
    "1 day's notice during the trial, then 30 days' notice",
    "$100.00 to leave",
  ]
  expect saving_of(tab, "Cancel") == "Saves $480.00"
  choose(tab, "Cancel")
  expect outcome(tab) == ["Service runs through Mar 7 and stops on Mar 8, 2027."]
  expect years_cost(tab) == "$0.00"
}

test "with the field empty, the usual notice applies" {
  tab = open_gym_on_trial()
  try_edit(tab, field, "")
  expect deadline(tab) == "Give notice by Tuesday, Mar 9, 2027 to avoid the charge on Apr 8, 2027."
  expect saving_of(tab, "Cancel") == "Saves $340.00"
  expect tab.texts(css(".terms li"))[1] == "30 days' notice"
}

test "the trial's deadline can be missed, or met without being ticked off" {
  first = open_gym_on_trial()
  choose(first, "Cancel")
  tab = return_after(first, 7)
  expect tab.texts(css(".missed p")) == [
    "The deadline for Gym was Mar 7, 2027. Your saving now assumes you give notice by Mar 9, 2027.",
  ]
  expect outcome(tab)
    == ["Service runs through Apr 7 and stops on Apr 8, 2027. The exit fee is $100.00."]
  expect years_cost(tab) == "$140.00"
  expect tab.texts(css(".terms li")) == ["30 days' notice", "$100.00 to leave"]

  tab.click("I told them in time")
  expect outcome(tab) == ["Service runs through Mar 7 and stops on Mar 8, 2027."]
  expect years_cost(tab) == "$0.00"

  // The field is hidden now, and an edit keeps what was in it.
  try_edit(tab, "Name", "Old gym")
  expect tab.count(css("dialog")) == 0 and years_cost(tab) == "$0.00"
}

test "a downgrade and a pause start at the trial's end too" {
  tab = open_gym_on_trial()
  try_edit(tab, "Cheaper plan's price", "25")
  expect saving_of(tab, "Pause") == "Saves $120.00"
  expect saving_of(tab, "Downgrade") == "Saves $180.00"
  expect saving_of(tab, "Cancel") == "Saves $480.00"
  choose(tab, "Downgrade")
  expect outcome(tab) == ["The $25.00 plan starts on Mar 8, 2027."]
  choose(tab, "Pause")
  expect outcome(tab) == ["Service pauses on Mar 8, 2027, and billing resumes on Jun 8, 2027."]
}

test "editing the trial's notice after a tick is a correction" {
  tab = open_gym_on_trial()
  choose(tab, "Cancel")
  tick(tab, "Gym")
  try_edit(tab, field, "10")
  expect tab.has_text(
    css("dialog"),
    "The provider was told to stop it on Mar 8, 2027. This edit would stop it on Apr 8, 2027.",
  )
  expect years_cost(tab) == "$0.00"
  tab.click("Move the dates")
  expect years_cost(tab) == "$140.00"
}

test "a trial's notice can be longer than the usual one" {
  first = open_gym_on_trial()
  begin(first, "TV", "10", "2027-03-20")
  first.click(trial_box)
  first.type(field, "14")
  first.click("Save")
  expect queue(first) == ["TV", "Give notice by Mar 6, 2027", "Gym", "Give notice by Mar 7, 2027"]
  expect saving_of(first, "Cancel") == "Saves $120.00"

  tab = return_after(first, 6)
  expect queue(tab) == ["Gym", "Give notice by Mar 7, 2027", "TV", "Give notice by Apr 19, 2027"]
  review(tab, "TV")
  expect deadline(tab) == "Give notice by Monday, Apr 19, 2027 to avoid the charge on Apr 20, 2027."
  expect saving_of(tab, "Cancel") == "Saves $110.00"
}

test "the field takes 0 as a day, and refuses what isn't from 0 to 365" {
  tab = open_gym_on_trial()
  try_edit(tab, field, "5")
  (text, is_a_number) = each(("366", true), ("-1", true), ("1.5", false), ("two", false))
  try_edit(tab, field, text)
  expect tab.count(css("dialog")) == 1 and queue(tab)[1] == "Give notice by Mar 3, 2027"
  if is_a_number {
    expect tab.is_visible("Enter a number from 0 to 365.") and tab.is_focused(field)
  }

  tab.type(field, "0")
  tab.click("Save")
  expect queue(tab)[1] == "Give notice by Mar 7, 2027"
}

test "the field shows only while the trial's box is ticked" {
  tab = open_gym_on_trial()
  tab.click("Edit")
  expect tab.value(field) == "1"
  tab.type(field, each("366", "two"))
  tab.click(trial_box)
  expect not tab.is_visible(field)
  tab.click("Save")
  expect queue(tab)[1] == "Give notice by Mar 9, 2027"
}

test "To do, Copy and the calendar have the notice of the renewal that the change starts at" {
  (start, due, digits) =
    each(("Mar 8, 2027 (soonest)", "Mar 7", "20270307"), ("Apr 8, 2027", "Mar 9", "20270309"))
  tab = open_gym_on_trial()
  defer(tab, "Cancel", start)
  expect deadline(tab).contains("{due}, 2027 to avoid")
  show(tab, "To do")
  expect tab.texts(css(".errand h3")) == ["Cancel Gym by {due}, 2027"]
  tab.click("Copy")
  expect tab.copied()?.starts_with("Cancel Gym by {due}, 2027. ") == true
  expect calendar_lines(tab, "DTSTART") == ["DTSTART;VALUE=DATE:{digits}"]
}

test "a ticked downgrade's card gives no deadline that has passed, while the trial's is to come" {
  first = open_gym_on_trial()
  try_edit(first, "Notice needed", "35")
  try_edit(first, "Cheaper plan's price", "25")
  defer(first, "Downgrade", "Apr 8, 2027")
  tick(first, "Gym")
  tab = return_after(first, 5)
  expect deadline(tab) == "Give notice by Saturday, Apr 3, 2027 to avoid the charge on May 8, 2027."
  expect queue(tab)[1] == "Give notice by Mar 7, 2027"
}

fn with_rise(from: Str, notice: Str) -> BrowserTab {
  tab = open_gym_on_trial()
  tab.click("Edit")
  tab.type("Notice needed", notice)
  add_later_price(tab, "45", from)
  tab.click("Save")
  tab
}

test "a rise has the notice of its own renewal, or the trial's once only that can avoid it" {
  (from, notice, days, advice, can_be_deferred) = each(
    ("2027-03-08", "30", 0, "Give notice by Mar 7, 2027 to avoid it.", true),
    ("2027-04-08", "35", 3, "Give notice by Mar 4, 2027 to avoid it.", true),
    (
      "2027-04-08",
      "35",
      4,
      "Give notice by Mar 7, 2027 to avoid it, by leaving at the trial's end.",
      false,
    ),
    ("2027-04-08", "35", 7, "It's too late to give notice for it.", false),
  )

  tab = return_after(with_rise(from, notice), days)
  expect tab.texts(css(".rise"))[0].ends_with("the price goes up to $45.00. {advice}")
  expect tab.is_visible("Cancel at the rise") == can_be_deferred
}

test "once a pause is ticked off at the trial's end, the trial is no way out of a rise" {
  tab = with_rise("2027-04-08", "60")
  choose(tab, "Pause")
  tab.type("Pause for", "1 renewal")
  tick(tab, "Gym")
  expect tab.texts(css(".rise"))
    == ["Rise on Apr 8, 2027: the price goes up to $45.00. It's too late to give notice for it."]
}

test "a backup is refused if its trial's notice is out of range" {
  tab = open_gym_on_trial()
  backup = backup_of(tab).replace(`"trial_notice":1`, `"trial_notice":` + each("0", "366"))
  phone = open_tab("/", browser: "phone")
  restore_from(phone, backup.bytes)
  expect phone.has_text(css(".toast"), "isn't a backup")
}

test "once a later downgrade is ticked off, only the queue has the trial's deadline" {
  tab = open_gym_on_trial()
  try_edit(tab, "Cheaper plan's price", "25")
  defer(tab, "Downgrade", "Sep 8, 2027")
  tick(tab, "Gym")
  expect deadline(tab) == "Give notice by Monday, Aug 9, 2027 to avoid the charge on Sep 8, 2027."
  expect queue(tab) == ["Gym", "Give notice by Mar 7, 2027"]
  expect years_cost(tab) == "$390.00"  // 6 × 40 + 6 × 25
}
