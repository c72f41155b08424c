import test_tabs { BrowserTab, css, open_tab, role }
import ./visits {
  add_discount, add_later_price, begin, choose, decide, open_example, open_gym, open_gym_on_trial,
  open_net, open_tv_and_fiber, return_after, review, saving_of, show, years_cost,
}

with test_tabs

test "the review in README.md comes out as it's shown there" {
  tab = open_tab("/")
  begin(tab, "Phone", "30", "2027-03-20")
  tab.type("Notice needed", "30")
  tab.type("Exit fee", "60")
  tab.click("Save")
  begin(tab, "TV", "15", "2027-03-10")
  add_discount(tab, "5", "Phone")
  tab.click("Save")
  expect years_cost(tab) == "$480.00"
  expect tab.texts(css(".about strong, .about .sr-only"))
    == ["TV", "Give notice by Mar 9, 2027", "Phone", "Give notice by Mar 21, 2027"]

  choose(tab, "Keep")
  tab.click("Next")
  expect tab.has_text(css(".deadline"), "Mar 21, 2027 to avoid the charge on Apr 20, 2027.")
  expect saving_of(tab, "Cancel") == "Saves $220.00"
  choose(tab, "Cancel")
  expect tab.texts(css(".outcome dd")) == ["$330.00", "-$60.00", "-$50.00", "$220.00"]
  expect years_cost(tab) == "$260.00"

  tab.click("See what to do")
  listed: List<Text> = [
    "Cancel Phone by Mar 21, 2027",
    "Service runs through Apr 19 and stops on Apr 20, 2027. The exit fee is $60.00.",
  ]
  expect tab.texts(css(".errand h3, .errand p")) == listed
  tab.click("Done: Phone")
  later = return_after(tab, 30)
  show(later, "To do")
  expect later.texts(css(".errand h3, .errand p")) == listed
}

test "a review can be done from the keyboard" {
  tab = open_example()
  for key in ["c", "n", "k", "n", "p", "n", "d"] { tab.press(key) }
  expect tab.is_focused("Cheaper plan's price") and tab.value("Cheaper plan's price") == ""
  tab.type("Cheaper plan's price", "20")
  tab.press("enter")
  expect tab.texts(css(".queue .badge")) == ["To cancel", "Keeping", "To pause", "To downgrade"]
  tab.press("ctrl+z")
  expect tab.is_visible("3 of 7 reviewed")
}

test "a key decides nothing that can't be seen" {
  tab = open_example()
  tab.click("Edit")
  tab.press_in("Save", "c")
  tab.click("Close")
  show(tab, "To do")
  tab.press("c")
  expect tab.is_visible("0 of 7 reviewed")
}

test "choosing the same thing twice is one step to undo" {
  tab = open_example()
  choose(tab, "Cancel")
  choose(tab, "Cancel")
  tab.click("Undo")
  expect tab.texts(css(".saving")) == ["$0.00"]
  tab.click("Redo")
  expect tab.texts(css(".saving")) == ["$1,027.00"]
}

test "removing isn't saving, and Undo brings back the discounts too" {
  tab = open_example()
  review(tab, "Kestrel Mobile")
  tab.click("Remove")
  tab.click("Remove it")
  expect tab.texts(css(".totals")) == ["You'll pay $2,274.64 through Feb 29, 2028."]
  tab.click("Undo")
  expect tab.texts(css(".totals")) == ["You'll pay $2,718.64 through Feb 29, 2028."]
}

test "two tabs share one review, and neither can undo the other's work" {
  first = open_example()
  second = open_tab("/")
  decide(first, "Supper Box", "Cancel")
  decide(second, "Attic Cloud", "Downgrade")
  expect first.texts(css(".saving")) == ["$1,111.00"]
  expect first.is_disabled("Undo")
  second.click("Undo")
  expect first.texts(css(".saving")) == ["$1,027.00"]
}

test "every screen fits a phone, even with a long name and a large price" {
  set_time_limit(120s)
  tab = open_example()
  tab.resize(360, 740)
  tab.click("Edit")
  tab.type("Name", "W".repeat(60))
  tab.type("Price before discounts", "1000000")
  expect not tab.overflows_horizontally(css("dialog"))
  tab.click("Save")
  tab.press("c")
  for screen in ["Review", "To do", "Charges"] {
    show(tab, screen)
    expect not tab.overflows_horizontally(css("html"))
  }
}

test "a phone's first screen has the saving, the deadline and all four choices, uncovered" {
  set_time_limit(120s)
  tab = open_example()
  tab.resize(390, 800)
  expect tab.texts(css(".saving, .deadline strong, .choices .option")) == [
    "$0.00",
    "Tuesday, Mar 2, 2027",
    "Keep $1,027.00 for the year",
    "Pause Saves $118.50",
    "Downgrade Enter a price",
    "Cancel Saves $1,027.00",
  ]
  expect_choices_in_sight(tab)
}

test "on a phone, each card's choices stay in sight through a whole review" {
  set_time_limit(120s)
  tab = open_example()
  tab.resize(390, 800)
  for _ in 0..7 {
    expect_choices_in_sight(tab)
    tab.press("c")
    expect_choices_in_sight(tab)
    tab.press("n")
  }
}

// Its card has two rises, four lines of terms and a fee that's worth waiting out.
fn open_crowded_card() -> BrowserTab {
  tab = open_example()
  review(tab, "Ironworks Gym")
  tab.click("Edit")
  add_later_price(tab, "55", "2027-08-20")
  add_discount(tab, "8", "Lantern TV")
  tab.type("Ends on, if ever", "2027-07-15")
  tab.click("Save")
  expect tab.count(css(".waiting")) == 1
  tab
}

test "on a phone, all four choices are in sight on a card with a rise" {
  set_time_limit(120s)
  tab = match each(0..4) {
    0 => open_net()
    1 => open_gym()
    2 => open_tv_and_fiber()
    else => open_crowded_card()
  }

  tab.resize(390, 800)
  expect tab.count(css(".rise-mark")) == 1 and tab.count(css(".choices .option")) == 4
  expect_choices_in_sight(tab)
  tab.press("p")
  expect_choices_in_sight(tab)
  expect not tab.overflows_horizontally(css("html"))
}

test "the chart folds away only on a phone, where a button brings it back" {
  tab = open_example()
  expect tab.is_visible(css(".chart")) and not tab.is_visible("Chart")
  tab.resize(390, 800)
  expect not tab.is_visible(css(".chart"))
  tab.click("Chart")
  expect tab.is_visible(css(".chart"))
}

test "on a phone, all four choices are in sight on a card with two notices" {
  set_time_limit(120s)
  tab = open_gym_on_trial()
  tab.resize(390, 800)
  expect tab.count(css(".choices .option")) == 4
  expect_choices_in_sight(tab)
  tab.press("c")
  expect_choices_in_sight(tab)
  expect not tab.overflows_horizontally(css("html"))
}

fn expect_choices_in_sight(tab: BrowserTab) {
  footer = tab.bounding_box(css(".subscription footer"))
  for box in tab.bounding_boxes(css(".saving, .deadline, .choices .option")) {
    expect box.y >= 0.0 and box.y + box.height <= 800.0
    expect not box.overlaps(footer)
  }
}

test "nothing that a person does at random makes the page panic" {
  set_time_limit(240s)
  tab = open_example()
  tab.run_random_steps(400)
}
