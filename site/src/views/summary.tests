import test_tabs { BrowserTab, css, wait }
import ../visits { decide, open_example }

with test_tabs

fn month(tab: BrowserTab, number: Int) -> Text { tab.name_of(css(".month:nth-child({number})")) }

// Supper Box is 26 × 39.50, the TV 12 × 9.99, the music 12 × 8.99, the gym 12 × 49, the phone
// 12 × 45, the cloud 119.88 and the paper 4 × 54.
test "with no changes, the year's charges are all paid" {
  tab = open_example()
  expect tab.texts(css(".figures p"))
    == ["$0.00", "You'll pay $2,718.64 through Feb 29, 2028.", "0 of 7 reviewed"]
}

test "a discount isn't lost twice when both ends of a bundle are canceled" {
  tab = open_example()
  decide(tab, "Kestrel Mobile", "Cancel")
  decide(tab, "Lantern TV", "Cancel")

  // That's 11 × 45 - 70 for the phone, 12 × 9.99 for the TV, and 12 × 3 more for the music.
  expect tab.texts(css(".figures p")) == [
    "$508.88",
    "You'll pay $2,209.76 instead of $2,718.64 through Feb 29, 2028.",
    "2 of 7 reviewed",
  ]
}

test "a plan that costs more isn't called a saving" {
  tab = open_example()
  decide(tab, "Kestrel Mobile", "Downgrade")
  expect tab.texts(css(".figures h2, .saving")) == ["Extra cost in the coming year", "$14.00"]
}

test "the chart has each month's charges, and an exit fee rises above them" {
  tab = open_example()
  tab.set_reduced_motion(true)
  decide(tab, "Kestrel Mobile", "Cancel")
  wait(1s)
  expect tab.count(css(".month")) == 12
  expect month(tab, 1) == "March 2027: $245.98"
  expect month(tab, 2) == "April 2027: $376.36 instead of $351.36"
  expect month(tab, 3) == "May 2027: $154.98 instead of $191.98"

  after = tab.bounding_boxes(css(".bars .after")).map(box => box.height)
  before = tab.bounding_boxes(css(".bars .before")).map(box => box.height)
  expect (after[2] / after[1] - 154.98 / 376.36).abs() < 0.02
  expect (before[2] / after[1] - 191.98 / 376.36).abs() < 0.02
}
