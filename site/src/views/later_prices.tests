// Entering later prices, and what the page then shows.
import test_tabs { css, open_tab }
import ../visits {
  add_later_price, begin, choose, open_net, return_after, show, tick, try_edit, years_cost,
}

with test_tabs

test "the year and each saving count a later price" {
  tab = open_net()
  tab.reload()
  expect years_cost(tab) == "$510.00"
  expect tab.texts(css(".choices .option")) == [
    "Keep $510.00 for the year",
    "Pause Saves $90.00",
    "Downgrade Enter a price",
    "Cancel Saves $510.00",
  ]
}

test "the queue and the card show the next renewal's price, even before its day" {
  (days, price) = each((167, "$30.00"), (168, "$55.00"))  // These are August 15 and 16.
  tab = return_after(open_net(), days)
  expect tab.texts(css(".about small, .subscription header p"))
    == ["{price} every month", "Rises Sep 15", "{price} every month"]
}

test "a later price needs an amount, and a day of its own" {
  (price, from, message) = each(
    ("60", "2027-08-20", "Two prices can't apply from the same day."),
    ("60", "", "Give each later price an amount and a day."),
    ("", "2027-10-01", "Give each later price an amount and a day."),
    ("60", "2200-01-01", "Enter a year from 1970 to 2199."),
  )

  tab = open_net()
  tab.click("Edit")
  add_later_price(tab, price, from)
  tab.click("Save")
  expect tab.texts(css(".field-error")) == [message] and years_cost(tab) == "$510.00"
  tab.click("Remove later price 2")
  tab.click("Save")
  expect tab.count(css("dialog")) == 0 and years_cost(tab) == "$510.00"
}

test "once a price's day has come, it's edited as the usual price" {
  tab = return_after(open_net(), 203)  // September 20
  expect years_cost(tab) == "$660.00"
  tab.click("Edit")
  expect tab.value("Price before discounts") == "55.00" and tab.count(css(".later-price")) == 0
  tab.type("Price before discounts", "57")
  tab.click("Save")
  expect years_cost(tab) == "$684.00"
}

test "a plan that costs more than the offer isn't called a lost discount" {
  tab = open_net()
  try_edit(tab, "Cheaper plan's price", "40")
  choose(tab, "Downgrade")
  expect tab.texts(css(".saving")) == ["$30.00"]  // 6 × 15 - 6 × 10
  show(tab, "Charges")
  expect tab.count(css("td", text: "Plan costs more")) == 6
  expect tab.count(css("td", text: "Reduced")) == 6
}

test "a downgrade outlasts a rename, though the price has fallen below its plan's" {
  first = open_tab("/")
  begin(first, "Net", "55", "2027-03-15")
  add_later_price(first, "30", "2027-08-20")
  first.type("Cheaper plan's price", "40")
  first.click("Save")
  choose(first, "Downgrade")
  tick(first, "Net")
  tab = return_after(first, 203)
  for name in ["Web", "Fiber"] {
    try_edit(tab, "Name", name)
    expect tab.texts(css(".subscription header")) == ["{name} $40.00 every month"]
    expect years_cost(tab) == "$480.00"
  }
}
