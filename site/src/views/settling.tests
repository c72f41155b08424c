// Edits to a subscription whose downgrade has begun.
import test_tabs { BrowserTab, css, open_tab }
import ../visits {
  add_discount, add_later_price, begin, begin_tv, choose, edit_once_downgraded, return_after,
  saving_of, start_new_review, tick, with_next_charge_entered, years_cost,
}

with test_tabs

test "a later price that's typed with the next charge is the new plan's" {
  tab = with_next_charge_entered(begin_tv(open_tab("/")))
  add_later_price(tab, "30", "2027-09-01")
  tab.click("Save")
  expect years_cost(tab) == "$335.00"
  expect tab.texts(css(".rise strong")) == ["Rise on Sep 10, 2027:"]
}

test "a retyped price is what's now paid, and a plan that's retyped with it is a new one" {
  (price, plan, cost, downgrade) = each(
    ("27", "15", "$324.00", "Saves $144.00"),
    ("27", "25", "$324.00", "Enter a price"),
    ("40", "26", "$312.00", "Enter a price"),
  )

  tab = with_next_charge_entered(begin_tv(open_tab("/")))
  tab.type("Price before discounts", price)
  tab.type("Cheaper plan's price", plan)
  tab.click("Save")
  expect years_cost(tab) == cost and saving_of(tab, "Downgrade") == downgrade
}

test "a new plan that's below only the old plan's later price is refused" {
  first = begin_tv(open_tab("/"))
  add_later_price(first, "55", "2027-12-01")
  tab = with_next_charge_entered(first)
  tab.type("Price before discounts", "27")
  tab.type("Cheaper plan's price", "30")
  tab.click("Save")
  expect tab.texts(css(".field-error")) == ["This has to be less than 27.00."]
  expect years_cost(tab) == "$300.00" and tab.is_visible("Downgraded")
}

// Net is $50 from March 20, and TV's cheaper plan doesn't count in bundles.
fn begin_tv_beside_net() -> BrowserTab {
  tab = open_tab("/")
  begin(tab, "Net", "50", "2027-03-20")
  tab.click("Save")
  begin_tv(tab).click("It still counts in bundles")
  tab
}

test "a discount that's typed with the plan's price is kept" {
  tab = edit_once_downgraded(begin_tv_beside_net())
  tab.type("Price before discounts", "25")
  tab.type("Cheaper plan's price", "")
  tab.click("It still counts in bundles")
  add_discount(tab, "5", "Net")
  tab.click("Save")
  expect years_cost(tab) == "$840.00"
}

test "a discount that the plan lost comes back only if its box is ticked" {
  (is_ticked, cost) = each((false, "$840.00"), (true, "$804.00"))
  first = begin_tv_beside_net()
  add_discount(first, "3", "Net")
  tab = edit_once_downgraded(first)
  tab.type("Price before discounts", "25")
  tab.type("Cheaper plan's price", "")
  if is_ticked { tab.click("It still counts in bundles") }
  add_discount(tab, "5", "Net")
  tab.click("Save")
  expect years_cost(tab) == cost
}

test "a later price that's typed by itself is a rise in the plan that has begun" {
  first = begin_tv(open_tab("/"))
  if each(false, true) { add_later_price(first, "55", "2027-12-01") }
  tab = edit_once_downgraded(first)
  add_later_price(tab, "30", "2027-09-01")
  tab.click("Save")
  for _ in 0..2 {
    expect years_cost(tab) == "$335.00"
    expect tab.texts(css(".rise")) == [
      "Rise on Sep 10, 2027: the price goes up to $30.00. Give notice by Sep 9, 2027 to avoid it.",
    ]
    start_new_review(tab)
  }
}

test "changing one of the old plan's later prices makes it the new plan's" {
  first = begin_tv(open_tab("/"))
  add_later_price(first, "55", "2027-12-01")
  tab = edit_once_downgraded(first)
  tab.type("Later price", "35")
  tab.click("Save")
  expect years_cost(tab) == "$340.00"  // 8 × 25 + 4 × 35
}

test "until the downgrade begins, a later price is the old plan's" {
  (days, cost, badges) = each((8, "$300.00", 1), (9, "$330.00", 0))
  first = begin_tv(open_tab("/"))
  first.click("Save")
  choose(first, "Downgrade")
  tick(first, "TV")
  tab = return_after(first, days)
  tab.click("Edit")
  add_later_price(tab, "30", "2027-09-01")
  tab.click("Save")
  expect years_cost(tab) == cost and tab.count(css(".queue .badge")) == badges
}

test "clearing the plan goes back to the old one, with a later price that's typed" {
  tab = edit_once_downgraded(begin_tv(open_tab("/")))
  tab.type("Cheaper plan's price", "")
  add_later_price(tab, "50", "2027-09-01")
  tab.click("Save")
  expect tab.texts(css(".subscription header p")) == ["$40.00 every month"]
  expect years_cost(tab) == "$550.00"  // 5 × 40 + 7 × 50
  expect tab.texts(css(".rise strong")) == ["Rise on Sep 10, 2027:"]
}

test "a discount that's typed by itself is the old plan's, so settling drops it" {
  tab = edit_once_downgraded(begin_tv_beside_net())
  add_discount(tab, "5", "Net")
  tab.click("Save")
  expect tab.is_visible("$5.00 off with Net")
  expect tab.has_text(css(".totals"), "You'll pay $900.00 instead of $1,020.00")
  tab.click("Review it again")
  expect not tab.is_visible("$5.00 off with Net") and years_cost(tab) == "$900.00"
}
