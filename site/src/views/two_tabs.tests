// One subscription's editor, open in two tabs at once.
import test_tabs { BrowserTab, css, open_tab }
import ../visits { add_discount, add_later_price, begin, begin_tv, review, years_cost }

with test_tabs

// Saves the form that's open, and then opens that subscription's editor there and in another tab.
fn edit_twice(first: BrowserTab, name: Str) -> (BrowserTab, BrowserTab) {
  first.click("Save")
  second = open_tab("/")
  for tab in [first, second] {
    review(tab, name)
    tab.click("Edit")
  }

  (first, second)
}

fn save_in_turn(first: BrowserTab, second: BrowserTab) {
  first.click("Save")
  second.click("Save")
}

fn choices(tab: BrowserTab) -> List<Text> { tab.texts(css(".choices small:first-of-type")) }

test "a later price from each tab is kept" {
  (first, second) = edit_twice(begin_tv(open_tab("/")), "TV")
  add_later_price(first, "50", "2027-06-01")
  add_later_price(second, "60", "2027-12-01")
  save_in_turn(first, second)
  expect years_cost(first) == "$600.00"
  expect first.texts(css(".rise strong")) == ["Rise on Jun 10, 2027:", "Rise on Dec 10, 2027:"]
}

test "a fee and its box count separately" {
  tab = begin_tv(open_tab("/"))
  tab.type("Exit fee", "10")
  tab.type("Free to leave from", "2027-09-01")
  (first, second) = edit_twice(tab, "TV")
  first.type("Exit fee", "30")
  second.click("The fee is for each renewal left before that day")
  if each(true, false) { save_in_turn(first, second) } else { save_in_turn(second, first) }
  expect choices(first)[3] == "Saves $300.00"
}

test "a plan and its box count separately" {
  (first, second) = edit_twice(begin_tv(open_tab("/")), "TV")
  first.type("Cheaper plan's price", "30")
  second.click("It still counts in bundles")
  if each(true, false) { save_in_turn(first, second) } else { save_in_turn(second, first) }
  expect choices(first)[2] == "Saves $120.00"
  first.click("Edit")
  expect not first.is_checked("It still counts in bundles")
}

// Fiber is $50 from March 15, with $8 off with TV and $5 off with Phone.
fn edit_fiber_twice() -> (BrowserTab, BrowserTab) {
  tab = begin_tv(open_tab("/"))
  tab.click("Save")
  begin(tab, "Phone", "20", "2027-03-20")
  tab.click("Save")
  begin(tab, "Fiber", "50", "2027-03-15")
  add_discount(tab, "8", "TV")
  add_discount(tab, "5", "Phone")
  edit_twice(tab, "Fiber")
}

fn change_discount(tab: BrowserTab, row: Int, amount: Str) {
  tab.type(css(".discount:nth-child({row} of .discount) input[inputmode]"), amount)
}

test "each discount counts separately, and the later save wins on the same one" {
  (row, amount, cost) = each((2, "6", "$384.00"), (1, "9", "$432.00"))
  (first, second) = edit_fiber_twice()
  change_discount(first, 1, "12")
  change_discount(second, row, amount)
  save_in_turn(first, second)
  expect choices(first)[0] == "{cost} for the year"
}
