// One subscription's editor, open in two tabs at once.
import test_tabs { BrowserTab, css, open_tab }
import ../visits { add_discount, add_later_price, begin, begin_tv, review, saving_of, years_cost }

with test_tabs

// Saves the form that's open, and then opens that subscription's editor there and in another tab.
fn edit_twice(first: BrowserTab, name: Str) -> (BrowserTab, BrowserTab) {
  first.click("Save")
  second = open_tab("/")
  for tab in [first, second] {
    review(tab, name)
    tab.click("Edit")
  }

  (first, second)
}

fn save_in_turn(first: BrowserTab, second: BrowserTab) {
  first.click("Save")
  second.click("Save")
}

test "a later price from each tab is kept" {
  (first, second) = edit_twice(begin_tv(open_tab("/")), "TV")
  add_later_price(first, "50", "2027-06-01")
  add_later_price(second, "60", "2027-12-01")
  save_in_turn(first, second)
  expect years_cost(first) == "$600.00"
  expect first.texts(css(".rise strong")) == ["Rise on Jun 10, 2027:", "Rise on Dec 10, 2027:"]
}

test "a fee and its box count separately" {
  tab = begin_tv(open_tab("/"))
  tab.type("Exit fee", "10")
  tab.type("Free to leave from", "2027-09-01")
  (first, second) = edit_twice(tab, "TV")
  first.type("Exit fee", "30")
  second.click("The fee is for each renewal left before that day")
  if each(true, false) { save_in_turn(first, second) } else { save_in_turn(second, first) }
  expect saving_of(first, "Cancel") == "Saves $300.00"
}

test "a plan and its box count separately" {
  (first, second) = edit_twice(begin_tv(open_tab("/")), "TV")
  first.type("Cheaper plan's price", "30")
  second.click("It still counts in bundles")
  if each(true, false) { save_in_turn(first, second) } else { save_in_turn(second, first) }
  expect saving_of(first, "Downgrade") == "Saves $120.00"
  first.click("Edit")
  expect not first.is_checked("It still counts in bundles")
}

// Fiber is $50 from March 15, with $8 off with TV and $5 off with Phone.
fn edit_fiber_twice() -> (BrowserTab, BrowserTab) {
  tab = begin_tv(open_tab("/"))
  tab.click("Save")
  begin(tab, "Phone", "20", "2027-03-20")
  tab.click("Save")
  begin(tab, "Fiber", "50", "2027-03-15")
  add_discount(tab, "8", "TV")
  add_discount(tab, "5", "Phone")
  edit_twice(tab, "Fiber")
}

fn change_discount(tab: BrowserTab, row: Int, amount: Str) {
  tab.type(css(".discount:nth-child({row} of .discount) input[inputmode]"), amount)
}

test "each discount counts separately, and the later save wins on the same one" {
  (row, amount, cost) = each((2, "6", "$384.00"), (1, "9", "$432.00"))
  (first, second) = edit_fiber_twice()
  change_discount(first, 1, "12")
  change_discount(second, row, amount)
  save_in_turn(first, second)
  expect saving_of(first, "Keep") == "{cost} for the year"
}

test "a discount that's added in each tab is kept, but the same one counts once" {
  (amount, cost) = each(("3", "$384.00"), ("2", "$420.00"))
  (first, second) = edit_fiber_twice()
  add_discount(first, "2", "TV")
  add_discount(second, amount, "TV")
  save_in_turn(first, second)
  expect saving_of(first, "Keep") == "{cost} for the year"
}

test "removing a discount leaves another tab's edit to the next, and the later save wins on it" {
  (row, is_removed_first, cost) =
    each((2, true, "$528.00"), (2, false, "$528.00"), (1, true, "$468.00"), (1, false, "$540.00"))

  (first, second) = edit_fiber_twice()
  first.click("Remove discount 1")
  change_discount(second, row, "6")
  if is_removed_first { save_in_turn(first, second) } else { save_in_turn(second, first) }
  expect saving_of(first, "Keep") == "{cost} for the year"
}

// TV is $50 from June 1.
fn edit_rising_tv_twice() -> (BrowserTab, BrowserTab) {
  tab = begin_tv(open_tab("/"))
  add_later_price(tab, "50", "2027-06-01")
  edit_twice(tab, "TV")
}

test "the later save wins on a later price, whether the first changed its amount or its day" {
  (field, text) = each(("Later price", "55"), ("Applies from", "2027-09-01"))
  (first, second) = edit_rising_tv_twice()
  first.type(field, text)
  second.type("Later price", "60")
  save_in_turn(first, second)
  expect years_cost(first) == "$660.00"  // 3 × 40 + 9 × 60
}

test "a later price that can't be recognized is refused, with both shown to choose from" {
  (first, second) = edit_rising_tv_twice()
  first.type("Later price", "55")
  first.type("Applies from", "2027-09-01")
  second.type("Later price", "60")
  save_in_turn(first, second)
  expect second.has_text(css(".field-error"), "Another tab has changed these too")
  expect second.count(css(".later-price")) == 2 and years_cost(first) == "$570.00"
  second.click("Remove later price 1")
  second.click("Save")
  expect years_cost(first) == "$660.00"
}

test "two new prices for one day are refused" {
  (first, second) = edit_twice(begin_tv(open_tab("/")), "TV")
  add_later_price(first, "50", "2027-06-01")
  add_later_price(second, "60", "2027-06-01")
  save_in_turn(first, second)
  expect second.texts(css(".field-error")) == ["Two prices can't apply from the same day."]
  expect second.count(css(".later-price")) == 2 and years_cost(first) == "$570.00"
}

test "a retyped price doesn't silently replace another tab's later price that already applies" {
  (first, second) = edit_twice(begin_tv(open_tab("/")), "TV")
  add_later_price(first, "50", "2027-03-01")
  second.type("Price before discounts", "42")
  save_in_turn(first, second)
  expect second.has_text(css(".field-error"), "Another tab has saved a price of 50.00")
  expect years_cost(first) == "$600.00"
  second.click("Save")
  expect years_cost(first) == "$504.00"
}

test "a plan that one tab clears and the other retypes keeps its box" {
  tab = begin_tv(open_tab("/"))
  tab.click("It still counts in bundles")
  (first, second) = edit_twice(tab, "TV")
  first.type("Cheaper plan's price", "")
  second.type("Cheaper plan's price", "30")
  save_in_turn(first, second)
  first.click("Edit")
  expect first.value("Cheaper plan's price") == "30.00"
  expect not first.is_checked("It still counts in bundles")
}

test "an earlier price doesn't silently replace the one that another tab has just corrected" {
  tab = begin_tv(open_tab("/"))
  add_later_price(tab, "50", "2027-02-20")
  (first, second) = edit_twice(tab, "TV")
  add_later_price(first, "55", "2027-02-20")
  add_later_price(second, "45", "2027-02-10")
  save_in_turn(first, second)
  expect second.has_text(css(".field-error"), "Another tab has saved a price of 55.00")
  expect years_cost(first) == "$660.00"
}

test "two discounts with one service are told apart, though the other tab has changed both" {
  (row, cost) = each((1, "$420.00"), (3, "$324.00"))
  (tab, other) = edit_fiber_twice()
  other.close()
  add_discount(tab, "3", "TV")
  (first, second) = edit_twice(tab, "Fiber")
  change_discount(first, 1, "12")
  change_discount(first, 3, "4")
  change_discount(second, row, "6")
  save_in_turn(first, second)
  expect saving_of(first, "Keep") == "{cost} for the year"
}
