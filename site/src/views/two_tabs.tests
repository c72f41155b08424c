// Saving an edit after another tab has changed the household.
import test_tabs { BrowserTab, css, open_tab }
import ../visits {
  add_discount, add_later_price, begin, begin_tv, choose, decide, edit_once_downgraded,
  open_example, open_gym_on_trial, open_name, open_net, review, saving_of, trial_box, try_edit,
  with_next_charge_entered, with_phone_ticked, years_cost,
}

with test_tabs

// Saves the form that's open, and then opens that subscription's editor there and in another tab.
fn edit_twice(first: BrowserTab, name: Str) -> (BrowserTab, BrowserTab) {
  first.click("Save")
  second = open_tab("/")
  for tab in [first, second] {
    review(tab, name)
    tab.click("Edit")
  }

  (first, second)
}

fn save_in_turn(first: BrowserTab, second: BrowserTab) {
  first.click("Save")
  second.click("Save")
}

test "a later price from each tab is kept" {
  (first, second) = edit_twice(begin_tv(open_tab("/")), "TV")
  add_later_price(first, "50", "2027-06-01")
  add_later_price(second, "60", "2027-12-01")
  save_in_turn(first, second)
  expect years_cost(first) == "$600.00"
  expect first.texts(css(".rise strong")) == ["Rise on Jun 10, 2027:", "Rise on Dec 10, 2027:"]
}

test "a fee and its box count separately" {
  tab = begin_tv(open_tab("/"))
  tab.type("Exit fee", "10")
  tab.type("Free to leave from", "2027-09-01")
  (first, second) = edit_twice(tab, "TV")
  first.type("Exit fee", "30")
  second.click("The fee is for each renewal left before that day")
  if each(true, false) { save_in_turn(first, second) } else { save_in_turn(second, first) }
  expect saving_of(first, "Cancel") == "Saves $300.00"
}

test "a plan and its box count separately" {
  (first, second) = edit_twice(begin_tv(open_tab("/")), "TV")
  first.type("Cheaper plan's price", "30")
  second.click("It still counts in bundles")
  if each(true, false) { save_in_turn(first, second) } else { save_in_turn(second, first) }
  expect saving_of(first, "Downgrade") == "Saves $120.00"
  first.click("Edit")
  expect not first.is_checked("It still counts in bundles")
}

// Fiber is $50 from March 15, with $8 off with TV and $5 off with Phone.
fn edit_fiber_twice() -> (BrowserTab, BrowserTab) {
  tab = begin_tv(open_tab("/"))
  tab.click("Save")
  begin(tab, "Phone", "20", "2027-03-20")
  tab.click("Save")
  begin(tab, "Fiber", "50", "2027-03-15")
  add_discount(tab, "8", "TV")
  add_discount(tab, "5", "Phone")
  edit_twice(tab, "Fiber")
}

fn change_discount(tab: BrowserTab, row: Int, amount: Str) {
  tab.type(css(".discount:nth-child({row} of .discount) input[inputmode]"), amount)
}

test "each discount counts separately, and the later save wins on the same one" {
  (row, amount, cost) = each((2, "6", "$384.00"), (1, "9", "$432.00"))
  (first, second) = edit_fiber_twice()
  change_discount(first, 1, "12")
  change_discount(second, row, amount)
  save_in_turn(first, second)
  expect saving_of(first, "Keep") == "{cost} for the year"
}

test "a discount that's added in each tab is kept, but the same one counts once" {
  (amount, cost) = each(("3", "$384.00"), ("2", "$420.00"))
  (first, second) = edit_fiber_twice()
  add_discount(first, "2", "TV")
  add_discount(second, amount, "TV")
  save_in_turn(first, second)
  expect saving_of(first, "Keep") == "{cost} for the year"
}

test "removing a discount leaves another tab's edit to the next, and the later save wins on it" {
  (row, is_removed_first, cost) =
    each((2, true, "$528.00"), (2, false, "$528.00"), (1, true, "$468.00"), (1, false, "$540.00"))

  (first, second) = edit_fiber_twice()
  first.click("Remove discount 1")
  change_discount(second, row, "6")
  if is_removed_first { save_in_turn(first, second) } else { save_in_turn(second, first) }
  expect saving_of(first, "Keep") == "{cost} for the year"
}

// TV is $50 from June 1.
fn edit_rising_tv_twice() -> (BrowserTab, BrowserTab) {
  tab = begin_tv(open_tab("/"))
  add_later_price(tab, "50", "2027-06-01")
  edit_twice(tab, "TV")
}

test "the later save wins on a later price, whether the first changed its amount or its day" {
  (field, text) = each(("Later price", "55"), ("Applies from", "2027-09-01"))
  (first, second) = edit_rising_tv_twice()
  first.type(field, text)
  second.type("Later price", "60")
  save_in_turn(first, second)
  expect years_cost(first) == "$660.00"  // 3 × 40 + 9 × 60
}

test "a later price that can't be recognized is refused, with both shown to choose from" {
  (first, second) = edit_rising_tv_twice()
  first.type("Later price", "55")
  first.type("Applies from", "2027-09-01")
  second.type("Later price", "60")
  save_in_turn(first, second)
  expect second.has_text(css(".field-error"), "Another tab has changed these too")
  expect second.count(css(".later-price")) == 2 and years_cost(first) == "$570.00"
  second.click("Remove later price 1")
  second.click("Save")
  expect years_cost(first) == "$660.00"
}

test "two new prices for one day are refused" {
  (first, second) = edit_twice(begin_tv(open_tab("/")), "TV")
  add_later_price(first, "50", "2027-06-01")
  add_later_price(second, "60", "2027-06-01")
  save_in_turn(first, second)
  expect second.texts(css(".field-error")) == ["Two prices can't apply from the same day."]
  expect second.count(css(".later-price")) == 2 and years_cost(first) == "$570.00"
}

test "a retyped price doesn't silently replace another tab's later price that already applies" {
  (first, second) = edit_twice(begin_tv(open_tab("/")), "TV")
  add_later_price(first, "50", "2027-03-01")
  second.type("Price before discounts", "42")
  save_in_turn(first, second)
  expect second.has_text(css(".field-error"), "Another tab has saved a price of 50.00")
  expect years_cost(first) == "$600.00"
  second.click("Save")
  expect years_cost(first) == "$504.00"
}

test "a plan that one tab clears and the other retypes keeps its box" {
  tab = begin_tv(open_tab("/"))
  tab.click("It still counts in bundles")
  (first, second) = edit_twice(tab, "TV")
  first.type("Cheaper plan's price", "")
  second.type("Cheaper plan's price", "30")
  save_in_turn(first, second)
  first.click("Edit")
  expect first.value("Cheaper plan's price") == "30.00"
  expect not first.is_checked("It still counts in bundles")
}

test "an earlier price doesn't silently replace the one that another tab has just corrected" {
  tab = begin_tv(open_tab("/"))
  add_later_price(tab, "50", "2027-02-20")
  (first, second) = edit_twice(tab, "TV")
  add_later_price(first, "55", "2027-02-20")
  add_later_price(second, "45", "2027-02-10")
  save_in_turn(first, second)
  expect second.has_text(css(".field-error"), "Another tab has saved a price of 55.00")
  expect years_cost(first) == "$660.00"
}

test "two discounts with one service are told apart, though the other tab has changed both" {
  (row, cost) = each((1, "$420.00"), (3, "$324.00"))
  (tab, other) = edit_fiber_twice()
  other.close()
  add_discount(tab, "3", "TV")
  (first, second) = edit_twice(tab, "Fiber")
  change_discount(first, 1, "12")
  change_discount(first, 3, "4")
  change_discount(second, row, "6")
  save_in_turn(first, second)
  expect saving_of(first, "Keep") == "{cost} for the year"
}

test "saving an edit doesn't undo what another tab has changed meanwhile" {
  tab = open_example()
  tab.click("Edit")
  tab.type("Name", "Dinner Box")
  other = open_tab("/")
  try_edit(other, "Price before discounts", "50")
  tab.click("Save")
  expect other.texts(css(".subscription header")) == ["Dinner Box $50.00 every 2 weeks"]
}

const edits = [
  ("Name", "Dinner Box"),
  ("Price before discounts", "50.00"),
  ("Billed", "monthly"),
  ("Trial ends and billing starts", "2027-03-05"),
  ("Notice needed", "3"),
  ("How to cancel", "Write to them."),
  ("Exit fee", "5.00"),
  ("Cheaper plan's price", "20.00"),
]

test "whichever term one tab edits, another tab's edits to all the rest are kept" {
  set_time_limit(120s)
  (own_field, own_text) = edits[each(0..edits.size)]
  tab = open_example()
  tab.click("Edit")
  tab.type(own_field, own_text)

  other = open_tab("/")
  other.click("Edit")
  for (field, text) in edits {
    if field != own_field { other.type(field, text) }
  }

  other.click(trial_box)
  add_discount(other, "2.50", "Lantern TV")
  other.click("Save")

  tab.click("Save")
  tab.click("Edit")
  expect tab.value("Off each charge") == "2.50"
  expect not tab.is_checked(trial_box)
  tab.click(trial_box)  // This gives the date its label back.
  for (field, text) in edits { expect tab.value(field) == text }
}

test "one tab's later price outlasts another tab's edit, whichever is saved first" {
  (first, second) = (open_net(), open_tab("/"))
  first.click("Edit")
  first.type("Price before discounts", "20")
  second.click("Edit")
  add_later_price(second, "60", "2028-01-01")
  for tab in if each(true, false) { [first, second] } else { [second, first] } { tab.click("Save") }
  expect years_cost(first) == "$460.00"  // 6 × 20 + 4 × 55 + 2 × 60
}

test "when two tabs edit the two notices, both are kept" {
  (trials, usual) = ("Notice during the trial", "Notice needed")
  (own, others) = each((trials, usual), (usual, trials))
  tab = open_gym_on_trial()
  tab.click("Edit")
  tab.type(own, "3")
  try_edit(open_tab("/"), others, "5")
  tab.click("Save")
  tab.click("Edit")
  expect tab.value(own) == "3" and tab.value(others) == "5"
}

test "an edit isn't lost if another tab removes the subscription meanwhile" {
  tab = open_example()
  tab.click("Edit")
  tab.type("Name", "Dinner Box")
  other = open_tab("/")
  other.click("Remove")
  other.click("Remove it")
  review(other, "Lantern TV")
  choose(other, "Keep")
  tab.click("Save")
  expect open_name(tab) == "Dinner Box"
  expect other.is_visible("1 of 7 reviewed")
}

test "a downgrade is saved even if another tab has removed its bundle meanwhile" {
  tab = open_example()
  decide(tab, "Cadence Music", "Downgrade")
  tab.type("Cheaper plan's price", "5.99")
  other = open_tab("/")
  review(other, "Lantern TV")
  other.click("Remove")
  other.click("Remove it")
  tab.click("Save")
  expect other.texts(css(".saving")) == ["$72.00"]
}

test "two tabs can each give the new plan a later price, though the first one settles it" {
  first = edit_once_downgraded(begin_tv(open_tab("/")))
  second = open_tab("/")
  second.click("Edit")
  add_later_price(first, "30", "2027-09-01")
  add_later_price(second, "35", "2027-12-01")
  for tab in [first, second] { tab.click("Save") }
  expect years_cost(first) == "$355.00"  // 5 × 25 + 3 × 30 + 4 × 35
}

test "a retyped price is what's now paid, even if another tab has just saved the same" {
  tab = with_next_charge_entered(begin_tv(open_tab("/")))
  tab.type("Price before discounts", "27")
  try_edit(open_tab("/"), "Price before discounts", "27")
  tab.click("Save")
  expect years_cost(tab) == "$324.00"
}

test "agreeing covers only the dates that were shown, whatever another tab does meanwhile" {
  tab = with_phone_ticked("Cancel")
  try_edit(tab, "Notice needed", "14")
  other = open_tab("/")
  try_edit(other, "Next charge, or a past one", "2027-03-21")
  other.click("Move the dates")
  tab.click("Move the dates")
  expect tab.has_text(css("dialog"), "on Apr 21, 2027. This edit would stop it on Mar 21, 2027.")
  expect other.texts(css(".saving")) == ["$495.00"]
  tab.click("Move the dates")
  expect other.texts(css(".saving")) == ["$540.00"]
}
