import test_tabs { css, open_tab }
import ../visits {
  add_discount, begin, choose, decide, open_example, open_gym, open_name, open_tv_and_fiber,
  return_after, review, saving_of, tick, try_edit, years_cost,
}

with test_tabs

test "each option says what it would save before it's chosen" {
  tab = open_example()
  review(tab, "Kestrel Mobile")
  expect tab.texts(css(".deadline"))
    == ["Give notice by Sunday, Mar 21, 2027 to avoid the charge on Apr 20, 2027."]
  expect tab.texts(css(".terms li")) == [
    "30 days' notice",
    "$10.00 to leave, for each renewal left before Nov 1, 2027",
    "Earns $8.00 off Lantern TV",
  ]
  expect tab.texts(css(".choices .option")) == [
    "Keep $540.00 for the year",
    "Pause Saves $111.00",          // 3 × 45 - 3 × 8
    "Downgrade Costs $14.00 more",  // 11 × 6 - 10 × 8
    "Cancel Saves $345.00",         // 11 × 45 - 7 × 10 - 10 × 8
  ]
}

test "one decision changes what another would save" {
  tab = open_example()
  decide(tab, "Lantern TV", "Cancel")
  review(tab, "Kestrel Mobile")
  expect saving_of(tab, "Pause") == "Saves $135.00"
  expect saving_of(tab, "Downgrade") == "Saves $66.00"
  expect saving_of(tab, "Cancel") == "Saves $425.00"
}

test "a pause can be made longer, and pressing Pause again doesn't shorten it" {
  tab = open_example()
  decide(tab, "Ironworks Gym", "Pause")
  tab.type("Pause for", "5 renewals")
  choose(tab, "Pause")
  expect tab.texts(css(".choices [aria-pressed=true] small")) == ["Saves $245.00"]
}

test "waiting for an exit fee to lapse can save more than leaving at once" {
  tab = open_example()
  decide(tab, "Ironworks Gym", "Cancel")
  expect tab.texts(css(".timings small")) == ["Saves $408.00", "Saves $441.00"]
  choose(tab, "Leave Jun 30, 2027 with no fee")
  expect tab.texts(css(".choices [aria-pressed=true] small")) == ["Saves $441.00"]
  expect tab.texts(css(".deadline strong")) == ["Wednesday, Jun 16, 2027"]
  expect tab.is_visible("Leaving later")
  decide(tab, "Lantern TV", "Cancel")
  expect tab.count(css(".timings")) == 0
}

test "Next passes over what's decided, and comes back to what was skipped" {
  tab = open_example()
  choose(tab, "Keep")
  expect open_name(tab) == "Supper Box"
  tab.click("Next")
  tab.click("Skip for now")
  expect open_name(tab) == "Cadence Music"
  decide(tab, "Morning Post", "Cancel")
  tab.click("Next")
  expect open_name(tab) == "Lantern TV"
  expect tab.texts(css(".queue .badge")) == ["Keeping", "To cancel"]
}

test "a card gives the terms as they were entered" {
  tab = open_example()
  review(tab, "Lantern TV")
  expect tab.texts(css(".subscription header p")) == ["$17.99 every month, before discounts"]
  expect tab.texts(css(".terms li"))
    == ["1 day's notice", "$8.00 off with Kestrel Mobile", "Earns $3.00 off Cadence Music"]
  review(tab, "Ironworks Gym")
  expect tab.texts(css(".terms li")) == [
    "Billed on the last day of the month",
    "14 days' notice",
    "$180.00 to leave before Jun 30, 2027",
  ]
}

test "a discount is neither given nor lost from the day that it ends" {
  tab = open_tv_and_fiber()
  try_edit(tab, "Name", "Fiber")
  expect years_cost(tab) == "$688.00"
  expect tab.is_visible("$8.00 off with TV, ending Jul 15, 2027")
  decide(tab, "TV", "Cancel")
  expect tab.is_visible("Earns $8.00 off Fiber, ending Jul 15, 2027")
  expect tab.texts(css(".outcome dd")) == ["$120.00", "-$32.00", "$88.00"]
}

test "a discount that has run out is no longer among the terms" {
  tab = return_after(open_tv_and_fiber(), 136)  // July 15
  for (name, price) in [("TV", "$10.00"), ("Fiber", "$50.00")] {
    review(tab, name)
    expect tab.texts(css(".subscription header p, .terms li"))
      == ["{price} every month", "1 day's notice"]
  }
}

test "Cancel says that waiting out a fee saves more, just when it does" {
  tab = open_gym()
  expect saving_of(tab, "Cancel") == "Saves $345.00 Waiting saves $360.00"
  (field, text) =
    each(("Exit fee", "135"), ("Free to leave from", "2027-04-30"), ("Free to leave from", ""))
  try_edit(tab, field, text)
  expect tab.count(css(".waiting")) == 0
}

test "behind a pause, waiting is weighed against leaving at the pause's end" {
  tab = open_gym()
  choose(tab, "Pause")
  tab.type("Pause for", "1 renewal")
  tick(tab, "Gym")
  expect tab.texts(css(".choices .option")) == ["Cancel Saves $300.00 Waiting saves $360.00"]
}

test "a ticked downgrade's card says how to cancel instead, before it begins and after" {
  first = open_example()
  decide(first, "Attic Cloud", "Downgrade")
  tick(first, "Attic Cloud")
  expect first.has_text(
    css(".subscription"),
    "To cancel instead, untick it there, and then choose Cancel here.",
  )
  expect first.texts(css(".deadline strong")) == ["Saturday, Apr 10, 2027"]
  tab = return_after(first, 60)
  review(tab, "Attic Cloud")
  expect tab.has_text(
    css(".subscription"),
    "To cancel instead, review it again, and then choose Cancel.",
  )
}

test "Cancel and waiting can both cost more, once a fee and a lost discount are counted" {
  tab = open_tab("/")
  begin(tab, "Phone", "10", "2027-03-10")
  tab.type("Exit fee", "200")
  tab.type("Free to leave from", "2027-07-01")
  tab.click("Save")
  begin(tab, "Net", "50", "2027-03-15")
  add_discount(tab, "20", "Phone")
  tab.click("Save")
  review(tab, "Phone")

  // That's 12 × (20 - 10) + 200 at once, and 8 × (20 - 10) from July 10.
  expect saving_of(tab, "Cancel") == "Costs $320.00 more Waiting costs $80.00 more"
}
