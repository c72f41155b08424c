import test_tabs { css, open_tab }
import ../visits { begin, decide, open_example, open_name, return_after, show, years_cost }

with test_tabs

test "the charges add up to the stated saving, and a search narrows the sums" {
  tab = open_example()
  decide(tab, "Kestrel Mobile", "Cancel")
  show(tab, "Charges")
  expect tab.is_visible("80 rows, with no changes")  // 26 + 4 × 12 + 1 + 4, and the fee
  expect tab.texts(css(".charges dd")) == ["$2,718.64", "$2,373.64", "$345.00"]

  tab.type(css(".charges input[type=search]"), "Kestrel")
  expect tab.texts(css("tbody td"))[..18].chunks(6).map(row => row.join(" | ")) == [
    "Mar 20, 2027 | Kestrel Mobile | Too late to avoid | $45.00 | $45.00 | $0.00",
    "Apr 20, 2027 | Kestrel Mobile | Avoided | $45.00 | $0.00 | $45.00",
    "Apr 20, 2027 | Kestrel Mobile | Exit fee | $0.00 | $70.00 | -$70.00",
  ]

  tab.type(css(".charges input[type=search]"), "discount lost")
  expect tab.texts(css(".charges dd")) == ["$99.90", "$179.90", "-$80.00"]
}

test "a charge that's a year off today is in the coming year only from tomorrow" {
  tab = open_tab("/")
  begin(tab, "Domain", "30", "2028-03-01")
  tab.type("Billed", "every year")
  tab.click("Save")
  expect years_cost(tab) == "$0.00"
  show(tab, "Charges")
  expect tab.is_visible("Nothing is charged in the coming year.")
  show(tab, "To do")
  expect tab.is_visible("Nothing to cancel")
  tab.click("Back to the review")
  expect open_name(tab) == "Domain"
  expect years_cost(return_after(tab, 1)) == "$30.00"
}
