import ../samples { date }

test "a discount that's changed to match one that another tab has added is still its own" {
  (eight, six) =
    (DiscountRow { row: 0, amount: 8, needs: 7 }, DiscountRow { row: 0, amount: 6, needs: 7 })
  start = Form { name: "TV", price: 17.99, first: date("2027-03-10"), discounts: [eight] }
  latest = Form { ..start, discounts: [six, eight.numbered(1)] }
  both = merged(Form { ..start, discounts: [six] }, start, latest)
  expect both.subscription([7]).discounts.map(it => it.amount) == [600, 600]
}
