import ./samples { date, decided, monthly }

test "a change can be deferred to a renewal that's two years away, and none later" {
  entry = Entry { subscription: monthly(0, "TV", 1000, "2027-03-10") }
  expect start_days(entry, date("2027-03-09")).size == 24
  days = start_days(entry, date("2027-03-10"))
  expect days.first() == date("2027-04-10") and days.last() == date("2029-03-10")
  expect start_days(entry, date("2199-11-01")) == [date("2199-11-10"), date("2199-12-10")]
}

test "only a pause that's ticked off holds the next change back" {
  (tv, today) = (monthly(0, "TV", 1000, "2027-03-10"), date("2027-03-01"))
  expect soonest_start(decided(tv, :pause(3), "2027-03-01"), today) == date("2027-03-10")
  expect soonest_start(decided(tv, :pause(3), "2027-03-01", "2027-03-01"), today)
    == date("2027-06-10")
}
