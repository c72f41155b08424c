import ./samples { date }

fn renewals(first: Str, period: Period, usual_day: DayOfMonth, from: Str, until: Str) -> Text {
  schedule = Schedule { first: date(first), period, usual_day }
  schedule.between(date(from), date(until)).map(day => "{day}").join(" ")
}

test "billing on the last day follows the end of each month" {
  expect renewals("2027-01-31", :monthly, 31, "2027-01-01", "2027-06-01")
    == "2027-01-31 2027-02-28 2027-03-31 2027-04-30 2027-05-31"
}

test "the 30th comes back after February, in a leap year too" {
  expect renewals("2027-01-30", :monthly, 30, "2028-01-31", "2028-04-01") == "2028-02-29 2028-03-30"
}

test "a first charge on February 28 goes on by its usual day" {
  expect renewals("2027-02-28", :monthly, 28, "2027-03-01", "2027-05-01") == "2027-03-28 2027-04-28"
  expect renewals("2027-02-28", :monthly, 31, "2027-03-01", "2027-05-01") == "2027-03-31 2027-04-30"
}

test "longer periods keep their day through short months" {
  expect renewals("2026-08-31", :quarterly, 31, "2026-09-01", "2027-06-01")
    == "2026-11-30 2027-02-28 2027-05-31"
  expect renewals("2024-02-29", :yearly, 29, "2027-01-01", "2029-01-01") == "2027-02-28 2028-02-29"
}

test "February 29 doesn't come back in 2100, which isn't a leap year" {
  expect renewals("2096-02-29", :two_yearly, 29, "2096-03-01", "2105-01-01")
    == "2098-02-28 2100-02-28 2102-02-28 2104-02-29"
}

test "four weeks isn't a month" {
  expect renewals("2027-01-31", :four_weekly, 31, "2027-02-28", "2027-04-25")
    == "2027-02-28 2027-03-28"
}

test "nothing renews before the first charge" {
  expect renewals("2027-05-10", :monthly, 10, "2027-01-01", "2027-06-01") == "2027-05-10"
}
