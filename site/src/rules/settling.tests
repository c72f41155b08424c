import ./samples { date, monthly }

test "a new review makes a finished downgrade the usual price, and asks again about the rest" {
  var home = phone_and_tv()
  home.decide(phone, :downgrade, today)
  home.set_notice_given(phone, today)
  home.decide(tv, :keep, today)
  home.start_new_review(date("2027-03-19"))
  expect home.entries.map(entry => entry.decision is none) == [false, true]

  home.start_new_review(date("2027-03-20"))
  expect home.entries[0] == Entry { subscription: monthly(phone, "Phone", 2000, "2027-03-20") }
  expect home.entries[1].subscription.discounts.is_empty()
}

test "a cancellation that was never made outlasts a new review" {
  var home = phone_and_tv()
  home.decide(phone, :cancel, today)
  home.start_new_review(date("2028-01-01"))
  expect home.entries[0].choice() == :cancel
}

test "a pause is over on the day that billing resumes" {
  var home = phone_and_tv()
  home.decide(tv, :pause(2), today)
  home.set_notice_given(tv, today)
  expect not home.entries[1].is_over(date("2027-05-09"))
  expect home.entries[1].is_over(date("2027-05-10"))
}

test "a cancellation is settled only after the day that it stops, when any fee is due" {
  var home = phone_and_tv()
  home.decide(phone, :cancel, today)
  home.set_notice_given(phone, today)
  home.settle(phone, date("2027-03-20"))
  expect home.entries.size == 2
  home.settle(phone, date("2027-03-21"))
  expect home.entries == [Entry { subscription: monthly(tv, "TV", 1500, "2027-03-10") }]
}

test "a new review settles a pause, and keeps its cancellation until that's over too" {
  var home = leaving_after_pause()
  home.set_notice_given(tv, today, stage: :after_pause)
  june = date("2027-06-10")
  if each(true, false) {
    home.start_new_review(june)
    expect home.entries[tv].is_ticked() and home.entries[tv].effect(june) == :stopped(june, 0)
  }

  home.start_new_review(date("2027-06-11"))
  expect home.find(tv) is none
}

test "settling a downgrade drops the old plan's later prices" {
  var home = downgraded_before_a_rise()
  home.settle(0, date("2027-04-01"))
  expect home.entries == [Entry { subscription: monthly(0, "Net", 4000, "2027-03-15") }]
}
