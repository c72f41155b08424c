import ./samples { date, monthly }

test "a downgrade needs a cheaper plan" {
  var home = phone_and_tv()
  home.decide(tv, :downgrade, today)
  home.decide(phone, :downgrade, today)
  expect home.entries.map(entry => entry.has_change()) == [true, false]
  home.update(monthly(phone, "Phone", 3000, "2027-03-20"), today)
  expect home.entries[0].decision is none
}

test "an option is weighed in place of its subscription's decision, and beside the others'" {
  var home = phone_and_tv()
  home.decide(phone, :pause(1), today)
  expect home.ledger_if(phone, :cancel, today).saving() == 12 * 3000 - 11 * 500
  expect home.ledger_if(phone, :keep, today).saving() == 0
  home.decide(tv, :cancel, today)
  expect home.ledger_if(phone, :cancel, today).saving() == 12 * 3000
}

test "a decision stands once notice has been given" {
  var home = phone_and_tv()
  home.decide(tv, :cancel, today)
  home.set_notice_given(tv, today)
  home.decide(tv, :keep, today)
  expect home.entries[1].choice() == :cancel
}

test "a pause can't be unticked until the cancellation behind it is taken back" {
  var home = leaving_after_pause()
  home.set_notice_given(tv, none)
  home.decide(tv, :pause(1), today)
  expect home == leaving_after_pause()

  home.set_notice_given(tv, today, stage: :after_pause)
  home.decide(tv, :keep, today)
  expect home.entries[tv].cancellation?.notice_given == today

  home.set_notice_given(tv, none, stage: :after_pause)
  home.decide(tv, :keep, today)
  expect home.entries[tv].cancellation is none and home.entries[tv].is_ticked()
  home.set_notice_given(tv, none)
  expect not home.entries[tv].is_ticked()
}

test "a pause that's over takes no new cancellation" {
  var home = leaving_after_pause()
  home.decide(tv, :keep, date("2027-06-10"))
  home.decide(tv, :cancel, date("2027-06-10"))
  expect home.entries[tv].cancellation is none
}

test "a cancellation that has outlasted its pause starts sooner only if it's decided afresh" {
  var home = leaving_after_pause()
  april = date("2027-04-01")
  home.update(monthly(tv, "TV", 1500, "2027-05-10"), april)
  home.decide(tv, :cancel, april)
  expect home.entries[tv].effect(april) == :stopped(date("2027-06-10"), 0)
  home.decide(tv, :keep, april)
  home.decide(tv, :cancel, april)
  expect home.entries[tv].effect(april) == :stopped(date("2027-05-10"), 0)
}

fn start_of(home: Household, id: Id) -> Date? {
  home.entries[id].latest(today).effect(today).start()
}

test "a picked day is kept by the same option, and forgotten by another" {
  var home = phone_and_tv()
  home.decide(phone, :pause(3), today, timing: :from(date("2027-06-20")))
  home.decide(phone, :pause(1), today)
  expect home.entries[phone].effect(today) == :paused(date("2027-06-20"), date("2027-07-20"))

  (choice, timing) = each(
    (Choice.keep, Timing.as_picked),
    (Choice.downgrade, Timing.as_picked),
    (Choice.cancel, Timing.as_picked),
    (Choice.pause(1), Timing.soonest),
  )

  home.decide(phone, choice, today, timing: timing)
  expect home.entries[phone].deferred_to() is none
  home.decide(phone, :pause(1), today)
  expect start_of(home, phone) == date("2027-03-20")
}

test "once it's ticked off, a deferred change can't be brought forward" {
  var home = phone_and_tv()
  home.decide(tv, :cancel, today, timing: :from(date("2027-06-10")))
  home.set_notice_given(tv, today)
  home.decide(tv, :cancel, today, timing: :soonest)
  expect start_of(home, tv) == date("2027-06-10")
}

test "a cancellation behind a pause waits for the later of the pause's end and its own day" {
  var home = leaving_after_pause()
  (picked, start) = each(("2027-04-10", "2027-06-10"), ("2027-08-10", "2027-08-10"))
  home.decide(tv, :cancel, today, timing: :from(date(picked)))
  expect start_of(home, tv) == date(start)

  // An edit settles the pause, and only the day that was picked can then be given up.
  home.update(monthly(tv, "TV", 1500, "2027-05-10"), date("2027-04-01"))
  expect start_of(home, tv) == date(start)
  home.decide(tv, :cancel, date("2027-04-01"), timing: :soonest)
  expect start_of(home, tv) == date("2027-06-10")
}
