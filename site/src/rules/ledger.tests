import ./breakdown { Receipt, by_month }
import ./notice { Notice }
import ./samples { canceled_after_pause, date, decided, monthly }
import ./subscription { Discount, ExitFee, Subscription }

const today = date("2027-03-01")

// It's too late to avoid the charge on March 20.
fn phone() -> Subscription {
  Subscription {
    ..monthly(1, "Phone", 3000, "2027-03-20"),
    notice: Notice { length: 30 },
    exit_fee: ExitFee { amount: 4999, term_ends: none, is_per_renewal: false },
  }
}

fn tv() -> Subscription {
  Subscription {
    ..monthly(2, "TV", 1500, "2027-03-10"),
    discounts: [Discount { amount: 500, needs: 1 }],
  }
}

fn canceled(subscription: Subscription) -> Entry { decided(subscription, :cancel, "2027-03-01") }

test "a saving is net of the unavoidable charge, the exit fee and the lost discount" {
  ledger = Ledger([canceled(phone()), Entry { subscription: tv() }], today, :every_change)
  expect ledger.before() == 12 * 3000 + 12 * 1000
  expect ledger.after() == 3000 + 4999 + 2 * 1000 + 10 * 1500
  expect ledger.saving() == 23001
}

test "a change is weighed with the other changes in place" {
  entries = [canceled(phone()), canceled(tv())]
  expect Ledger(entries, today, :change_to(1)).saving() == 11 * 3000 - 4999
  expect Ledger(entries, today, :change_to(2)).saving() == 2 * 1000 + 10 * 1500
  expect Ledger(entries, today, :every_change).saving() == 11 * 3000 - 4999 + 12 * 1000
}

test "a yearly renewal that's past its deadline leaves nothing to save" {
  var yearly = phone()
  yearly.schedule.period = :yearly
  ledger = Ledger([canceled(yearly)], today, :every_change)
  expect ledger.lines
    == [Line { id: 1, day: date("2027-03-20"), kind: :unavoidable, before: 3000, after: 3000 }]
}

test "an exit fee is in the year from its first day through its last" {
  var yearly = phone()
  yearly.schedule.period = :yearly
  entries = [decided(yearly, :cancel, "2027-03-01", "2027-03-01")]  // It stops on March 20, 2028.
  totals = ["2027-03-20", "2027-03-21", "2028-03-20", "2028-03-21"].map(
    day => Ledger(entries, date(day), :every_change).after()
  )
  expect totals == [3000, 4999, 4999, 0]
}

test "an empty household saves nothing" { expect Ledger([], today, :every_change).saving() == 0 }

test "a receipt says where a saving comes from" {
  ledger = Ledger([canceled(phone()), Entry { subscription: tv() }], today, :change_to(1))
  receipt = Receipt(ledger, 1)
  expect receipt.avoided == 11 * 3000 and receipt.exit_fee == 4999
  expect receipt.lost_discounts.map((id, amount) => "{id}: {amount}") == ["2: 5000"]
}

test "a year that starts in the middle of a month ends in the middle of a thirteenth" {
  mid_march = date("2027-03-15")
  ledger = Ledger([canceled(phone()), Entry { subscription: tv() }], mid_march, :every_change)
  months = by_month(ledger, mid_march).map(it => "{it.month} {it.before} {it.after}")
  expect months[..3] == ["2027-03 3000 3000", "2027-04 4000 5999", "2027-05 4000 1500"]
  expect months[12..] == ["2028-03 1000 1500"]
}

test "a pause and the cancellation behind it are each weighed with the other on its dates" {
  entries = [canceled_after_pause(phone(), "2027-03-01"), Entry { subscription: tv() }]
  expect Ledger(entries, today, :only(1, :first)).saving() == 3 * 3000 - 3 * 500
  expect Ledger(entries, today, :only(1, :after_pause)).saving() == 8 * 3000 - 4999 - 7 * 500
  expect Ledger(entries, today, :change_to(1)).saving() == 11 * 3000 - 4999 - 10 * 500
}

test "after a pause, a charge is unavoidable if the cancellation's own notice is too late" {
  entries = [canceled_after_pause(phone(), "2027-07-01")]
  ledger = Ledger(entries, date("2027-07-01"), :only(1, :after_pause))
  expect ledger.lines[0]
    == Line { id: 1, day: date("2027-07-20"), kind: :unavoidable, before: 3000, after: 3000 }
  expect ledger.saving() == 11 * 3000 - 4999
}
