// The year's charges without and with a change, side by side. Every saving that the page states
// is read from a ledger.
import time { Date }
import ./bill { Account, accounts_of, years_charges }
import ./decision { Entry }
import ./forecast { Course, Scope, accounts_in, total_cost }
import ./subscription { Id }

pub type Kind = renewal | unavoidable | exit_fee

// `before` is the charge without the change, and `after` is the charge with it.
pub data Line { id: Id, day: Date, kind: Kind, before: Int, after: Int }

pub fn Line.saving(self) -> Int { @before - @after }

// A line is one of this account's charges, at the bill's amounts, and is marked as unavoidable
// just when it's too late to avoid.
spec fn Line.is_from(
  self,
  account: Account,
  is_avoidable: Bool,
  accounts: [Account],
  scope: Scope,
) -> Bool {
  terms = account.terms
  if @id != terms.id { return false }
  if @kind == :exit_fee { return account.last_effect() == :stopped(@day, @after) }

  terms.schedule.renews_on(@day)
    and (@kind == :renewal) == is_avoidable
    and @before == account.without(scope).charge_on(@day, bill.without(accounts, scope))
    and @after == account.charge_on(@day, accounts)
}

pub type Ledger { pub readonly lines: List<Line> }
  // A charge that's already unavoidable never counts as saved, not even in part.
  claim every line in @lines {
    if line.kind == :unavoidable { line.after >= line.before }
  }

// The two columns add up to the year's bill without and with the change, and each line is on it.
pub spec fn Ledger.is_for(self, entries: [Entry], today: Date, scope: Scope) -> Bool {
  if not bill.is_defined(entries, today) { return false }

  accounts = accounts_of(entries, today)
  @lines.sum(line => line.before) == years_charges(bill.without(accounts, scope), today)
    and @lines.sum(line => line.after) == years_charges(accounts, today)
    and every line in @lines {
      any i in 0..entries.size {
        line.is_from(accounts[i], entries[i].is_avoidable(line.day, today), accounts, scope)
      }
    }
}

pub fn Ledger.new(entries: [Entry], today: Date, scope: Scope) -> Ledger {
  claim result.is_for(entries, today, scope)

  household = entries.map(entry => Course(entry, today))
  spec unchanged = household.map(it => it.without(scope))
  prove bill.is_defined(entries, today)
  prove accounts_in(household) == accounts_of(entries, today)
  prove accounts_in(unchanged) == bill.without(accounts_in(household), scope)
  proof forecast.total_matches_bill(household, today)
  proof forecast.total_matches_bill(unchanged, today)
  compare(household, scope)
}

fn compare(household: [Course], scope: Scope) -> Ledger {
  claim result.lines.sum(line => line.before) == total_cost(household.map(it => it.without(scope)))
  claim result.lines.sum(line => line.after) == total_cost(household)
  claim every line in result.lines {
    any course in household {
      line.is_from(
        course.account(),
        not course.is_unavoidable(line.day),
        accounts_in(household),
        scope,
      )
    }
  }

  // A household that changes nothing is never told that it saves.
  claim if every course in household { course.effect == :unchanged and course.ending is none } {
    result.lines.sum(line => line.before) == result.lines.sum(line => line.after)
  }

  unchanged = household.map(it => it.without(scope))
  var lines = List<Line>()
  for i, course in household {
    invariant lines.sum(line => line.before) == unchanged[..i].sum(it => it.years_cost(unchanged))

    // Each column adds up the subscriptions so far, priced within its own household.
    invariant lines.sum(line => line.after) == household[..i].sum(it => it.years_cost(household))

    lines += lines_of(course, scope, household, unchanged)
  }

  lines.sort_by(line => line.day.day_number())
  Ledger { lines }
}

fn lines_of(course: Course, scope: Scope, household: [Course], unchanged: [Course]) -> List<Line> {
  proved require unchanged == household.map(it => it.without(scope))
  claim result.sum(line => line.before) == course.without(scope).years_cost(unchanged)
  claim result.sum(line => line.after) == course.years_cost(household)
  claim every line in result {
    line.kind == :exit_fee or (line.kind == :unavoidable) == course.is_unavoidable(line.day)
  }

  claim every line in result {
    if line.kind == :unavoidable { line.after >= line.before }
  }

  claim every line in result {
    line.is_from(
      course.account(),
      not course.is_unavoidable(line.day),
      accounts_in(household),
      scope,
    )
  }

  prove accounts_in(unchanged) == bill.without(accounts_in(household), scope)
  (id, kept) = (course.terms.id, course.without(scope))
  var lines = List<Line>()
  for day in course.renewals {
    proof forecast.unavoidable_charge_stands(household, scope, course, day)
    kind: Kind = if course.is_unavoidable(day) { :unavoidable } else { :renewal }
    lines.push(Line {
      id,
      day,
      kind,
      before: kept.charge(day, unchanged),
      after: course.charge(day, household),
    })
  }

  if course.fee is some(fee) {
    lines.push(Line {
      id,
      day: fee.day,
      kind: :exit_fee,
      before: kept.fee?.amount else 0,
      after: fee.amount,
    })
  }

  lines
}

pub fn Ledger.before(self) -> Int { @lines.sum(line => line.before) }
pub fn Ledger.after(self) -> Int { @lines.sum(line => line.after) }
pub fn Ledger.saving(self) -> Int { @before() - @after() }

// A stated saving is the difference between the year's charges without and with the change.
pub proof fn saving_is_exact(entries: [Entry], today: Date, scope: Scope) {
  claim if Ledger(entries, today, scope) returns ledger and ledger.saving() returns saving {
    accounts = accounts_of(entries, today)
    saving == years_charges(bill.without(accounts, scope), today) - years_charges(accounts, today)
  }
}

// Canceling after a pause takes nothing off a charge that its own notice was too late for, however
// early the pause's notice was.
pub proof fn late_cancellation_saves_nothing(
  entry: Entry,
  accounts: [Account],
  today: Date,
  day: Date,
) {
  require bill.has_effect(entry, today)
  require entry.cancellation is some(behind)
    and not entry.subscription.notice.is_in_time_for(day, behind.notice_given else today)

  spec scope = Scope.only(entry.subscription.id, :after_pause)
  spec account = bill.account_of(entry, today)
  spec uncanceled = bill.without(accounts, scope)
  claim account.charge_on(day, accounts) >= account.without(scope).charge_on(day, uncanceled)

  // The price is the same, and leaving the cancellation out can only bring discounts back.
  prove account.ending.service_on(day) == :usual
  prove every id: Id {
    if bill.has_in_bundles(accounts, id, day) { bill.has_in_bundles(uncanceled, id, day) }
  }

  prove account.discount_on(day, accounts) <= account.without(scope).discount_on(day, uncanceled)
}
