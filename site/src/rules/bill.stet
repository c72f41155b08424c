// What a household has to pay, written out from the README's rules. It's only for proofs: every
// saving is proved against it. It shares no pricing with forecast.stet, and has to stay that way.
import time { Date }
import ./dates { year_later }
import ./decision { Effect, Entry }
import ./forecast { Scope }
import ./subscription { Discount, Id, Subscription }

// A subscription, what its decision does to it, and the `ending` that's behind a pause, if any.
pub data Account { terms: Subscription, effect: Effect, ending: Effect }

// The bill's dates can be worked out, unless they run off the end of the calendar.
pub spec fn has_effects(entries: [Entry], today: Date) -> Bool {
  every entry in entries { has_effect(entry, today) }
}

pub spec fn has_effect(entry: Entry, today: Date) -> Bool {
  entry.effect(today) returns _
    and entry.after_pause(today) returns _
    and entry.after_pause(today).effect(today) returns _
}

pub spec fn is_defined(entries: [Entry], today: Date) -> Bool {
  has_effects(entries, today) and every entry in entries {
    year_later(today) returns _
      and entry.subscription.schedule.between(today, year_later(today)) returns _
  }
}

pub spec fn account_of(entry: Entry, today: Date) -> Account {
  Account {
    terms: entry.subscription,
    effect: entry.effect(today),
    ending: entry.after_pause(today).effect(today),
  }
}

pub spec fn accounts_of(entries: [Entry], today: Date) -> List<Account> {
  entries.map(entry => account_of(entry, today))
}

pub spec fn Account.without(self, scope: Scope) -> Account {
  if scope == :only(@terms.id, :first) { return Account { ..self, effect: :unchanged } }
  if scope == :only(@terms.id, :after_pause) { return Account { ..self, ending: :unchanged } }
  is_left_out = scope == :every_change or scope == :change_to(@terms.id)
  if is_left_out { Account { ..self, effect: :unchanged, ending: :unchanged } } else { self }
}

pub spec fn without(accounts: [Account], scope: Scope) -> List<Account> {
  accounts.map(account => account.without(scope))
}

spec fn Account.has_ended_by(self, day: Date) -> Bool {
  @ending is :stopped(from, _) and from <= day
}

// Only the last of an account's changes can have an exit fee.
pub spec fn Account.last_effect(self) -> Effect {
  if @ending == :unchanged { @effect } else { @ending }
}

// The latest price that's dated on or before this day, or else the usual one.
pub spec fn listed_price(terms: Subscription, day: Date) -> Int {
  begun = terms.later_prices.filter(it => it.from <= day)
  begun.first_where(it => begun.all(other => other.from <= it.from))?.price else terms.price
}

// The price of a renewal on this day, before any discounts.
pub spec fn Account.price_on(self, day: Date) -> Int {
  if @has_ended_by(day) { return 0 }

  match @effect {
    :paused(from, until) if from <= day < until => 0
    :stopped(from, _) if from <= day => 0
    :downgraded(from, plan) if from <= day => plan.price
    else => listed_price(@terms, day)
  }
}

pub spec fn Account.counts_in_bundles(self, day: Date) -> Bool {
  if @has_ended_by(day) { return false }

  match @effect {
    :unchanged => true
    :paused(from, until) => day < from or until <= day
    :stopped(from, _) => day < from
    :downgraded(from, plan) => day < from or plan.keeps_bundles
  }
}

pub spec fn Account.earns_discounts(self, day: Date) -> Bool {
  is_off = @terms.off_since is some(since) and since <= day < @terms.schedule.first
  @counts_in_bundles(day) and not is_off
}

pub spec fn has_in_bundles(accounts: [Account], id: Id, day: Date) -> Bool {
  any other in accounts { other.terms.id == id and other.earns_discounts(day) }
}

pub spec fn is_given(discount: Discount, day: Date, accounts: [Account]) -> Bool {
  (discount.ends is not some(end) or day < end) and has_in_bundles(accounts, discount.needs, day)
}

pub spec fn Account.discount_on(self, day: Date, accounts: [Account]) -> Int {
  if not @counts_in_bundles(day) { return 0 }
  @terms.discounts.sum(it => if is_given(it, day, accounts) { it.amount } else { 0 })
}

pub spec fn Account.charge_on(self, day: Date, accounts: [Account]) -> Int {
  max(@price_on(day) - @discount_on(day, accounts), 0)
}

pub spec fn Account.fee_between(self, from: Date, until: Date) -> Int {
  if @last_effect() is :stopped(day, fee) and from <= day < until { fee } else { 0 }
}

pub spec fn Account.years_charges(self, today: Date, accounts: [Account]) -> Int {
  until = year_later(today)
  @terms.schedule.between(today, until).sum(day => @charge_on(day, accounts))
    + @fee_between(today, until)
}

pub spec fn years_charges(accounts: [Account], today: Date) -> Int {
  accounts.sum(account => account.years_charges(today, accounts))
}

pub spec fn Account.fee_on(self, day: Date) -> Int {
  if @last_effect() is :stopped(from, amount) and from == day { amount } else { 0 }
}

// On this day, the two have the same price, the same fee and the same part in bundles.
pub spec fn Account.is_alike_on(self, day: Date, other: Account) -> Bool {
  @price_on(day) == other.price_on(day)
    and @fee_on(day) == other.fee_on(day)
    and @counts_in_bundles(day) == other.counts_in_bundles(day)
    and @earns_discounts(day) == other.earns_discounts(day)
}

pub spec fn Account.due_on(self, day: Date, accounts: [Account]) -> Int {
  @fee_on(day) + if @terms.schedule.renews_on(day) { @charge_on(day, accounts) } else { 0 }
}

// All that the household has to pay on one day.
pub spec fn due_on(accounts: [Account], day: Date) -> Int {
  accounts.sum(account => account.due_on(day, accounts))
}

// Two households pay the same on every day from today on.
pub spec fn pay_the_same(a: [Entry], b: [Entry], today: Date) -> Bool {
  has_effects(a, today) and has_effects(b, today) and every day: Date {
    if day >= today {
      due_on(accounts_of(a, today), day) == due_on(accounts_of(b, today), day)
    }
  }
}

pub spec fn ticked_only(entries: [Entry]) -> List<Entry> { entries.map(entry => entry.as_ticked()) }

// They pay the same under the changes that are ticked off, whatever else has only been decided.
pub spec fn pay_the_same_as_ticked(a: [Entry], b: [Entry], today: Date) -> Bool {
  opaque

  pay_the_same(ticked_only(a), ticked_only(b), today)
}

pub proof fn ticked_effects(entries: [Entry], today: Date) {
  claim if has_effects(entries, today) { has_effects(ticked_only(entries), today) }
  claim if has_effects(entries, today) { pay_the_same_as_ticked(entries, entries, today) }
}
