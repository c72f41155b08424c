// The order in which to review the subscriptions, and the order in which to act on the review.
import time { Date }
import ./decision { Effect, Entry, effect_of }

// Canceling on or before `last_day` avoids the charge on `renewal`.
pub data Deadline { last_day: Date, renewal: Date }

// A subscription that has been canceled has no deadline once there's no charge left to avoid.
pub data Item { entry: Entry, deadline: Deadline? }

pub fn deadline_of(entry: Entry, today: Date) -> Deadline? {
  spec terms = entry.subscription
  claim entry.is_done() or result?.renewal == terms.first_avoidable(today)

  // A deadline hasn't passed, and it's neither too late nor earlier than it has to be.
  claim if result is some(deadline) {
    deadline.last_day >= today and every day: Date {
      terms.notice.is_in_time(day, deadline.renewal) == (day <= deadline.last_day)
    }
  }

  soonest = entry.subscription.first_avoidable(today)
  arranged = if entry.is_done() { entry.effect(today) } else { Effect.unchanged }
  renewal = match arranged {
    :stopped(from, _) if from <= soonest => return none
    :paused(from, until) if from <= soonest < until => until
    else => soonest
  }

  Deadline { last_day: entry.subscription.notice.last_day_for(renewal), renewal }
}

pub fn review_order(entries: [Entry], today: Date) -> List<Item> {
  claim is_permutation(result.map(item => item.entry), entries)
  claim every item in result { item.deadline == deadline_of(item.entry, today) }
  claim every i in 1..result.size {
    if result[i].deadline is some(later) {
      result[i - 1].deadline is some(earlier) and earlier.last_day <= later.last_day
    }
  }

  items = entries.map(entry => Item { entry, deadline: deadline_of(entry, today) })
  items.sorted_by(item => item.rank())
}

fn Item.rank(self) -> Int {
  if @deadline is some(deadline) { deadline.last_day.day_number() } else { Int.max_value() }
}

// A change that the provider has to be told about. `missed` is the deadline that it had when it was
// decided, if that has gone by with no notice given.
pub data Errand { entry: Entry, effect: Effect, deadline: Deadline, missed: Deadline? }

fn errand_for(entry: Entry, today: Date) -> Errand? {
  claim (result is none) == (entry.effect(today) == :unchanged)
  claim if result is some(errand) { entry.is_done() or errand.deadline.last_day >= today }

  decision = try entry.decision
  effect = entry.effect(today)
  deadline = try deadline_for(entry, effect)
  intended =
    deadline_for(entry, effect_of(decision.choice, entry.subscription, decision.decided_on))
  is_missed = not entry.is_done() and intended is some(first) and first.last_day < today
  Errand { entry, effect, deadline, missed: if is_missed { intended } else { none } }
}

fn deadline_for(entry: Entry, effect: Effect) -> Deadline? {
  renewal = try effect.start()
  Deadline { last_day: entry.subscription.notice.last_day_for(renewal), renewal }
}

pub fn errands(entries: [Entry], today: Date) -> List<Errand> {
  claim every i in 1..result.size {
    result[i - 1].deadline.last_day <= result[i].deadline.last_day
  }

  found = entries.filter_map(entry => errand_for(entry, today))
  found.sorted_by(errand => errand.deadline.last_day.day_number())
}
