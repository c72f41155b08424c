// How an edit moves the dates of changes that are already ticked off.
import time { Date }
import ../bill { has_effect }
import ../decision { Effect, Entry }
import ../settling_proofs { unbundled }
import ../subscription { Id }

pub data Move { ticked: Effect, corrected: Effect }

// Each ticked change that's still there, in either place, has its old dates or ones that were
// agreed.
pub spec fn keeps_dates(was: Entry, now: Entry, agreed: [Move], today: Date) -> Bool {
  opaque

  keeps_dates_of(was, now, agreed, today)
    and keeps_dates_of(was.after_pause(today), now, agreed, today)
    and keeps_dates_of(was.after_pause(today), now.after_pause(today), agreed, today)
    and resumes_as_ticked(was, now, agreed, today)
}

// A pause that gives way to a new billing date lasts until then, so that moves its end too.
spec fn resumes_as_ticked(was: Entry, now: Entry, agreed: [Move], today: Date) -> Bool {
  :paused(from, until) = was.effect(today) else return true
  if not was.is_ticked() or until <= today or now.choice() == was.choice() { return true }

  resumes = now.subscription.schedule.first
  resumes == until
    or agreed.has(Move { ticked: :paused(from, until), corrected: :paused(from, resumes) })
}

spec fn keeps_dates_of(was: Entry, now: Entry, agreed: [Move], today: Date) -> Bool {
  if not was.is_ticked() or now.choice() != was.choice() { return true }

  (ticked, corrected) = (was.effect(today), now.effect(today))
  agreed.has(Move { ticked, corrected }) or match (ticked, corrected) {
    (:paused(from, until), :paused(new_from, new_until)) => new_from == from and new_until == until
    (:downgraded(from, _), :downgraded(new_from, _)) => new_from == from
    (:stopped(from, _), :stopped(new_from, _)) => new_from == from
    else => ticked == :unchanged or corrected == :unchanged
  }
}

pub fn moves_between(was: Entry, now: Entry, today: Date) -> List<Move> {
  claim every agreed: List<Move> {
    if every move in result { agreed.has(move) } { keeps_dates(was, now, agreed, today) }
  }

  claim every move in result { move.ticked != move.corrected }

  var found = List<Move>()
  if move_of(was, now, today) is some(move) { found.push(move) }
  if move_of(was.after_pause(today), now.latest(today), today) is some(move) { found.push(move) }
  found
}

fn move_of(was: Entry, now: Entry, today: Date) -> Move? {
  if not was.is_ticked() { return none }

  ticked = was.effect(today)
  corrected = match ticked {
    _ if now.choice() == was.choice() => now.effect(today)
    :paused(start, until) if today < until => Effect.paused(start, now.subscription.schedule.first)
    else => return none
  }

  (from, new_from) = (try ticked.start(), try corrected.start())
  has_moved = from != new_from or (ticked is :paused(_, _) and ticked != corrected)
  if has_moved { Move { ticked, corrected } } else { none }
}

pub proof fn bystander_keeps_dates(
  was: Entry,
  now: Entry,
  edited: Id,
  agreed: [Move],
  today: Date,
) {
  claim if has_effect(was, today) and (now == was or now == unbundled(was, edited)) {
    keeps_dates(was, now, agreed, today)
  }
}
