// Combining two tabs' edits to one of the form's lists. Rows aren't saved with their keys, so those
// that the other tab has changed are recognized by what they still have in common.

// A row's subject is what it's about: a later price's day, or the service that a discount needs.
pub type Likeness = unlike | same_amount | same_subject | same

pub trait Row {
  number(self) -> Int
  numbered(self, number: Int) -> Self
  likeness(self, other: Self) -> Likeness
}

// Rows that were saved count up from 0 and new ones count down, so neither is taken for the other.
pub fn new_number<R: Row>(rows: [R]) -> Int { min(rows.map(it => it.number()).min() else 0, 0) - 1 }

// It's in doubt if a row that was changed here has gone, and one that's new may be what it became.
pub data Combined<R> { rows: List<R>, is_in_doubt: Bool = false }

// Makes the changes from `start` to `own` in `latest`, where they replace any to the same rows.
pub fn combined<R: Row + Equal + Copy + Owned>(own: [R], start: [R], latest: [R]) -> Combined<R> {
  if latest == start { return Combined { rows: own } }

  // Of two rows that are just alike, the other tab is taken to have changed the one that's left.
  touched = start.filter(row => not own.has(row))
  origins = origins_of(latest, touched + start.filter(row => own.has(row)))
  traced = origins.values().map(row => row.number())

  var rows = List<R>(), unplaced = own.filter(row => not start.has(row))
  var has_unknown_row = false
  for row in latest {
    origin = origins.get(row.number())
    at = if origin is some(was) {
      unplaced.find_where(it => it.number() == was.number())
    } else {
      // A row that both tabs have entered counts once, unless this one belongs elsewhere.
      unplaced.find_where(it => it.likeness(row) == :same and not traced.has(it.number()))
    }

    if at is some(found) {
      rows.push(unplaced.remove(found).numbered(row.number()))
    } else if origin is not some(was) or own.has(was) {
      rows.push(row)
      has_unknown_row = has_unknown_row or origin is none
    }
  }

  for row in unplaced { rows.push(row.numbered(new_number(rows))) }
  Combined { rows, is_in_doubt: has_unknown_row and unplaced.any(row => row.number() >= 0) }
}

// Finds the row that each of the latest began as. Rows that have changed are matched in order, and
// only if as many fit as have gone.
fn origins_of<R: Row + Equal + Copy + Owned>(latest: [R], start: [R]) -> Map<Int, R> {
  var origins = Map<Int, R>(), missing: List<R> = start
  for least in [Likeness.same, :same_subject, :same_amount] {
    for was in copy missing {
      fits = latest.filter(row => not origins.has(row.number()) and is_like(was, row, least))
      row = fits.first() else continue
      if least == :same or fits.size == missing.count(it => is_like(it, row, least)) {
        origins[row.number()] = was
        missing.retain(it => it != was)
      }
    }

    missing.sort_by(it => it.number())
  }

  origins
}

fn is_like<R: Row>(a: R, b: R, least: Likeness) -> Bool { Int(a.likeness(b)) >= Int(least) }
