// The rule that a new cup stays away from holes that are still recovering.
import time { DayNumber }
import ./geometry { Distance, Point, distance_squared, length_squared }
import ./spots { Limits }

pub data Cup { day: DayNumber, at: Point }

// Whether two cups are too close in both time and place. It doesn't matter which came first, so a
// cup that's booked for a later day is protected too.
pub spec fn clash(a: Cup, b: Cup, limits: Limits) -> Bool {
  (a.day - b.day).abs() <= limits.recovery_days
    and length_squared(a.at.x - b.at.x, a.at.y - b.at.y)
      < limits.recovery_distance * limits.recovery_distance
}

pub spec fn avoids(cup: Cup, others: [Cup], limits: Limits) -> Bool {
  every other in others { not clash(cup, other, limits) }
}

// The cups that a new one on this day has to stay away from.
pub fn recovering(cups: [Cup], day: DayNumber, limits: Limits) -> List<Cup> {
  claim every at: Point {
    is_far_from(at, result, limits.recovery_distance) == avoids(Cup { day, at }, cups, limits)
  }

  cups.filter(cup => (day - cup.day).abs() <= limits.recovery_days)
}

pub fn is_far_from(at: Point, cups: [Cup], distance: Distance) -> Bool {
  cups.all(cup => distance_squared(at, cup.at) >= distance * distance)
}

// Whether a new cup would clash with an older one, had that stayed in play until its green's next.
spec fn clashes_if_stayed(new: Cup, older: Cup, cups: [Cup], limits: Limits) -> Bool {
  any day: DayNumber {
    older.day <= day < new.day
      and (every cup in cups { not older.day < cup.day <= day })
      and clash(new, Cup { day, at: older.at }, limits)
  }
}

// The date of the latest cup that a new one is too near, if that stayed in play on the days after
// it that have no cup.
pub fn latest_too_near_if_stayed(new: Cup, cups: [Cup], limits: Limits) -> DayNumber? {
  claim if result is some(day) {
    any cup in cups { cup.day == day and clashes_if_stayed(new, cup, cups, limits) }
  }

  claim every cup in cups {
    if clashes_if_stayed(new, cup, cups, limits) { result is some(day) and cup.day <= day }
  }

  if limits.recovery_days == 0 { return none }

  // A cup has recovered if another had taken its place by the first of the recovery days.
  first = new.day - limits.recovery_days
  since = cups.filter(cup => cup.day <= first).max_by(cup => cup.day).map(cup => Int(cup.day))
  near = cups.filter(
    cup => (since else first) <= cup.day < new.day
      and not is_far_from(new.at, [cup], limits.recovery_distance)
  )
  latest = try near.max_by(cup => cup.day)

  // It's too near on the first of the recovery days on which it would be in play.
  spec day: DayNumber = max(latest.day, first)
  prove every cup in cups { not latest.day < cup.day <= day }  // No cup has taken its place.
  prove clash(new, Cup { day, at: latest.at }, limits)
  prove clashes_if_stayed(new, latest, cups, limits)  // That day is the one that the claim needs.
  latest.day
}

// Whether two rows are one cup left in play: at one position, with a row for each day between them.
spec fn is_one_cup(a: Cup, b: Cup, cups: [Cup]) -> Bool {
  a.at == b.at and every day in min(a.day, b.day) + 1..max(a.day, b.day) {
    any other in cups { other.day == day and other.at == a.at }
  }
}

pub spec fn avoids_other_cups(cup: Cup, cups: [Cup], limits: Limits) -> Bool {
  every other in cups {
    is_one_cup(cup, other, cups) or not clash(cup, other, limits)
  }
}

// More cups can only join a cup's rows together, so they matter only if they're too near it.
pub proof fn distant_cups_spoil_nothing(cup: Cup, before: [Cup], after: [Cup], limits: Limits) {
  require avoids_other_cups(cup, before, limits)
  require every other in before { after.has(other) }
  require every other in after { before.has(other) or not clash(other, cup, limits) }
  claim avoids_other_cups(cup, after, limits)
}

// Judges a cup that's saved or left in play, whose own rows among `cups` don't count against it.
pub fn is_far_from_other_cups(cup: Cup, cups: [Cup], limits: Limits) -> Bool {
  claim result == avoids_other_cups(cup, cups, limits)

  holes = recovering(cups, cup.day, limits)
  days_here = Set.of(holes.filter(hole => hole.at == cup.at).map(hole => Int(hole.day)))
  (first, last) = run_around(cup.day, days_here)
  prove every day: Int {
    if (day - cup.day).abs() <= limits.recovery_days {
      days_here.has(day) == any other in cups { other.day == day and other.at == cup.at }
    }
  }

  prove every hole in holes {
    is_one_cup(cup, hole, cups) == (hole.at == cup.at and first <= hole.day <= last)
  }

  others = holes.filter(hole => not (hole.at == cup.at and first <= hole.day <= last))
  is_far_from(cup.at, others, limits.recovery_distance)
}

// The first and last of the unbroken run of `days` on either side of `day`.
fn run_around(day: Int, days: Set<Int>) -> (Int, Int) {
  claim result.0 <= day <= result.1 and not days.has(result.0 - 1) and not days.has(result.1 + 1)
  claim every other in result.0..result.1 + 1 { other == day or days.has(other) }

  var first = day, last = day
  while days.has(first - 1) { first -= 1 }
  while days.has(last + 1) { last += 1 }
  (first, last)
}
