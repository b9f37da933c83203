// The rule that a new cup stays away from holes that are still recovering.
import time { DayNumber }
import ./geometry { Distance, Point, distance_squared, length_squared }
import ./spots { Limits }

pub data Cup { day: DayNumber, at: Point }

// Whether two cups are too close in both time and place. It doesn't matter which came first, so a
// cup that's booked for a later day is protected too.
pub spec fn clash(a: Cup, b: Cup, limits: Limits) -> Bool {
  (a.day - b.day).abs() <= limits.recovery_days
    and length_squared(a.at.x - b.at.x, a.at.y - b.at.y)
      < limits.recovery_distance * limits.recovery_distance
}

pub spec fn avoids(cup: Cup, others: [Cup], limits: Limits) -> Bool {
  every other in others { not clash(cup, other, limits) }
}

// The cups that a new one on this day has to stay away from.
pub fn recovering(cups: [Cup], day: DayNumber, limits: Limits) -> List<Cup> {
  claim every at: Point {
    is_far_from(at, result, limits.recovery_distance) == avoids(Cup { day, at }, cups, limits)
  }

  cups.filter(cup => (day - cup.day).abs() <= limits.recovery_days)
}

pub fn is_far_from(at: Point, cups: [Cup], distance: Distance) -> Bool {
  cups.all(cup => distance_squared(at, cup.at) >= distance * distance)
}
