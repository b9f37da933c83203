// Scores how worn the turf is. Wear only ranks the spots that meet every rule, so unlike the rules,
// it can use floats.
import time { DayNumber }
import ./geometry { Point, distance_squared }
import ./recovery { Cup }

// A cup's wear halves in this many days.
const half_life_days = 30.0

// By this age, under a 4,000th of a cup's wear is left, so a long record needn't slow the plan.
const forgotten_after_days = 365

// At this many millimetres from a cup, its wear is a quarter of what it is at the cup.
const traffic_radius = 1000.0

// `scores` has the wear at each of `points`, on one day.
pub type Wear { pub readonly points: List<Point>, pub readonly scores: List<F64> }

// The wear on `day` from the cups before it.
pub fn Wear.new(take points: List<Point>, cups: [Cup], day: DayNumber) -> Wear {
  var wear = Wear { scores: List.filled(points.size, 0.0), points }
  for cup in cups {
    age = day - cup.day
    if 0 < age <= forgotten_after_days { wear.add(cup.at, share_left(age)) }
  }

  wear
}

// Moves on to the next day, after one on which these cups were in play.
pub fn Wear.pass_day(edit self, cups: [Point]) {
  for cup in cups { @add(cup, 1.0) }

  share = share_left(1)
  for edit score in @scores { score *= share }
}

fn Wear.add(edit self, cup: Point, weight: F64) {
  for index, point in @points {
    @scores[index] += weight * traffic(distance_squared(point, cup))
  }
}

fn share_left(age_days: Int) -> F64 { F64.pow(0.5, F64(age_days) / half_life_days) }

// Traffic falls with the fourth power of distance. It never reaches 0, so among untouched spots the
// farthest wins. With a slower fall, the cups would crowd against the edge of the usable ground.
fn traffic(squared_distance: Int) -> F64 {
  spread = 1.0 + F64(squared_distance) / (traffic_radius * traffic_radius)
  1.0 / (spread * spread)
}
