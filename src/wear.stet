// Scores how worn the turf is, and picks the least worn spot. Wear only ranks the spots that meet
// every rule, so unlike the rules, it can use floats.
import time { DayNumber }
import ./geometry { Point, distance_squared }
import ./recovery { Cup }

// A cup's wear halves in this many days.
const half_life_days = 30.0

// By this age, under a 4,000th of a cup's wear is left, so a long record needn't slow the plan.
const forgotten_after_days = 365

// At this many millimetres from a cup, its wear is a quarter of what it is at the cup.
const traffic_radius = 1000.0

// Working out one cup's wear at a point loses no more than this many roundings would.
const roundings_in_a_term = 20

// `scores` has the wear at each of `points`, on one day. Cups are added in a fixed order, so that
// the order of the record can't change how a score is rounded.
pub type Wear {
  pub readonly points: List<Point>,
  scores: List<F64>,
  roundings: Size = roundings_in_a_term,  // the most that any score has been through
}

// The wear on `day` from the cups before it.
pub fn Wear.new(take points: List<Point>, cups: [Cup], day: DayNumber) -> Wear {
  var wear = Wear { scores: List.filled(points.size, 0.0), points }
  for cup in cups.sorted_by(cup => (cup.day, cup.at.y, cup.at.x)) {
    age = day - cup.day
    if 0 < age <= forgotten_after_days { wear.add(cup.at, share_left(age)) }
  }

  wear
}

// Moves on to the next day, after one on which these cups were in play.
pub fn Wear.pass_day(edit self, cups: [Point]) {
  for cup in cups.sorted_by(cup => (cup.y, cup.x)) { @add(cup, 1.0) }

  share = share_left(1)
  for edit score in @scores { score *= share }
  @roundings += 3  // The share may be off by two, and the product by one.
}

// Picks the least worn point that's open, or the first of several that tie.
pub fn Wear.least_worn(self, is_open: fn(Point) -> Bool) -> Point? {
  claim match result {
    some(at) => @points.has(at) and is_open(at)
    none => every at in @points { not is_open(at) }
  }

  // This goes backward, so that a point that ties with the least worn so far takes its place.
  var best: Point? = none, limit = F64.infinity()
  for index, at in reverse @points {
    score = @scores[index]
    if (best is none or score <= limit) and is_open(at) {
      best = at
      limit = min(limit, @greatest_tie(score))
    }
  }

  best
}

// The greatest score that may stand for the same wear as this one. Equally worn points add up their
// terms in different orders, and each rounding can move either score by half an epsilon.
fn Wear.greatest_tie(self, score: F64) -> F64 { score * (1.0 + F64(@roundings) * F64.epsilon()) }

fn Wear.add(edit self, cup: Point, weight: F64) {
  for index, point in @points {
    @scores[index] += weight * traffic(distance_squared(point, cup))
  }

  @roundings += 1
}

fn share_left(age_days: Int) -> F64 { F64.pow(0.5, F64(age_days) / half_life_days) }

// Traffic falls with the fourth power of distance. It never reaches 0, so among untouched spots the
// farthest wins. With a slower fall, the cups would crowd against the edge of the usable ground.
fn traffic(squared_distance: Int) -> F64 {
  spread = 1.0 + F64(squared_distance) / (traffic_radius * traffic_radius)
  1.0 / (spread * spread)
}
