import random
import ./approach { Approach }
import ./samples { at, level_green, usual }
import ./spots { Limits }

// Plans a level square green of `size` metres.
fn plan_level(
  size: Size,
  limits: Limits,
  saved: [Cup],
  first: DayNumber,
  last: DayNumber,
  rotation: Rotation? = none,
) -> List<Entry> {
  request = Request { green: level_green(size), limits, saved, first, last, rotation }
  plan(Site(request))
}

// With the usual limits, a 4 m green's only usable spot is its middle.
const middle = at(2000, 2000)

// What the plan says while that spot recovers. The others are all too near the edge, and 824 of
// them are far enough from the hole.
const resting: Outcome = :no_spot([
  Obstacle { rules: [:recovery], spot_count: 1 },
  Obstacle { rules: [:edge], spot_count: 824 },
])

fn outcomes(saved: [Cup], days: Int, limits: Limits = usual) -> List<Outcome> {
  plan_level(4, limits, saved, 1, days).map(entry => entry.outcome)
}

test "a spot that the plan chose rests for all the days of recovery" {
  expect outcomes([], 5, Limits { ..usual, recovery_days: 2 })
    == [:cut(middle), resting, resting, :cut(middle), resting]
}

test "a recorded cup rests as long, in whatever order the cups are listed" {
  saved = [Cup { day: -6, at: middle }, Cup { day: -300, at: middle }]
  expect outcomes(saved, 2) == [resting, :cut(middle)]
  expect outcomes(saved.reversed(), 2) == [resting, :cut(middle)]
}

test "exactly the distance is enough" {
  expect outcomes([Cup { day: 0, at: at(2900, 3200) }], 1) == [:cut(middle)]
  expect outcomes([Cup { day: 0, at: at(2900, 3199) }], 1)[0] is :no_spot(_)
}

test "turf is left to recover in time for a booked cup" {
  expect outcomes([Cup { day: 8, at: middle }], 1) == [resting]
  expect outcomes([Cup { day: 9, at: middle }], 1) == [:cut(middle)]
}

test "a day that has a cup gets no second one" {
  expect outcomes([Cup { day: 1, at: at(0, 0) }], 2) == [:already_saved, :cut(middle)]
}

test "a cup goes far from the last one, even when no rule asks for that" {
  limits = Limits { ..usual, recovery_distance: 0, recovery_days: 0 }
  entries = plan_level(10, limits, [Cup { day: 0, at: at(3000, 3000) }], 1, 1)
  expect entries[0].outcome == :cut(at(8000, 8000))
}

test "of equally worn spots, the one with the least y wins, and then the least x" {
  expect plan_level(6, usual, [], 1, 1)[0].outcome == :cut(at(2000, 2000))

  // These leave two opposite corners tied.
  saved = [Cup { day: 0, at: at(2000, 2000) }, Cup { day: 0, at: at(4000, 4000) }]
  expect plan_level(6, usual, saved, 1, 1)[0].outcome == :cut(at(4000, 2000))
}

// Each of these maps a green of 6 m onto itself.
type Symmetry = mirror_x | mirror_y | diagonal | half_turn

fn Symmetry.image_of(self, point: Point) -> Point {
  match self {
    :mirror_x => at(6000 - point.x, point.y)
    :mirror_y => at(point.x, 6000 - point.y)
    :diagonal => at(point.y, point.x)
    :half_turn => at(6000 - point.x, 6000 - point.y)
  }
}

const no_recovery = Limits { ..usual, recovery_distance: 0 }

test "on a symmetric green the first of two twin spots wins, in any order of cups" (seed: u64) {
  var rng = random.new(seed), saved = List<Cup>()
  symmetry = each(Symmetry.all)
  for _ in 0..[2, 5, 200][rng.below(3)] {
    // Some are saved on the plan's first days. Two cups wear as much as one that's 30 days newer.
    day = rng.below(6) - [3, 3, 300][rng.below(3)]
    cup = Cup { day, at: at(rng.below(6001), rng.below(6001)) }
    twin = Cup { day, at: symmetry.image_of(cup.at) }
    older = Cup { ..twin, day: day - 30 }
    saved.extend(if day < 0 and rng.below(4) == 0 { [cup, older, older] } else { [cup, twin] })
  }

  entries = plan_level(6, no_recovery, saved, 0, 5)
  chosen = entries.filter_map(entry => entry.cup())[0].at
  twin = symmetry.image_of(chosen)
  expect (chosen.y, chosen.x) <= (twin.y, twin.x)

  rng.shuffle(edit saved)
  expect plan_level(6, no_recovery, saved, 0, 5) == entries
}

test "a spot that's less worn by a hair doesn't tie" {
  // The old cup is a millimetre off the middle, and 50 m away.
  (x, farther) = each((2999, 4000), (3001, 2000))
  saved = [Cup { day: 0, at: at(3000, 2000) }, Cup { day: -200, at: at(x, -50_000) }]
  expect plan_level(6, no_recovery, saved, 1, 1)[0].outcome == :cut(at(farther, 4000))
}

test "a patch that was used heavily is passed over after it has recovered" {
  saved = List.filled_by(20, index => Cup { day: -30 - index, at: at(2000 + 100 * index, 2000) })
  for entry in plan_level(10, usual, saved, 1, 5) {
    expect entry.outcome is :cut(cup) and is_far_from(cup, saved, 3000)
  }
}

test "a season's cups are shared among all parts of the green" {
  // The usable ground is 12 m square. Each ninth of it would get 20 cups in an even share.
  var counts = List.filled(9, 0)
  for entry in plan_level(16, usual, [], 1, 180) {
    :cut(cup) = entry.outcome else panic("there's room every day")
    counts[(cup.x - 2000) / 4001 + (cup.y - 2000) / 4001 * 3] += 1
  }

  expect counts.all(count => 12 <= count <= 28)
}

// It's due front on day 1.
const rotating = Rotation { approach: Approach { x: 0, y: 1000 }, place: 1 }

test "of equally worn spots in the due third, the least y wins, and then the least x" {
  entries = [1, 2, 3].map(day => plan_level(9, usual, [], day, day, rotating)[0])
  expect entries.map(entry => entry.outcome)
    == [2000, 3000, 6100].map(y => Outcome.cut(at(2000, y)))
}

test "a rotated season's cups still move around each third" {
  var counts = List.filled(9, 0)
  for entry in plan_level(18, usual, [], 1, 180, rotating) {
    :cut(cup) = entry.outcome else panic("there's room every day")
    expect entry.miss is none
    counts[(cup.x - 2000) / 4667 + (entry.day - 1) % 3 * 3] += 1
  }

  expect counts.all(count => 12 <= count <= 28)
}
