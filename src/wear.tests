import random
import ./samples { at }

fn is_close(a: F64, b: F64) -> Bool { (a - b).abs() < 1e-12 }

test "wear halves in 30 days, and falls to a quarter at 1 m" {
  wear = Wear([at(0, 0), at(600, 800)], [Cup { day: 70, at: at(0, 0) }], 100)
  expect is_close(wear.scores[0], 0.5) and is_close(wear.scores[1], 0.125)
}

test "cups that are yet to come, or over a year old, leave no wear" {
  expect Wear([at(0, 0)], [Cup { day: each(-366, 0, 1), at: at(0, 0) }], 0).scores == [0.0]
}

test "a cup that's just a year old still leaves some" {
  expect Wear([at(0, 0)], [Cup { day: -365, at: at(0, 0) }], 0).scores[0] > 0.0
}

test "passing the days one by one gives the same wear as starting after them" {
  points = [at(0, 0), at(2500, 0)]
  cups = [Cup { day: -9, at: at(0, 700) }, Cup { day: 1, at: at(2000, 0) }]
  var wear = Wear(points, cups, 0)
  for day in 0..4 {
    wear.pass_day(cups.filter(cup => cup.day == day).map(cup => cup.at))
  }

  for index, score in Wear(points, cups, 4).scores { expect is_close(wear.scores[index], score) }
}

test "the order of the cups doesn't change a score, even in its last digit" (seed: u64) {
  var rng = random.new(seed)
  var cups = List.filled_by(12, _ => Cup { day: -rng.below(3), at: at(rng.below(9000), 0) })
  points = List.filled_by(9, index => at(1000 * index, 500))
  scores = List.filled_by(2, _ => {
    rng.shuffle(edit cups)
    var wear = Wear(points, cups, 0)
    wear.pass_day(cups.filter(cup => cup.day == 0).map(cup => cup.at))
    copy wear.scores
  })

  expect scores[0] == scores[1]
}
