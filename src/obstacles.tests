import ./samples { at, level_green, spots_of, square_green, usual }
import ./spots { Green, Limits }

fn blamed(green: Green, limits: Limits = usual, holes: [Cup] = []) -> List<List<Rule>> {
  obstacles_to(spots_of(green, limits), holes, limits.recovery_distance)
    .map(obstacle => obstacle.rules)
}

test "a rule that stops every spot is named alone" {
  expect blamed(square_green(6, (x, _) => 400 * x)) == [[:slope]]
  expect blamed(square_green(6, (_, _) => none)) == [[:unsurveyed]]
  expect blamed(level_green(3)) == [[:edge]]

  holes = [Cup { day: 0, at: at(3000, 3000) }]
  expect blamed(level_green(6), Limits { ..usual, recovery_distance: 5000 }, holes) == [[:recovery]]
}

test "rules that each stop a part of the green are all named" {
  green = square_green(10, (x, y) => if y > 5 { none } else { 400 * x })
  expect blamed(green) == [[:slope], [:unsurveyed]]
}

test "rules are named together when easing one of them wouldn't help" {
  expect blamed(square_green(3, (x, _) => 400 * x)) == [[:slope, :edge]]
}

test "each obstacle counts the spots that nothing else stops" {
  // Of 39 by 39 spots, only the middle is 2 m in, and 9 are within 15 cm of it.
  holes = [Cup { day: 0, at: at(2000, 2000) }]
  expect obstacles_to(spots_of(level_green(4), usual), holes, 150) == [
    Obstacle { rules: [:recovery], spot_count: 1 },
    Obstacle { rules: [:edge], spot_count: 39 * 39 - 9 },
  ]
}
