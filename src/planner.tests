import ./samples { at, level_green, usual }

// With the usual limits, this green's only usable spot is its middle.
const middle = at(2000, 2000)

fn outcomes(recorded: [Cup], days: Int, limits: Limits = usual) -> List<Outcome> {
  plan(level_green(4), limits, recorded, 1, days).map(entry => entry.outcome)
}

test "a spot that the plan chose rests for all the days of recovery" {
  expect outcomes([], 5, Limits { ..usual, recovery_days: 2 })
    == [:cut(middle), :no_spot, :no_spot, :cut(middle), :no_spot]
}

test "a recorded cup rests as long, in whatever order the cups are listed" {
  recorded = [Cup { day: -6, at: middle }, Cup { day: -300, at: middle }]
  expect outcomes(recorded, 2) == [:no_spot, :cut(middle)]
  expect outcomes(recorded.reversed(), 2) == [:no_spot, :cut(middle)]
}

test "exactly the spacing is enough" {
  expect outcomes([Cup { day: 0, at: at(2900, 3200) }], 1) == [:cut(middle)]
  expect outcomes([Cup { day: 0, at: at(2900, 3199) }], 1) == [:no_spot]
}

test "turf is left to recover in time for a booked cup" {
  expect outcomes([Cup { day: 8, at: middle }], 1) == [:no_spot]
  expect outcomes([Cup { day: 9, at: middle }], 1) == [:cut(middle)]
}

test "a day that has a cup gets no second one" {
  expect outcomes([Cup { day: 1, at: at(0, 0) }], 2) == [:already_recorded, :cut(middle)]
}
