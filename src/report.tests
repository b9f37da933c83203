import ./fields { read_point }
import ./planner { Outcome }
import ./request { Request }
import ./samples { at, square_green, usual }
import ./warnings { about_plan }

fn plan_of(name: Str, outcomes: [Outcome]) -> GreenPlan {
  entries = List.filled_by(outcomes.size, day => Entry { day, outcome: outcomes[day] })
  green = square_green(20, (x, _) => 125 * x)
  GreenPlan {
    name,
    request: Request { green, limits: usual, saved: [], first: 0, last: outcomes.size - 1 },
    entries,
    breaches: [],
  }
}

const crowded: Outcome = :no_spot([
  Obstacle { rules: [:recovery], spot_count: 1 },
  Obstacle { rules: [:slope, :edge], spot_count: 1200 },
])

test "the table lists each day's greens together" {
  plans = [
    plan_of("1", [:cut(at(12_300, 4000)), crowded]),
    plan_of("2", [:already_saved, :cut(at(-100, 0))]),
  ]
  expect position_table(plans, usual) == """
    date        green  x (m)  y (m)  slope
    1970-01-01  1       12.3    4.0  1.25%
    1970-01-01  2          -      -      -  already in cups.csv
    1970-01-02  1          -      -      -  no spot qualifies: recovery, slope + edge
    1970-01-02  2       -0.1    0.0  1.25%

    """
}

test "an explanation gives each rule's limit, once for a run of days" {
  unsurveyed: Outcome = :no_spot([Obstacle { rules: [:unsurveyed], spot_count: 2 }])
  plan = plan_of("7", [crowded, crowded, :cut(at(0, 0)), unsurveyed, :no_spot([])])
  expect about_plan(plan).map(warning => warning_text(warning, usual)).join("\n") == """
    green 7, 1970-01-01 to 1970-01-02: no spot qualifies
      1 spot fails only on recovery (under 1.5 m from another cup within 7 days)
      1,200 spots fail only on slope (over 3% within 1 m) and edge (under 2 m from the outline)
    green 7, 1970-01-04: no spot qualifies
      2 spots fail only on unsurveyed (ground of unknown height within 1 m)
    green 7, 1970-01-05: no spot qualifies
      edge: the outline is too small to hold any spot
    """
}

test "a position has as many decimals as it needs, and at least one" {
  expect [5000, 4200, 4250, 4001, -50, -1, 0].map(millimetres => position(millimetres)).join(" ")
    == "5.0 4.2 4.25 4.001 -0.05 -0.001 0.0"
}

test "a printed position is read back from cups.csv as the very same" (point: Point) {
  expect read_point(position(point.x), position(point.y), 1) == point
}
