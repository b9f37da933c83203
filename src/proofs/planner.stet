// Why the obstacles to a list of spots are the rules that are responsible for a green or its third.
part of planner

// Whether these are just the spots that are due, each with the rules that its ground breaks.
spec fn are_the_due_spots(
  spots: [Spot],
  day: DayNumber,
  green: Green,
  limits: Limits,
  rotation: Rotation?,
) -> Bool {
  each_is_due = every spot in spots {
    is_spot(green, spot.at)
      and is_due(Cup { day, at: spot.at }, green, rotation)
      and is_judged_right(spot, green, limits)
  }

  each_is_due and every at: Point {
    if is_spot(green, at) and is_due(Cup { day, at }, green, rotation) {
      any spot in spots { spot.at == at }
    }
  }
}

proof fn blame_is_right(
  obstacles: [Obstacle],
  spots: [Spot],
  holes: [Cup],
  day: DayNumber,
  green: Green,
  limits: Limits,
  recorded: [Cup],
  earlier: [Entry],
  rotation: Rotation?,
) {
  require explain(obstacles, spots, holes, limits.recovery_distance)
  require are_the_due_spots(spots, day, green, limits, rotation)
  require every at: Point {
    is_far_from(at, holes, limits.recovery_distance)
      == is_free(Cup { day, at }, recorded, earlier, limits)
  }

  claim are_responsible(obstacles, day, green, limits, recorded, earlier, rotation)

  prove every spot in spots {
    faults_of(spot, holes, limits.recovery_distance)
      == faults_at(Cup { day, at: spot.at }, green, limits, recorded, earlier)
  }
}
