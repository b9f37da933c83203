// Why the obstacles to a list of spots are the rules that are responsible for a green or its third,
// and why no later day of a plan spoils a cup that was cut or left in play.
part of planner

// Whether these are just the spots that are due, each with the rules that its ground breaks.
spec fn are_the_due_spots(
  spots: [Spot],
  day: DayNumber,
  request: Request,
  rotation: Rotation?,
) -> Bool {
  each_is_due = every spot in spots {
    is_spot(request.green, spot.at)
      and is_due(Cup { day, at: spot.at }, request.green, rotation)
      and is_judged_right(spot, request.green, request.limits)
  }

  each_is_due and every at: Point {
    if is_spot(request.green, at) and is_due(Cup { day, at }, request.green, rotation) {
      any spot in spots { spot.at == at }
    }
  }
}

proof fn blame_is_right(
  obstacles: [Obstacle],
  spots: [Spot],
  holes: [Cup],
  day: DayNumber,
  request: Request,
  earlier: [Entry],
  rotation: Rotation?,
) {
  require explain(obstacles, spots, holes, request.limits.recovery_distance)
  require are_the_due_spots(spots, day, request, rotation)
  require every at: Point {
    is_far_from(at, holes, request.limits.recovery_distance)
      == is_free(Cup { day, at }, request, earlier)
  }

  claim are_responsible(obstacles, day, request, earlier, rotation)

  prove every spot in spots {
    faults_of(spot, holes, request.limits.recovery_distance)
      == faults_at(Cup { day, at: spot.at }, request, earlier)
  }
}

// Whether the rest of a stay can still be kept from `day` on, and keeping it puts the cups that
// have been left so far in the right.
spec fn is_under_way(stay: [Cup], day: Int, request: Request, entries: [Entry]) -> Bool {
  cups = once_saved(request.saved, entries)
  (every entry in entries { entry.day < day })
    and is_unbroken(stay, day, request.last, cups)
    and (every cup in stay { may_be_left(cup, request, cups + stay) })
    and leaves_only_what_may_be(entries, request, cups + stay)
}

// A cup may still be left once later cups are added, if none of them is too near it.
proof fn later_cups_spoil_nothing(cup: Cup, request: Request, before: [Cup], after: [Cup]) {
  require may_be_left(cup, request, before) and before.has(cup)
  require every other in before { after.has(other) }
  require every other in after {
    before.has(other)
      or (other.day > cup.day
        and (not clash(other, cup, request.limits)
          or avoids_other_cups(other, after, request.limits)))
  }

  claim may_be_left(cup, request, after)
}

proof fn stay_begins(stay: [Cup], day: Int, request: Request, entries: [Entry]) {
  spec cups = once_saved(request.saved, entries)

  require is_under_way([], day, request, entries)
  require is_unbroken(stay, day, request.last, cups)
  require every cup in stay { may_be_left(cup, request, cups + stay) }

  claim is_under_way(stay, day, request, entries)

  prove every entry in entries {
    if entry.outcome is :left(at) {
      may_be_left(Cup { day: entry.day, at }, request, cups + stay)
    }
  } by {
    if entry.outcome is :left(at) {
      later_cups_spoil_nothing(Cup { day: entry.day, at }, request, cups, cups + stay)
    }
  }
}

proof fn stay_goes_on(stay: [Cup], rest: [Cup], next: Entry, request: Request, entries: [Entry]) {
  require is_under_way(stay, next.day, request, entries)
  require every cup: Cup { rest.has(cup) == (stay.has(cup) and cup.day > next.day) }
  require match next.outcome {
    :already_saved => any cup in request.saved { cup.day == next.day }
    :left(at) => (every cup in request.saved { cup.day != next.day })
      and any cup in stay { cup.at == at }
    :cut(at) => stay.size == 0 and is_free(Cup { day: next.day, at }, request, entries)
    :no_spot(_) => stay.size == 0
  }

  claim is_under_way(rest, next.day + 1, request, entries + [next])

  spec before = once_saved(request.saved, entries) + stay
  spec after = once_saved(request.saved, entries + [next]) + rest
  prove if next.outcome is :left(at) { stay.has(Cup { day: next.day, at }) }
  prove every cup in before { after.has(cup) }
  prove every cup in after {
    before.has(cup) or (next.outcome is :cut(_) and next.cup() == cup)
  }

  prove every cup in stay { may_be_left(cup, request, after) } by {
    later_cups_spoil_nothing(cup, request, before, after)  // A stay's day adds no other cup.
  }

  prove every entry in entries {
    if entry.outcome is :left(at) { may_be_left(Cup { day: entry.day, at }, request, after) }
  } by {
    if entry.outcome is :left(at) {
      later_cups_spoil_nothing(Cup { day: entry.day, at }, request, before, after)
    }
  }
}

// Each cup of a plan is on good ground, and keeps away from the later ones as well as the earlier.
pub proof fn planned_cups_meet_the_limits(entries: [Entry], request: Request) {
  spec cups = once_saved(request.saved, entries)

  require leaves_only_what_may_be(entries, request, cups)
  require every index, entry in entries { is_right(entry, request, entries[..index]) }

  claim every entry in entries {
    if entry.outcome is :cut(at) {
      avoids(Cup { day: entry.day, at }, request.saved, request.limits)
    }
  }

  claim every cup in cups {
    request.saved.has(cup)
      or (is_good_ground(request.green, request.limits, cup.at)
        and avoids_other_cups(cup, cups, request.limits))
  }

  prove every index, entry in entries {
    if entry.outcome is :cut(at) {
      is_good_ground(request.green, request.limits, at)
        and is_free(Cup { day: entry.day, at }, request, entries[..index])
    }
  }

  prove every index, entry in entries {
    every other_index, other in entries {
      if entry.outcome is :cut(at) and other.outcome is :cut(other_at) and index != other_index {
        not clash(Cup { day: entry.day, at }, Cup { day: other.day, at: other_at }, request.limits)
      }
    }
  }

  prove every entry in entries {
    if entry.outcome is :cut(at) {
      avoids_other_cups(Cup { day: entry.day, at }, cups, request.limits)
    }
  } by {
    if entry.outcome is :cut(at) {
      avoiding_is_mutual(Cup { day: entry.day, at }, cups, request.limits)
    }
  }
}

proof fn avoiding_is_mutual(cup: Cup, cups: [Cup], limits: Limits) {
  require cups.has(cup)
  require every other in cups {
    other == cup or not clash(cup, other, limits) or avoids_other_cups(other, cups, limits)
  }

  claim avoids_other_cups(cup, cups, limits)
}
