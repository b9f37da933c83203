// Chooses a green's cups, one day after another.
import time { DayNumber }
import ./cuts { DayOffCut, cut_between, is_marked }
import ./geometry { Distance, Point }
import ./obstacles {
  Faults, Obstacle, Rule, as_faults, explain, faults_of, is_less_than, is_part_of, obstacles_to,
}
import ./outline { keeps_clear }
import ./recovery { Cup, avoids, avoids_other_cups, clash, is_far_from, recovering }
import ./request { Request }
import ./site { Site }
import ./spots { Green, Limits, Spot, is_good_ground, is_judged_right, is_spot, suits }
import ./stays { Stay, is_unbroken, may_be_left, stay_from }
import ./survey { is_gentle, is_surveyed }
import ./thirds { Extent, Rotation, Third, extent_of }
import ./wear { Wear }

part proofs/planner

pub type Outcome = cut(Point) | left(Point) | already_saved | no_spot(List<Obstacle>)

// The third that was due, and the rules that left it with no spot.
pub data Miss { due: Third, obstacles: List<Obstacle> }

// A green's day.
pub data Entry {
  day: DayNumber,
  outcome: Outcome,
  miss: Miss? = none,  // if its new cup is outside the third that was due
  day_off_cut: DayOffCut? = none,
}

pub fn Entry.cup(self) -> Cup? {
  if @outcome is :cut(at) | :left(at) { Cup { day: @day, at } } else { none }
}

pub fn left_cups(entries: [Entry]) -> List<Cup> {
  claim every cup: Cup {
    result.has(cup)
      == any entry in entries { entry.day == cup.day and entry.outcome == :left(cup.at) }
  }

  entries.filter(entry => entry.outcome is :left(_)).filter_map(entry => entry.cup())
}

// What the record would hold if these entries were saved.
pub spec fn once_saved(saved: [Cup], planned: [Entry]) -> [Cup] {
  saved + planned.filter_map(entry => entry.cup())
}

pub fn with_planned(saved: [Cup], planned: [Entry]) -> List<Cup> {
  claim result == once_saved(saved, planned)

  saved + planned.filter_map(entry => entry.cup())
}

// Whether a cup avoids the saved cups, and those in some entries of a plan.
pub spec fn is_free(cup: Cup, request: Request, planned: [Entry]) -> Bool {
  limits = request.limits
  avoids(cup, request.saved, limits) and every entry in planned {
    if entry.outcome is :cut(at) | :left(at) { not clash(cup, Cup { day: entry.day, at }, limits) }
  }
}

// The rules that a cup would break, after the `earlier` entries of a plan.
spec fn faults_at(cup: Cup, request: Request, earlier: [Entry]) -> Faults {
  Request { green, limits, .. } = request
  Faults {
    recovery: not is_free(cup, request, earlier),
    slope: not is_gentle(green.survey, cup.at, limits.slope_radius, limits.max_slope),
    unsurveyed: not is_surveyed(green.survey, cup.at, limits.slope_radius),
    edge: not keeps_clear(green.outline, cup.at, limits.edge),
  }
}

// Whether a cup is in the third that's due on its day. With no rotation, the whole green is due.
spec fn is_due(cup: Cup, green: Green, rotation: Rotation?) -> Bool {
  some(turn) = rotation else return true
  extent_of(green.outline, turn.approach).third_at(cup.at) == turn.due_on(cup.day)
}

// Whether the obstacles are the sets of rules that are responsible for a day with no spot that's
// due. Each is all that stops one of those spots, no smaller part of it is, and every one of those
// spots is stopped by one of them. `rotation` is the request's for a third, or none for the green.
spec fn are_responsible(
  obstacles: [Obstacle],
  day: DayNumber,
  request: Request,
  earlier: [Entry],
  rotation: Rotation?,
) -> Bool {
  opaque
  green = request.green
  each_stops_a_spot = every obstacle in obstacles {
    any at: Point {
      is_spot(green, at)
        and is_due(Cup { day, at }, green, rotation)
        and faults_at(Cup { day, at }, request, earlier) == as_faults(obstacle.rules)
    }
  }

  each_stops_a_spot and every at: Point {
    faults = faults_at(Cup { day, at }, request, earlier)
    if is_spot(green, at) and is_due(Cup { day, at }, green, rotation) {
      (any obstacle in obstacles { is_part_of(as_faults(obstacle.rules), faults) })
        and every obstacle in obstacles { not is_less_than(faults, as_faults(obstacle.rules)) }
    }
  }
}

// Whether a new cup is in its due third, or else no spot there qualifies and the entry says why.
spec fn follows_rotation(entry: Entry, request: Request, earlier: [Entry]) -> Bool {
  Request { green, limits, rotation, .. } = request
  day = entry.day
  :cut(chosen) = entry.outcome else return entry.miss is none
  some(miss) = entry.miss else return is_due(Cup { day, at: chosen }, green, rotation)
  some(turn) = rotation else return false
  miss.due == turn.due_on(day)
    and are_responsible(miss.obstacles, day, request, earlier, rotation)
    and every at: Point {
      not (is_due(Cup { day, at }, green, rotation)
        and suits(green, limits, at)
        and is_free(Cup { day, at }, request, earlier))
    }
}

// Whether an entry says what the greenkeeper's rules call for, after the `earlier` ones.
pub spec fn is_right(entry: Entry, request: Request, earlier: [Entry]) -> Bool {
  Request { green, limits, saved, .. } = request
  has_cup = any cup in saved { cup.day == entry.day }
  follows_rotation(entry, request, earlier) and match entry.outcome {
    :already_saved => has_cup
    :left(_) => not has_cup
    :cut(at) => not has_cup
      and suits(green, limits, at)
      and is_free(Cup { day: entry.day, at }, request, earlier)
    :no_spot(obstacles) => not has_cup
      and are_responsible(obstacles, entry.day, request, earlier, none)
      and every at: Point {
        not (suits(green, limits, at) and is_free(Cup { day: entry.day, at }, request, earlier))
      }
  }
}

// Whether each cup that's left in play may be, given all of the green's `cups`.
pub spec fn leaves_only_what_may_be(entries: [Entry], request: Request, cups: [Cup]) -> Bool {
  every entry in entries {
    if entry.outcome is :left(at) { may_be_left(Cup { day: entry.day, at }, request, cups) }
  }
}

// Whether a day is planned afresh only if it has no cup that may be left, after the `earlier`
// entries.
pub spec fn leaves_what_it_can(entry: Entry, request: Request, earlier: [Entry]) -> Bool {
  entry.outcome is :left(_) | :already_saved or every at: Point {
    not may_be_left(Cup { day: entry.day, at }, request, once_saved(request.saved, earlier))
  }
}

// Whether the entry marks just those of a day off's cups, saved or planned, that are where the
// green had no cup the day before.
pub spec fn marks_its_cuts(entry: Entry, request: Request, earlier: [Entry]) -> Bool {
  every at: Point {
    cup = Cup { day: entry.day, at }
    is_marked(entry.day_off_cut, at)
      == (request.days_off.include(cup.day)
        and (request.saved.has(cup) or entry.cup() == cup)
        and not has_cup_at(at, cup.day - 1, once_saved(request.saved, earlier)))
  }
}

spec fn has_cup_at(at: Point, day: Int, cups: [Cup]) -> Bool {
  any cup in cups { cup.day == day and cup.at == at }
}

// Returns an entry for each day of the site's request.
pub fn plan(site: Site) -> List<Entry> {
  claim result.size == site.request.last - site.request.first + 1
  claim every index, entry in result {
    entry.day == site.request.first + index
      and is_right(entry, site.request, result[..index])
      and leaves_what_it_can(entry, site.request, result[..index])
      and marks_its_cuts(entry, site.request, result[..index])
  }

  claim leaves_only_what_may_be(result, site.request, once_saved(site.request.saved, result))

  request = site.request
  Request { green, limits, saved, first, last, days_off, .. } = request
  spots = site.spots()
  var entries = List<Entry>()
  var stay = List<Cup>()
  var yesterday = positions_on(first - 1, saved)
  var wear = Wear(usable_points(spots), saved, first)
  for day in first..last + 1 {
    // Wear changes the scores, but never which points there are to choose from.
    invariant every at: Point { wear.points.has(at) == suits(green, limits, at) }

    // An entry depends only on those before it, so a later one can't spoil it.
    invariant every index, entry in entries {
      entry.day == first + index
        and is_right(entry, request, entries[..index])
        and leaves_what_it_can(entry, request, entries[..index])
        and marks_its_cuts(entry, request, entries[..index])
    }

    // But a cup that's left may count on the rest of its stay, which is kept until it's used up.
    invariant is_under_way(stay, day, request, entries)
    invariant every at: Point {
      yesterday.has(at) == has_cup_at(at, day - 1, once_saved(saved, entries))
    }

    var today = positions_on(day, saved), old_cup_breaks = List<Rule>()
    if today.is_empty() and stay.is_empty() and days_off.include(day) {
      Stay { rows, broken } = stay_from(day, site, with_planned(saved, entries))
      stay = rows
      old_cup_breaks = broken
      proof stay_begins(stay, day, request, entries)
    }

    var entry = if not today.is_empty() {
      Entry { day, outcome: :already_saved }
    } else if stay.first() is some(cup) {
      Entry { day, outcome: :left(cup.at) }
    } else {
      plan_day(day, request, entries, spots, wear)
    }

    if entry.cup() is some(cup) { today.push(cup.at) }
    if days_off.include(day) {
      entry.day_off_cut = cut_between(yesterday, today, old_cup_breaks)
    }

    spec (earlier, whole, next) = (entries, stay, entry)
    entries.push(entry)
    stay.retain(cup => cup.day > day)
    proof stay_goes_on(whole, stay, next, request, earlier)
    wear.pass_day(today)
    yesterday = today
  }

  entries
}

fn positions_on(day: Int, cups: [Cup]) -> List<Point> {
  claim every at: Point { result.has(at) == has_cup_at(at, day, cups) }
  claim result.is_empty() == every cup in cups { cup.day != day }

  cups.filter(cup => cup.day == day).map(cup => cup.at)
}

// Plans a day that has no saved cup. It tries the third that's due, and then the whole green.
fn plan_day(
  day: DayNumber,
  request: Request,
  earlier: [Entry],
  spots: [Spot],
  wear: Wear,
) -> Entry {
  proved require every cup in request.saved { cup.day != day }
  proved require are_the_due_spots(spots, day, request, none)
  proved require every at: Point {
    wear.points.has(at) == suits(request.green, request.limits, at)
  }

  claim result.day == day and is_right(result, request, earlier)
  claim result.day_off_cut is none

  Request { green, limits, rotation, .. } = request
  holes = holes_to_avoid(day, request, earlier)
  distance = limits.recovery_distance
  var miss: Miss? = none
  if rotation is some(turn) {
    (extent, due) = (Extent(green.outline, turn.approach), turn.due_on(day))
    best = wear.least_worn(at => extent.third_at(at) == due and is_far_from(at, holes, distance))
    if best is some(at) { return Entry { day, outcome: :cut(at) } }

    in_third = spots.filter(spot => extent.third_at(spot.at) == due)
    obstacles = obstacles_to(in_third, holes, distance)
    proof blame_is_right(obstacles, in_third, holes, day, request, earlier, rotation)
    miss = Miss { due, obstacles }
  }

  best = wear.least_worn(at => is_far_from(at, holes, distance))
  if best is some(at) { return Entry { day, outcome: :cut(at), miss } }

  obstacles = obstacles_to(spots, holes, distance)
  proof blame_is_right(obstacles, spots, holes, day, request, earlier, none)
  Entry { day, outcome: :no_spot(obstacles) }
}

fn usable_points(spots: [Spot]) -> List<Point> {
  claim every at: Point {
    result.has(at) == any spot in spots { spot.at == at and spot.is_usable() }
  }

  spots.filter(spot => spot.is_usable()).map(spot => spot.at)
}

fn holes_to_avoid(day: DayNumber, request: Request, planned: [Entry]) -> List<Cup> {
  claim every at: Point {
    is_far_from(at, result, request.limits.recovery_distance)
      == is_free(Cup { day, at }, request, planned)
  }

  recovering(with_planned(request.saved, planned), day, request.limits)
}
