// Works out for how long a cup is left in play, on the days when nobody cuts.
import time { DayNumber }
import ./geometry { Point }
import ./recovery { Cup, is_far_from_other_cups }
import ./spots { Green, Limits, inspect }
import ./terrain { Terrain }
import ./weekdays { Weekdays }

// A row for each day on which the cup of the day before `first` is left in play. There are none if
// it can't be left on `first`, which has no cup yet. `cups` has the saved ones and those planned.
//
// The whole stay is judged at once. If the same position is saved for a later day, the two are one
// cup only if it's in play on every day between, and otherwise they break recovery.
pub fn stay_from(
  first: DayNumber,
  last: DayNumber,
  days_off: Weekdays,
  green: Green,
  terrain: Terrain,
  limits: Limits,
  cups: [Cup],
) -> List<Cup> {
  at = only_position(cups, first - 1) else return []
  if not (green.outline.contains(at) and inspect(green, terrain, limits, at).is_usable()) {
    return []
  }

  cut_short(longest_stay(at, first, last, days_off, cups), cups, limits)
}

// Where a day's cup is, unless it has none or several.
fn only_position(cups: [Cup], day: Int) -> Point? {
  found = try cups.first_where(cup => cup.day == day)
  if cups.all(cup => cup.day != day or cup.at == found.at) { found.at } else { none }
}

// The stay as it would be with no rule on recovery. It goes on past days that have its cup saved.
fn longest_stay(
  at: Point,
  first: DayNumber,
  last: DayNumber,
  days_off: Weekdays,
  cups: [Cup],
) -> List<Cup> {
  var stay = List<Cup>()
  for day in first..last + 1 {
    if cups.has(Cup { day, at }) { continue }

    has_other_cup = cups.any(cup => day - 1 <= cup.day <= day and cup.at != at)
    if has_other_cup or not days_off.include(day) { break }
    stay.push(Cup { day, at })
  }

  stay
}

// Ends a stay before any day that breaks recovery. This goes backward, since ending it sooner can
// part its earlier days from a saved row at the same position, and so make them break recovery too.
fn cut_short(take stay: List<Cup>, cups: [Cup], limits: Limits) -> List<Cup> {
  for index in reverse 0..stay.size {
    if not is_far_from_other_cups(stay[index], cups + copy stay, limits) { stay.truncate(index) }
  }

  stay
}
