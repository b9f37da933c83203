// Finds the cups that somebody would have to cut on a day when nobody cuts.
import time { DayNumber }
import ./obstacles { Rule }
import ./planner { Entry, with_planned }
import ./recovery { Cup }
import ./spots { Green, Limits }
import ./stays { rules_against_staying }
import ./terrain { Terrain }
import ./weekdays { Weekdays }

// Whether these are just the cups on the days off from `first` through `last` that are where the
// green had no cup the day before.
pub spec fn are_the_cuts_on_days_off(
  cuts: [Cup],
  days_off: Weekdays,
  cups: [Cup],
  first: Int,
  last: Int,
) -> Bool {
  every cup: Cup {
    cuts.has(cup)
      == (cups.has(cup)
        and first <= cup.day <= last
        and days_off.include(cup.day)
        and every other in cups { not (other.day == cup.day - 1 and other.at == cup.at) })
  }
}

// `cups` has the saved ones and those planned.
pub fn cuts_on_days_off(days_off: Weekdays, cups: [Cup], first: Int, last: Int) -> List<Cup> {
  claim are_the_cuts_on_days_off(result, days_off, cups, first, last)

  cups.filter(
    cup => first <= cup.day <= last
      and days_off.include(cup.day)
      and not cups.any(other => other.day == cup.day - 1 and other.at == cup.at)
  )
}

// For each day off that gets a new cup, the rules that the old one would break by staying.
pub fn reasons_for_cuts(
  entries: [Entry],
  last: DayNumber,
  days_off: Weekdays,
  green: Green,
  limits: Limits,
  saved: [Cup],
) -> Map<DayNumber, List<Rule>> {
  var reasons = Map<DayNumber, List<Rule>>()
  new_cups = entries.filter(entry => entry.outcome is :cut(_) and days_off.include(entry.day))
  if new_cups.is_empty() { return reasons }  // This saves going through the survey.

  terrain = Terrain(green.survey, limits.max_slope)
  for Entry { day, .. } in new_cups {
    cups = with_planned(saved, entries.filter(entry => entry.day < day))
    rules = rules_against_staying(day, last, days_off, green, terrain, limits, cups)
    if not rules.is_empty() { reasons[day] = rules }
  }

  reasons
}
