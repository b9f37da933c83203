// Finds the cups that somebody would have to cut on a day when nobody cuts.
import time { DayNumber }
import ./obstacles { Rule }
import ./planner { Entry, with_planned }
import ./recovery { Cup }
import ./request { Request }
import ./site { Site }
import ./stays { rules_against_staying }

// Whether these are just the cups on the days off in the plan that are where the
// green had no cup the day before.
pub spec fn are_the_cuts_on_days_off(cuts: [Cup], request: Request, cups: [Cup]) -> Bool {
  every cup: Cup {
    cuts.has(cup)
      == (cups.has(cup)
        and request.first <= cup.day <= request.last
        and request.days_off.include(cup.day)
        and every other in cups { not (other.day == cup.day - 1 and other.at == cup.at) })
  }
}

// `cups` has the saved ones and those planned.
pub fn cuts_on_days_off(request: Request, cups: [Cup]) -> List<Cup> {
  claim are_the_cuts_on_days_off(result, request, cups)

  cups.filter(
    cup => request.first <= cup.day <= request.last
      and request.days_off.include(cup.day)
      and not cups.any(other => other.day == cup.day - 1 and other.at == cup.at)
  )
}

// For each day off that gets a new cup, the rules that the old one would break by staying.
pub fn reasons_for_cuts(entries: [Entry], site: Site) -> Map<DayNumber, List<Rule>> {
  request = site.request
  var reasons = Map<DayNumber, List<Rule>>()
  new_cups =
    entries.filter(entry => entry.outcome is :cut(_) and request.days_off.include(entry.day))
  for Entry { day, .. } in new_cups {
    cups = with_planned(request.saved, entries.filter(entry => entry.day < day))
    rules = rules_against_staying(day, site, cups)
    if not rules.is_empty() { reasons[day] = rules }
  }

  reasons
}
