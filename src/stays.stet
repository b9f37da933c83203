// Works out for how long a cup is left in play, on the days when nobody cuts.
import time { DayNumber }
import ./geometry { Point }
import ./obstacles { Rule }
import ./recovery { Cup, avoids_other_cups, is_far_from_other_cups }
import ./request { Request }
import ./site { Site }
import ./spots { Limits, is_good_ground }

// Whether the day before had a cup at this very position, and no other.
pub spec fn is_yesterdays(cup: Cup, cups: [Cup]) -> Bool {
  (any other in cups { other.day == cup.day - 1 }) and every other in cups {
    if other.day == cup.day - 1 { other.at == cup.at }
  }
}

pub spec fn may_be_left(cup: Cup, request: Request, cups: [Cup]) -> Bool {
  Request { green, limits, .. } = request
  request.days_off.include(cup.day)
    and is_yesterdays(cup, cups)
    and is_good_ground(green, limits, cup.at)
    and avoids_other_cups(cup, cups, limits)
}

// Whether the rows keep a position in play from `first` on, and fall on days that have no cup.
pub spec fn is_unbroken(stay: [Cup], first: Int, last: Int, cups: [Cup]) -> Bool {
  every cup in stay {
    first <= cup.day <= last
      and (every other in cups { other.day != cup.day })
      and (every other in stay { other.at == cup.at })
      and every day in first..cup.day {
        any other in cups + stay { other.day == day and other.at == cup.at }
      }
  }
}

// A row for each day on which a cup is left in play. If there are none, `broken` has the rules that
// it would break by staying, unless there's no one cup to leave.
pub data Stay { rows: List<Cup> = [], broken: List<Rule> = [] }

// The stay of the cup of the day before `first`, which has no cup yet. `cups` has the saved ones
// and those planned.
//
// The whole stay is judged at once. If the same position is saved for a later day, the two are one
// cup only if it's in play on every day between, and otherwise they break recovery.
pub fn stay_from(first: DayNumber, site: Site, cups: [Cup]) -> Stay {
  proved require first <= site.request.last and every cup in cups { cup.day != first }
  claim is_unbroken(result.rows, first, site.request.last, cups)
  claim every cup in result.rows { may_be_left(cup, site.request, cups + result.rows) }
  claim if result.rows.is_empty() {
    every at: Point { not may_be_left(Cup { day: first, at }, site.request, cups) }
  }

  Request { green, limits, .. } = site.request
  at = only_position(cups, first - 1) else return Stay {}
  rows = end_before_any_clash(longest_stay(at, first, site.request, cups), cups, limits)
  if not rows.is_empty() and green.outline.contains(at) and site.inspect(at).is_usable() {
    return Stay { rows }
  }

  Stay { broken: site.rules_broken(Cup { day: first, at }, cups + rows) }
}

// Where a day's cup is, unless it has none or several.
fn only_position(cups: [Cup], day: Int) -> Point? {
  claim every at: Point {
    (result == at)
      == ((any cup in cups { cup.day == day }) and every cup in cups {
        if cup.day == day { cup.at == at }
      })
  }

  found = try cups.first_where(cup => cup.day == day)
  if cups.all(cup => cup.day != day or cup.at == found.at) { found.at } else { none }
}

spec fn is_in_order(stay: [Cup]) -> Bool {
  every later in 0..stay.size {
    every earlier in 0..later { stay[earlier].day < stay[later].day }
  }
}

// The stay as it would be with no rule on recovery. It goes on past days that have its cup saved.
fn longest_stay(at: Point, first: DayNumber, request: Request, cups: [Cup]) -> List<Cup> {
  proved require first <= request.last and every cup in cups { cup.day != first }
  proved require is_yesterdays(Cup { day: first, at }, cups)
  claim is_unbroken(result, first, request.last, cups) and is_in_order(result)
  claim every cup in result {
    cup.at == at and request.days_off.include(cup.day) and every other in cups {
      if other.day == cup.day - 1 { other.at == at }
    }
  }

  claim if request.days_off.include(first) { result.first() == Cup { day: first, at } }

  var stay = List<Cup>()
  for day in first..request.last + 1 {
    invariant every cup in stay {
      first <= cup.day < day
        and cup.at == at
        and request.days_off.include(cup.day)
        and every other in cups {
          other.day != cup.day and if other.day == cup.day - 1 { other.at == at }
        }
    }

    invariant every earlier in first..day {
      any other in cups + stay { other.day == earlier and other.at == at }
    }

    if cups.has(Cup { day, at }) { continue }

    has_other_cup = cups.any(cup => day - 1 <= cup.day <= day and cup.at != at)
    if has_other_cup or not request.days_off.include(day) { break }
    stay.push(Cup { day, at })
  }

  stay
}

// Ends a stay before any day that breaks recovery. This goes backward, since ending it sooner can
// part its earlier days from a saved row at the same position, and so make them break recovery too.
fn end_before_any_clash(take stay: List<Cup>, cups: [Cup], limits: Limits) -> List<Cup> {
  claim result.size <= (old stay).size and result == (old stay)[..result.size]
  claim every cup in result { avoids_other_cups(cup, cups + result, limits) }
  claim if result.is_empty() and (old stay).size > 0 {
    any size in 1..(old stay).size + 1 {
      not avoids_other_cups((old stay)[0], cups + (old stay)[..size], limits)
    }
  }

  for index in reverse 0..stay.size {
    if not is_far_from_other_cups(stay[index], cups + copy stay, limits) { stay.truncate(index) }
  }

  stay
}
