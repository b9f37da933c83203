// Finds the rules that a cup breaks where it already is. That's asked of each saved cup on the days
// of a plan, and of a cup that might be left in play. Since it was chosen, a hole may have been cut
// beside it, or the survey or a limit may have changed.
import ./cups_file { Row }
import ./obstacles { Faults, Rule, as_faults }
import ./outline { encloses, keeps_clear }
import ./recovery { Cup, avoids_other_cups, is_far_from_other_cups }
import ./request { Request }
import ./spots { Green, Limits, inspect }
import ./survey { is_gentle, is_surveyed }
import ./terrain { Terrain }

// A row of cups.csv, and the rules that its cup breaks.
pub data Breach { row: Row, rules: List<Rule> }

// The rules that a cup breaks, when `cups` has the green's saved ones and any that are planned.
spec fn faults_among(cup: Cup, green: Green, limits: Limits, cups: [Cup]) -> Faults {
  Faults {
    recovery: not avoids_other_cups(cup, cups, limits),
    slope: not is_gentle(green.survey, cup.at, limits.slope_radius, limits.max_slope),
    unsurveyed: not is_surveyed(green.survey, cup.at, limits.slope_radius),
    edge: not (encloses(green.outline, cup.at) and keeps_clear(green.outline, cup.at, limits.edge)),
  }
}

// Whether these are just the rows on the planned days that break a rule, each with just the
// rules that it breaks.
pub spec fn are_the_breaches(
  breaches: [Breach],
  request: Request,
  rows: [Row],
  left: [Cup],
) -> Bool {
  Request { green, limits, first, last, .. } = request
  cups = rows.map(row => row.cup) + left
  each_is_real = every breach in breaches {
    rows.has(breach.row)
      and first <= breach.row.cup.day <= last
      and not breach.rules.is_empty()
      and as_faults(breach.rules) == faults_among(breach.row.cup, green, limits, cups)
  }

  each_is_real and every row in rows {
    if first <= row.cup.day <= last
        and faults_among(row.cup, green, limits, cups) != as_faults([]) {
      any breach in breaches { breach.row == row }
    }
  }
}

// `rows` has all of the green's cups, whatever their dates. The result keeps their order. The cups
// that the plan has `left` in play count as if they were saved, so they can join two rows into one
// cup.
pub fn find_breaches(request: Request, rows: [Row], left: [Cup]) -> List<Breach> {
  claim are_the_breaches(result, request, rows, left)

  Request { green, limits, first, last, .. } = request
  in_plan = rows.filter(row => first <= row.cup.day <= last)
  if in_plan.is_empty() { return [] }  // This saves going through the survey.

  terrain = Terrain(green.survey, limits.max_slope)
  cups = rows.map(row => row.cup) + left
  in_plan
    .map(row => Breach { row, rules: rules_broken(row.cup, green, terrain, limits, cups) })
    .filter(breach => not breach.rules.is_empty())
}

pub fn rules_broken(
  cup: Cup,
  green: Green,
  terrain: Terrain,
  limits: Limits,
  cups: [Cup],
) -> List<Rule> {
  proved require terrain.survey == green.survey and terrain.limit == limits.max_slope
  claim as_faults(result) == faults_among(cup, green, limits, cups)

  ground = inspect(green, terrain, limits, cup.at)
  Rule.all.filter(rule => match rule {
    :recovery => not is_far_from_other_cups(cup, cups, limits)
    :slope => ground.is_steep
    :unsurveyed => ground.is_unsurveyed
    :edge => ground.is_near_edge or not green.outline.contains(cup.at)
  })
}
