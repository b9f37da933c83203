// Finds the rows of cups.csv that break a rule on the days of a plan. Since a cup was saved, a hole
// may have been cut beside it, or the survey or a limit may have changed. The cups that the plan
// has `left` in play count as if they were saved, so they can join two rows into one cup.
import ./cups_file { Row }
import ./obstacles { Rule, as_faults }
import ./recovery { Cup }
import ./request { Request }
import ./site { Site, faults_among }

// A row of cups.csv, and the rules that its cup breaks.
pub data Breach { row: Row, rules: List<Rule> }

// Whether these are just the rows on the planned days that break a rule, each with just the rules
// that it breaks.
pub spec fn are_the_breaches(
  breaches: [Breach],
  request: Request,
  rows: [Row],
  left: [Cup],
) -> Bool {
  Request { first, last, .. } = request
  cups = rows.map(row => row.cup) + left
  each_is_real = every breach in breaches {
    rows.has(breach.row)
      and first <= breach.row.cup.day <= last
      and not breach.rules.is_empty()
      and as_faults(breach.rules) == faults_among(breach.row.cup, request, cups)
  }

  each_is_real and every row in rows {
    if first <= row.cup.day <= last and faults_among(row.cup, request, cups) != as_faults([]) {
      any breach in breaches { breach.row == row }
    }
  }
}

// `rows` has all of the green's saved cups, whatever their dates. The result keeps their order.
pub fn find_breaches(site: Site, rows: [Row], left: [Cup]) -> List<Breach> {
  claim are_the_breaches(result, site.request, rows, left)

  cups = rows.map(row => row.cup) + left
  rows
    .filter(row => site.request.first <= row.cup.day <= site.request.last)
    .map(row => Breach { row, rules: site.rules_broken(row.cup, cups) })
    .filter(breach => not breach.rules.is_empty())
}
