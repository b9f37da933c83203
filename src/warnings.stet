// Decides what to tell the greenkeeper on standard error. report.stet has the words, and `run` in
// main.stet prints these three lists, in the order that they have here.
import time { DayNumber }
import ./breaches { Breach }
import ./course { NamedGreen, is_misnamed }
import ./cups_file { Row }
import ./green_plan { GreenPlan }
import ./obstacles { Obstacle, Rule }
import ./planner { Entry, with_planned }
import ./recovery { Cup, latest_too_near_if_stayed }

pub type Warning =
  | misnamed(file: Text)
  | off_green(Row)
  | breach(Breach)
  | no_spot(name: Text, first: DayNumber, last: DayNumber, obstacles: List<Obstacle>)
  | fine_survey(name: Text, spacing: Int)
  | cut_on_day_off(name: Text, day: DayNumber, old_cup_breaks: List<Rule>)
  | too_near_if_stayed(name: Text, day: DayNumber, older: DayNumber)

pub fn about_folder(files: [Text]) -> List<Warning> {
  files.filter(file => is_misnamed(file)).map(file => Warning.misnamed(file))
}

// Finds the cups from `since` on that aren't on their green. Such a cup is still avoided, since an
// outline can shrink. But it's more likely a slip, which leaves the real hole unprotected.
pub fn about_record(named: NamedGreen, since: Int) -> List<Warning> {
  named.rows
    .filter(row => row.cup.day >= since and not named.green.outline.contains(row.cup.at))
    .map(row => Warning.off_green(row))
}

pub fn about_plan(plan: GreenPlan) -> List<Warning> {
  var found = plan.breaches.map(breach => Warning.breach(breach))
  found.append(about_days_with_no_spot(plan))
  if is_survey_suspect(plan) {
    found.push(:fine_survey(plan.name, plan.request.green.survey.spacing))
  }

  found.append(about_cuts(plan))
  found
}

// Days in a row with the same reasons share a warning.
fn about_days_with_no_spot(plan: GreenPlan) -> List<Warning> {
  var found = List<Warning>()
  for run in plan.entries.chunks_by(entry => entry.outcome) {
    :no_spot(obstacles) = run[0].outcome else continue
    found.push(:no_spot(plan.name, run[0].day, run[run.size - 1].day, obstacles))
  }

  found
}

// Below this many millimetres of spacing, a centimetre of rounding reads as a slope of over 1%.
const fine_spacing = 1000

// Whether rounding in the survey may be why some day has no spot.
fn is_survey_suspect(plan: GreenPlan) -> Bool {
  plan.request.green.survey.spacing < fine_spacing
    and plan.entries.any(
      entry => entry.outcome is :no_spot(obstacles)
        and obstacles.any(obstacle => obstacle.rules.has(:slope))
    )
}

fn about_cuts(plan: GreenPlan) -> List<Warning> {
  cups = with_planned(plan.request.saved, plan.entries)
  var found = List<Warning>()
  for Entry { day, outcome, day_off_cut, .. } in plan.entries {
    if day_off_cut is some(cut) {
      found.push(:cut_on_day_off(plan.name, day, cut.old_cup_breaks))
    }

    :cut(at) = outcome else continue
    if latest_too_near_if_stayed(Cup { day, at }, cups, plan.request.limits) is some(older) {
      found.push(:too_near_if_stayed(plan.name, day, older))
    }
  }

  found
}
