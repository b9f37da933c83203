// Finds the cups that somebody would have to cut on a day when nobody cuts.
import ./geometry { Point }
import ./obstacles { Rule }

// A day off's cups, saved or new, that are where their green had none the day before.
pub data DayOffCut {
  positions: List<Point>,
  old_cup_breaks: List<Rule>,  // why the day before's only cup wasn't left, if this one is new
} where not positions.is_empty()

pub spec fn is_marked(cut: DayOffCut?, at: Point) -> Bool {
  cut is some(found) and found.positions.has(at)
}

// Returns none if a day off's cups all stay where they were.
pub fn cut_between(yesterday: [Point], today: [Point], old_cup_breaks: [Rule]) -> DayOffCut? {
  claim every at: Point {
    is_marked(result, at) == (today.has(at) and not yesterday.has(at))
  }

  positions = today.filter(at => not yesterday.has(at))
  if positions.is_empty() { none } else { DayOffCut { positions, old_cup_breaks } }
}
