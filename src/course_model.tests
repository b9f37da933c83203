// Makes up whole courses, and says what the command has to print for them. The answers come from
// the slow model and the values that the files were written from, and never from reading the files.
import random
import time { Date }
import ./geometry { Point }
import ./model { World, due_third, least_broken, open_spots, world_from }
import ./obstacles { Rule }
import ./recovery { Cup }
import ./samples { at, green_text, metres }
import ./spots { Limits }

data Booking { green: Text, cup: Cup }

// Every world has the course's limits, and the cups that the record has for it.
pub type Course {
  limits: Limits,
  days: Int,
  is_rotated: Bool,
  days_off: List<Text> = [],
  greens: Map<Text, World>,
  record: List<Booking>,
}

// Names that are easily mixed up, in the order that they're listed.
const names: List<Text> = ["01", "1", "2", "10", "21", "1A", "1a"]

pub fn course_from(seed: u64, is_rotated: Bool = false) -> Course {
  var rng = random.new(seed), greens = Map<Text, World>(), record = List<Booking>()
  recovery_days = [0, 1, 3, 15, 61, 400, 4000][rng.below(7)]
  limits = Limits { ..world_from(seed).limits, recovery_days }
  for name in names {
    if name != "1" and rng.below(3) > 0 { continue }

    // Cups are dated around the plan, and around the days on which they start or stop counting.
    var cups = List.filled_by(rng.below(6), _ => Cup {
      day: [0, -recovery_days, recovery_days, -90, -365][rng.below(5)] + rng.below(9) - 3,
      at: at(rng.below(1201) - 600, rng.below(1201) - 600),
    })

    // Some greens have one position on several days, in a run or with gaps, or a millimetre off.
    // It's on good ground, so that only recovery decides.
    world = World { ..world_from(u64(rng.below(1_000_000))), limits }
    if rng.below(3) == 0 and rng.choice(open_spots(world.ground_verdicts())) is some(spot) {
      for _ in 0..2 + rng.below(4) {
        cups.push(Cup { day: rng.below(5) - 2, at: at(spot.x + rng.below(8) / 7, spot.y) })
      }
    }

    for cup in cups { record.push(Booking { green: name, cup }) }
    greens[name] = World { ..world, cups }
  }

  rng.shuffle(edit record)
  Course { limits, days: 1 + rng.below(5), is_rotated, greens, record }
}

const weekdays: List<Text> = ["sun", "mon", "tue", "wed", "thu", "fri", "sat"]

// A course with days off. Most greens also have a cup on good ground on the day before the plan,
// and rows at or beside it in the plan, or where they start to count for recovery.
pub fn course_with_days_off(seed: u64) -> Course {
  var course = course_from(seed, is_rotated: seed % 2 == 0), rng = random.new(seed + 1000)
  course.days = 1 + rng.below(8)
  course.days_off = weekdays
  rng.shuffle(edit course.days_off)
  course.days_off.truncate(1 + rng.below(7))

  recovery_days = course.limits.recovery_days
  for name, edit world in course.greens {
    spot = rng.choice(open_spots(world.ground_verdicts())) else continue
    position = at(spot.x + [0, 0, 10, 1][rng.below(4)], spot.y)
    var cups = List.filled_by(rng.below(4), _ => Cup { day: rng.below(7), at: position })
    if rng.below(4) > 0 { cups.push(Cup { day: -1, at: position }) }
    if rng.below(4) == 0 {
      cups.push(Cup { day: recovery_days + rng.below(5), at: at(spot.x, spot.y + 1) })
    }

    for cup in cups { course.record.push(Booking { green: name, cup }) }
    world.cups.append(cups)
  }

  course
}

// Day 0 is Sunday 27 February 2028, so that plans run over a leap day.
fn date(day: Int) -> Text { "{Date.from_day_number(21_241 + day)}" }

fn days_into_2027(day: Int) -> Int { 365 + 31 + 26 + day }

fn percent(hundredths: Int) -> Text { "{F64(hundredths) / 100.0}" }

pub fn Course.files(self, has_approaches: Bool) -> Map<Text, Text> {
  var files = Map<Text, Text>(), record = "date,green,x,y\n"
  for name, world in @greens {
    approach = if has_approaches { world.approach } else { none }
    files["{name}.green"] = green_text(world.corners, world.survey, approach)
  }

  for Booking { green, cup } in @record {
    record.add("{date(cup.day)},{green},{metres(cup.at.x)},{metres(cup.at.y)}\n")
  }

  files["cups.csv"] = record
  files
}

pub fn Course.options(self) -> Text {
  "--max-slope {percent(@limits.max_slope)} --slope-radius {metres(@limits.slope_radius)}"
    + " --edge {metres(@limits.edge)} --recovery-distance {metres(@limits.recovery_distance)}"
    + " --recovery-days {@limits.recovery_days} --from {date(0)} --days {@days}"
    + (if @is_rotated { " --rotate" } else { "" })
    + if @days_off.is_empty() { "" } else { " --leave {@days_off.join(",")}" }
}

// `positions` and `sheet` have one space between their words, and `rows` is what --csv prints.
pub data Expected {
  exit_code: Int,
  positions: List<Text>,
  sheet: List<Text>,
  rows: Text,
  messages: Text,
}

// A green's day. `measured` has its rows in the sheet, and `reasons` is empty unless it has no
// spot. Its `warnings` don't affect the exit code.
data Answer {
  day: Int,
  cells: Text,
  measured: List<Text> = [],
  row: Text = "",
  reasons: Text = "",
  warnings: Text = "",
}

pub fn Course.expected(self) -> Expected {
  var answers = List<Answer>(), explanations = "", exit_code = 0
  for name, world in @greens {
    var planned = copy world
    own = @answers_for(name, edit planned)
    breaches = @breach_warnings(name, planned)
    if not breaches.is_empty() or own.any(answer => not answer.reasons.is_empty()) { exit_code = 1 }

    explanations.add(breaches)
    for run in own.chunks_by(answer => answer.reasons) {
      if run[0].reasons.is_empty() { continue }
      through = if run.size > 1 { " to {date(run[0].day + run.size - 1)}" } else { "" }
      explanations.add("green {name}, {date(run[0].day)}{through}: no spot qualifies\n")
      explanations.add(run[0].reasons)
    }

    // Every world is surveyed at the same spacing.
    if own.any(answer => answer.reasons.contains("slope")) {
      explanations.add("warning: green {name} is surveyed every 0.25 m, so rounded or noisy")
      explanations.add(" heights may read as slope\n")
    }

    for answer in own { explanations.add(answer.warnings) }
    answers.append(own)
  }

  answers.sort_by(answer => answer.day)
  var positions: List<Text> = ["date green x (m) y (m) slope"]
  for answer in answers { positions.push("{date(answer.day)} {answer.cells}") }

  var sheet: List<Text> = ["date green third depth (m) front (m) side (m)"]
  for answer in answers {
    sheet.append(answer.measured.map(cells => "{date(answer.day)} {cells}"))
  }

  Expected {
    exit_code,
    positions,
    sheet,
    rows: answers.map(answer => answer.row).join(""),
    messages: @warnings() + explanations,
  }
}

// Adds each planned cup to the world, as if it were saved.
fn Course.answers_for(self, name: Str, edit world: World) -> List<Answer> {
  place = @greens.keys().find_where(other => other == name) else panic("the course has this green")
  ground = world.ground_verdicts()
  var answers = List<Answer>(), saved_days = List<Int>()
  for day in 0..@days {
    verdicts = world.verdicts_on(ground, day)
    var open = open_spots(verdicts), note = ""
    if @is_rotated {
      due = due_third(place, days_into_2027(day))
      in_third = verdicts.filter(verdict => world.third_of(verdict.spot) == due)
      if open_spots(in_third).is_empty() {
        note = "{due} is due, but has no spot: {blame(least_broken(in_third))}"
      } else {
        open = open_spots(in_third)
      }
    }

    if world.cups.any(cup => cup.day == day) {
      saved_days.push(day)
    } else if @staying_on(day, world) is some((cup, [])) {
      answers.push(with_cup(name, cup, world, "left in play"))
      world.cups.push(cup)
    } else if world.least_worn(open, day) is some(spot) {
      answers.push(@newly_cut(name, Cup { day, at: spot }, world, note))
      world.cups.push(Cup { day, at: spot })
    } else {
      answers.push(no_spot(name, day, least_broken(verdicts), world.limits))
    }
  }

  for day in saved_days { answers.insert(day, @already_saved(name, day, world)) }
  answers
}

// Yesterday's only cup on a day off, and the fewest rules that it breaks by staying, along with
// leaving it on some choice of the plan's later days. This tries every choice.
fn Course.staying_on(self, day: Int, world: World) -> (Cup, List<Rule>)? {
  if not @days_off.has(weekdays[day % 7]) { return none }

  position = (try world.cups.first_where(cup => cup.day == day - 1)).at
  var choices: List<List<Cup>> = [[Cup { day, at: position }]]
  for later in day + 1..@days {
    if @days_off.has(weekdays[later % 7]) and not world.cups.any(cup => cup.day == later) {
      choices.append(choices.map(rows => rows + [Cup { day: later, at: position }]))
    }
  }

  outcomes = choices.filter_map(rows => {
    then = World { ..world, cups: world.cups + rows }
    for cup in rows {
      yesterday = then.cups.filter(other => other.day == cup.day - 1)
      if Set.of(yesterday.map(other => other.at)).keys() != [position] { return none }
    }

    broken = rows.flat_map(cup => then.rules_broken_by(cup))
    some(Rule.all.filter(rule => broken.has(rule)))
  })

  (Cup { day, at: position }, try outcomes.min_by(broken => broken.size))
}

fn Course.is_cut_on_day_off(self, cup: Cup, world: World) -> Bool {
  @days_off.has(weekdays[cup.day % 7]) and not world.cups.has(Cup { ..cup, day: cup.day - 1 })
}

fn marked(note: Str, is_cut_on_day_off: Bool) -> Text {
  if not is_cut_on_day_off { return note }
  if note.is_empty() { "cut on a day off" } else { "{note}; cut on a day off" }
}

fn Course.newly_cut(self, name: Str, cup: Cup, world: World, note: Str) -> Answer {
  is_marked = @is_cut_on_day_off(cup, world)
  var answer = with_cup(name, cup, world, marked(note, is_marked))
  if is_marked {
    answer.warnings.add("warning: green {name}, {date(cup.day)}: cut on a day off")
    if @staying_on(cup.day, world) is some((_, broken)) {
      answer.warnings.add(", since the old cup would break ")
      answer.warnings.add(broken.map(rule => rule.name).join(" + "))
    }

    answer.warnings.add("\n")
  }

  if world.latest_too_near_if_stayed(cup) is some(day) {
    answer.warnings.add("warning: green {name}, {date(cup.day)}: too near the cup of {date(day)}")
    answer.warnings.add(", if that stayed in play\n")
  }

  answer
}

fn with_cup(name: Str, cup: Cup, world: World, note: Str) -> Answer {
  Cup { day, at: spot } = cup
  slope = world.slopes_near(spot).filter_map(known => known).max_by(known => known) else 0.0
  ending = if note.is_empty() { "" } else { " {note}" }
  cells = "{name} {exactly(spot.x)} {exactly(spot.y)} {(slope / 100.0).to_fixed(2)}%{ending}"
  measured: List<Text> = ["{name} {world.measurements(spot, hundredths)}{ending}"]
  Answer { day, cells, measured, row: row(name, day, spot) }
}

fn exactly(millimetres: Int) -> Text {
  metres(millimetres) + if millimetres % 1000 == 0 { ".0" } else { "" }
}

fn hundredths(centimetres: Int) -> Text { (F64(centimetres) / 100.0).to_fixed(2) }

fn row(name: Str, day: Int, spot: Point) -> Text {
  "{date(day)},{name},{exactly(spot.x)},{exactly(spot.y)}\n"
}

fn Course.already_saved(self, name: Str, day: Int, world: World) -> Answer {
  var saved = List<Cup>()
  for Booking { green, cup } in @record {
    if green == name and cup.day == day { saved.push_unique(cup) }
  }

  measured = saved.map(cup => {
    cells = if world.holds(cup.at) { world.measurements(cup.at, hundredths) } else { "- - - -" }
    note = marked(saved_note(world.rules_broken_by(cup)), @is_cut_on_day_off(cup, world))
    "{name} {cells} {note}"
  })

  broken = saved.flat_map(cup => world.rules_broken_by(cup))
  is_marked = saved.any(cup => @is_cut_on_day_off(cup, world))
  warnings = if is_marked { "warning: green {name}, {date(day)}: cut on a day off\n" } else { "" }
  Answer { day, cells: "{name} - - - {marked(saved_note(broken), is_marked)}", measured, warnings }
}

fn saved_note(broken: [Rule]) -> Text {
  words = ["recovery", "slope", "unsurveyed", "edge"].filter(
    word => broken.any(rule => rule.name == word)
  )
  but = if words.is_empty() { "" } else { ", but breaks {words.join(" + ")}" }
  "already in cups.csv{but}"
}

fn sets_in_order(counts: Map<List<Rule>, Int>) -> List<List<Rule>> {
  counts.keys().sorted_by(rules => (rules.size, rules.sum(rule => 1 << Int(rule))))
}

fn blame(counts: Map<List<Rule>, Int>) -> Text {
  if counts.is_empty() { return "edge" }
  sets_in_order(counts).map(rules => rules.map(rule => rule.name).join(" + ")).join(", ")
}

fn no_spot(name: Str, day: Int, counts: Map<List<Rule>, Int>, limits: Limits) -> Answer {
  reasons = sets_in_order(counts).map(rules => {
    spots = counts[rules].with_noun("spot fails", "spots fail")
    "  {spots} only on {rules.map(rule => wording(rule, limits)).join(" and ")}\n"
  })

  cells = "{name} - - - no spot qualifies: {blame(counts)}"
  Answer { day, cells, measured: [cells.replace("- - -", "- - - -")], reasons: reasons.join("") }
}

fn wording(rule: Rule, limits: Limits) -> Text {
  days = limits.recovery_days.with_noun("day", "days")
  radius = metres(limits.slope_radius)
  match rule {
    :recovery =>
      "recovery (under {metres(limits.recovery_distance)} m from another cup within {days})"
    :slope => "slope (over {percent(limits.max_slope)}% within {radius} m)"
    :unsurveyed => "unsurveyed (ground of unknown height within {radius} m)"
    :edge => "edge (under {metres(limits.edge)} m from the outline)"
  }
}

fn Course.warnings(self) -> Text {
  var text = ""
  for name, world in @greens {
    for index, Booking { green, cup } in @record {
      if green == name and cup.day + @limits.recovery_days >= 0 and not world.holds(cup.at) {
        text.add(
          "warning: cups.csv, line {index + 2}: this cup isn't inside green {name}'s outline\n"
        )
      }
    }
  }

  text
}

fn Course.breach_warnings(self, name: Str, world: World) -> Text {
  var text = ""
  for index, Booking { green, cup } in @record {
    if green != name or not 0 <= cup.day < @days { continue }
    broken = world.rules_broken_by(cup).map(rule => wording(rule, @limits))
    if broken.is_empty() { continue }
    text.add("warning: cups.csv, line {index + 2}: this cup breaks {broken.join(" and ")}\n")
  }

  text
}
