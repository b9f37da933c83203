// Words a plan and its warnings for the greenkeeper.
import csv
import time { Date, DayNumber }
import unicode
import ./approach { Approach }
import ./cups_file { Row }
import ./fields { Metres, Percent }
import ./geometry { Point }
import ./green_plan { GreenPlan }
import ./lengths { Length }
import ./measurements { measure }
import ./obstacles { Obstacle, Rule }
import ./planner { Entry }
import ./spots { Green, Limits }
import ./survey { Survey }
import ./warnings { Warning }

// A table with a row for each green on each day.
pub fn position_table(plans: [GreenPlan], limits: Limits) -> Text {
  // The slope that's shown is of the ground that the limit was checked on.
  claim before Survey.percent_near(_, _, radius) { radius == limits.slope_radius }

  var rows: List<List<Text>> = [["date", "green", "x (m)", "y (m)", "slope"]]
  each_by_day(plans, (plan, entry) => {
    cells: List<Text> = match entry.outcome {
      :cut(at) | :left(at) => {
        slope = plan.request.green.survey.percent_near(at, limits.slope_radius)
        [position(at.x), position(at.y), "{slope.to_fixed(2)}%"] + cup_note(entry)
      }
      :already_saved => ["-", "-", "-", saved_note(plan, entry, _ => true)]
      :no_spot(obstacles) => ["-", "-", "-", no_spot_note(obstacles)]
    }

    rows.push([date(entry.day), plan.name] + cells)
  })

  unicode.format_table(rows, [:left, :left, :right, :right, :right])
}

// A table to cut from, with a row for each cup on each day. Every green has to have an approach.
pub fn cutting_sheet(plans: [GreenPlan]) -> Text {
  var rows: List<List<Text>> = [["date", "green", "third", "depth (m)", "front (m)", "side (m)"]]
  each_by_day(plans, (plan, entry) => {
    start: List<Text> = [date(entry.day), plan.name]
    match entry.outcome {
      :cut(at) | :left(at) => rows.push(start + measured(plan.request.green, at) + cup_note(entry))
      :already_saved => for shown in Set.of(
        plan.request.saved.filter(cup => cup.day == entry.day)
      ) {
        note = saved_note(plan, entry, at => at == shown.at)
        rows.push(start + measured(plan.request.green, shown.at) + [note])
      }
      :no_spot(obstacles) => rows.push(start + unmeasured + [no_spot_note(obstacles)])
    }
  })

  unicode.format_table(rows, [:left, :left, :left, :right, :right, :right])
}

const unmeasured: List<Text> = ["-", "-", "-", "-"]

fn measured(green: Green, cup: Point) -> List<Text> {
  approach = green.approach else panic("--sheet refuses a green that has no approach")
  found = measure(green.outline, approach, cup) else return unmeasured
  side = "{on_tape(found.side, approach)} {found.hand.letter}"
  [found.third.name, on_tape(found.depth, approach), on_tape(found.front, approach), side]
}

fn on_tape(length: Length, approach: Approach) -> Text {
  Hundredths.units(length.centimetres(approach)).text()
}

type Hundredths = Decimal(2)

// The cups that are new or left in play, as rows to add to the end of cups.csv.
pub fn record_rows(plans: [GreenPlan]) -> Text {
  var writer = csv.Writer.for_programs(',', line_ending: :lf)
  each_by_day(plans, (plan, entry) => {
    if entry.outcome is :cut(at) | :left(at) {
      writer.write_row([date(entry.day), plan.name, position(at.x), position(at.y)])
    }
  })

  writer.take_text()
}

fn each_by_day(plans: [GreenPlan], visit: fn(GreenPlan, Entry)) {
  first = plans.first() else return
  for index in 0..first.entries.size {
    for plan in plans { visit(plan, plan.entries[index]) }
  }
}

const cut_on_day_off = "cut on a day off"

// The note for a row that stands for some of a day's saved cups.
fn saved_note(plan: GreenPlan, entry: Entry, is_shown: fn(Point) -> Bool) -> Text {
  breaches =
    plan.breaches.filter(breach => breach.row.cup.day == entry.day and is_shown(breach.row.cup.at))
  broken = Rule.all.filter(rule => breaches.any(breach => breach.rules.has(rule)))
  var note = "already in cups.csv"
  if not broken.is_empty() { note.add(", but breaks {name_all(broken)}") }
  if entry.day_off_cut is some(cut) and cut.positions.any(is_shown) {
    note.add("; {cut_on_day_off}")
  }

  note
}

fn no_spot_note(obstacles: [Obstacle]) -> Text { "no spot qualifies: {names_of(obstacles)}" }

// A cell if there's anything to say of the entry's cup, and otherwise none.
fn cup_note(entry: Entry) -> List<Text> {
  var notes = List<Text>()
  if entry.outcome is :left(_) { notes.push("left in play") }
  if entry.miss is some(miss) {
    notes.push("{miss.due.name} is due, but has no spot: {names_of(miss.obstacles)}")
  }

  if entry.day_off_cut is not none { notes.push(cut_on_day_off) }
  if notes.is_empty() { [] } else { [notes.join("; ")] }
}

// With no obstacles, the outline or its third has no spot inside it, which is the edge's doing.
fn names_of(obstacles: [Obstacle]) -> Text {
  if obstacles.is_empty() { return Rule.edge.name }
  obstacles.map(obstacle => name_all(obstacle.rules)).join(", ")
}

fn name_all(rules: [Rule]) -> Text { rules.map(rule => rule.name).join(" + ") }

pub fn warning_text(warning: Warning, limits: Limits) -> Text {
  match warning {
    :misnamed(file) => "warning: {file} isn't read, since its name doesn't end in .green"
    :off_green(row) => "{at_line(row)}: this cup isn't inside green {row.green}'s outline"
    :breach(breach) => "{at_line(breach.row)}: this cup breaks {describe_all(breach.rules, limits)}"
    :no_spot(name, first, last, obstacles) => {
      through = if last > first { " to {date(last)}" } else { "" }
      "green {name}, {date(first)}{through}: no spot qualifies\n{explanation(obstacles, limits)}"
    }
    :fine_survey(name, spacing) => {
      hint = "so rounded or noisy heights may read as slope"
      "warning: green {name} is surveyed every {distance(spacing)}, {hint}"
    }
    :cut_on_day_off(name, day, []) => "{on_day(name, day)}: {cut_on_day_off}"
    :cut_on_day_off(name, day, rules) =>
      "{on_day(name, day)}: {cut_on_day_off}, since the old cup would break {name_all(rules)}"
    :too_near_if_stayed(name, day, older) =>
      "{on_day(name, day)}: too near the cup of {date(older)}, if that stayed in play"
  }
}

fn at_line(row: Row) -> Text { "warning: cups.csv, line {row.line}" }

fn on_day(name: Str, day: DayNumber) -> Text { "warning: green {name}, {date(day)}" }

// The lines that say why a day has no spot.
fn explanation(obstacles: [Obstacle], limits: Limits) -> Text {
  if obstacles.is_empty() { return "  edge: the outline is too small to hold any spot" }

  lines = obstacles.map(obstacle => {
    spots = obstacle.spot_count.with_noun("spot fails", "spots fail")
    "  {spots} only on {describe_all(obstacle.rules, limits)}"
  })

  lines.join("\n")
}

fn describe_all(rules: [Rule], limits: Limits) -> Text {
  rules.map(rule => describe(rule, limits)).join(" and ")
}

fn describe(rule: Rule, limits: Limits) -> Text {
  radius = distance(limits.slope_radius)
  percent = Percent.units(limits.max_slope).text().without_trailing_zeros()
  days = limits.recovery_days.with_noun("day", "days")
  detail = match rule {
    :recovery => "under {distance(limits.recovery_distance)} from another cup within {days}"
    :slope => "over {percent}% within {radius}"
    :unsurveyed => "ground of unknown height within {radius}"
    :edge => "under {distance(limits.edge)} from the outline"
  }

  "{rule.name} ({detail})"
}

// Shows exactly the position that was checked. Spots are at whole tenths of a metre, but a saved
// cup that's left in play needn't be.
fn position(millimetres: Int) -> Text {
  claim if millimetres % 100 == 0 {
    Tenths.read(result) is some(shown) and shown.units * 100 == millimetres
  } else if millimetres % 10 == 0 {
    Hundredths.read(result) is some(shown) and shown.units * 10 == millimetres
  } else {
    Metres.read(result) is some(shown) and shown.units == millimetres
  }

  if millimetres % 100 == 0 { return Tenths.units(millimetres / 100).text() }
  if millimetres % 10 == 0 { return Hundredths.units(millimetres / 10).text() }
  Metres.units(millimetres).text()
}

type Tenths = Decimal(1)

fn distance(millimetres: Int) -> Text {
  "{Metres.units(millimetres).text().without_trailing_zeros()} m"
}

fn date(day: DayNumber) -> Text { "{Date.from_day_number(day)}" }
