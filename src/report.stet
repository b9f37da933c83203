// Words a plan for the greenkeeper.
import csv
import time { Date, DayNumber }
import unicode
import ./breaches { Breach }
import ./fields { Metres }
import ./obstacles { Obstacle, Rule }
import ./planner { Entry }
import ./spots { Green, Limits }
import ./survey { Survey }

// Its units are those of a Slope.
pub type Percent = Decimal(2)

// All of a course's plans cover the same days.
pub data GreenPlan { name: Text, green: Green, entries: List<Entry>, breaches: List<Breach> }

// Whether every day has a cup, and no saved cup breaks a rule.
pub fn GreenPlan.is_sound(self) -> Bool {
  @breaches.is_empty() and @entries.all(entry => entry.outcome is not :no_spot(_))
}

// A table with a row for each green on each day.
pub fn position_table(plans: [GreenPlan], limits: Limits) -> Text {
  // The slope that's shown is of the ground that the limit was checked on.
  claim before Survey.percent_near(_, _, radius) { radius == limits.slope_radius }

  var rows: List<List<Text>> = [["date", "green", "x (m)", "y (m)", "slope"]]
  each_by_day(plans, (plan, entry) => {
    cells: List<Text> = match entry.outcome {
      :cut(at) => {
        slope = plan.green.survey.percent_near(at, limits.slope_radius)
        [position(at.x), position(at.y), "{slope.to_fixed(2)}%"] + miss_note(entry)
      }
      :already_recorded => ["-", "-", "-", saved_note(plan.breaches, entry.day)]
      :no_spot(obstacles) => ["-", "-", "-", "no spot qualifies: {names_of(obstacles)}"]
    }

    rows.push([date(entry.day), plan.name] + cells)
  })

  unicode.format_table(rows, [:left, :left, :right, :right, :right])
}

// The new cups, as rows to add to the end of cups.csv.
pub fn record_rows(plans: [GreenPlan]) -> Text {
  var writer = csv.Writer.for_programs(',', line_ending: :lf)
  each_by_day(plans, (plan, entry) => {
    if entry.outcome is :cut(at) {
      writer.write_row([date(entry.day), plan.name, position(at.x), position(at.y)])
    }
  })

  writer.take_text()
}

fn each_by_day(plans: [GreenPlan], visit: fn(GreenPlan, Entry)) {
  first = plans.first() else return
  for index in 0..first.entries.size {
    for plan in plans { visit(plan, plan.entries[index]) }
  }
}

fn saved_note(breaches: [Breach], day: DayNumber) -> Text {
  broken = Rule.all.filter(
    rule => breaches.any(breach => breach.row.cup.day == day and breach.rules.has(rule))
  )
  if broken.is_empty() { return "already in cups.csv" }
  "already in cups.csv, but breaks {name_all(broken)}"
}

// A cell if the entry's cup is outside the third that was due, and otherwise none.
fn miss_note(entry: Entry) -> List<Text> {
  miss = entry.miss else return []
  ["{miss.due.name} is due, but has no spot: {names_of(miss.obstacles)}"]
}

// With no obstacles, the outline or its third has no spot inside it, which is the edge's doing.
fn names_of(obstacles: [Obstacle]) -> Text {
  if obstacles.is_empty() { return Rule.edge.name }
  obstacles.map(obstacle => name_all(obstacle.rules)).join(", ")
}

fn name_all(rules: [Rule]) -> Text { rules.map(rule => rule.name).join(" + ") }

pub fn breach_warning(breach: Breach, limits: Limits) -> Text {
  "warning: cups.csv, line {breach.row.line}: this cup breaks {describe_all(breach.rules, limits)}"
}

// The lines that say why some days have no spot. Days in a row with the same reasons share theirs.
pub fn explanations(plan: GreenPlan, limits: Limits) -> List<Text> {
  var lines = List<Text>()
  for run in plan.entries.chunks_by(entry => entry.outcome) {
    :no_spot(obstacles) = run[0].outcome else continue
    through = if run.size > 1 { " to {date(run[run.size - 1].day)}" } else { "" }
    lines.push("green {plan.name}, {date(run[0].day)}{through}: no spot qualifies")
    if obstacles.is_empty() {
      lines.push("  edge: the outline is too small to hold any spot")
    }

    for obstacle in obstacles {
      rules = describe_all(obstacle.rules, limits)
      lines.push("  {obstacle.spot_count.with_noun("spot fails", "spots fail")} only on {rules}")
    }
  }

  lines
}

fn describe_all(rules: [Rule], limits: Limits) -> Text {
  rules.map(rule => describe(rule, limits)).join(" and ")
}

fn describe(rule: Rule, limits: Limits) -> Text {
  radius = distance(limits.slope_radius)
  percent = Percent.units(limits.max_slope).text().without_trailing_zeros()
  days = limits.recovery_days.with_noun("day", "days")
  detail = match rule {
    :recovery => "under {distance(limits.recovery_distance)} from another cup within {days}"
    :slope => "over {percent}% within {radius}"
    :unsurveyed => "ground of unknown height within {radius}"
    :edge => "under {distance(limits.edge)} from the outline"
  }

  "{rule.name} ({detail})"
}

// Spots are at whole tenths of a metre, so this shows exactly the position that was checked.
fn position(millimetres: Int) -> Text {
  require millimetres % 100 == 0
  claim Tenths.read(result) is some(shown) and shown.units * 100 == millimetres

  Tenths.units(millimetres / 100).text()
}

type Tenths = Decimal(1)

fn distance(millimetres: Int) -> Text {
  "{Metres.units(millimetres).text().without_trailing_zeros()} m"
}

fn date(day: DayNumber) -> Text { "{Date.from_day_number(day)}" }
