// What the tests in this folder use to write a course and run the command on it.
import server/scenarios { CommandResult, run_command, write_file }

pub fn write_green(name: Str, text: Str) { write_file("c/{name}.green", text) }

pub fn write_cups(rows: [Str], folder: Str = "c") {
  write_file("{folder}/cups.csv", "date,green,x,y\n{rows.map(row => "{row}\n").join("")}")
}

// A green's file. `corners` has commas between them, as in "0 0, 4 0, 0 4".
pub fn green(corners: Str, survey: Str, approach: Str? = none) -> Text {
  line = if approach is some(direction) { "approach {direction}\n" } else { "" }
  "outline\n{corners.replace(", ", "\n")}\n{line}{survey}"
}

pub fn oblong(width: Int, length: Int) -> Text { "0 0, {width} 0, {width} {length}, 0 {length}" }

// A survey with these rows of heights, one on each line.
pub fn grid(spacing: Str, heights: Str, origin: Str = "0 0") -> Text {
  rows = heights.lines()
  "origin {origin}\nspacing {spacing}\nheights {rows[0].words().count()} {rows.size}\n{heights}\n"
}

// A survey of `size` metres each way, of ground that's 40 m high at (0, 0) and climbs evenly.
pub fn plane(size: Size, spacing: Size, x_percent: F64 = 0.0, y_percent: F64 = 0.0) -> Text {
  steps = List.filled_by(size / spacing + 1, index => F64(index * spacing))
  rows = steps.map(
    y => steps.map(x => (40.0 + (x * x_percent + y * y_percent) / 100.0).to_fixed(4)).join(" ")
  )
  grid("{spacing}", rows.join("\n"))
}

// Corners with no symmetry, so that spots seldom tie, and ground under them that climbs by 1.03%.
pub const uneven = "0 0, 11 0, 12 12, 0 10"
pub const gentle = plane(12, spacing: 4, x_percent: 0.25, y_percent: 1.0)

// For tests that aren't about the ground. Only its middle, at (2, 2), is 2 m from the edge.
pub const one_spot_green = green(oblong(4, 4), plane(4, spacing: 4, x_percent: 2.0))

// The options that every run has.
pub data Flags {
  max_slope: Text,
  edge: Text,
  recovery_distance: Text,
  recovery_days: Int,
  from: Text,
}

pub const usual = Flags {
  max_slope: "3",
  edge: "2",
  recovery_distance: "2",
  recovery_days: 14,
  from: "2027-05-01",  // It's a Saturday.
}

// `one_spot_green` is exactly this steep, and its spot is open on every third day.
pub const one_spot = Flags { ..usual, max_slope: "2", recovery_distance: "1.5", recovery_days: 2 }

pub fn run_plan(flags: Flags, more: Str, folder: Str = "c") -> CommandResult {
  ground = "--max-slope {flags.max_slope} --edge {flags.edge}"
  recovery = "--recovery-distance {flags.recovery_distance} --recovery-days {flags.recovery_days}"
  run_command("{folder} {ground} {recovery} --from {flags.from} {more}")
}

pub fn refused(message: Str) -> CommandResult {
  CommandResult { exit_code: 2, stderr: "cupplan: {message}\n" }
}

pub fn warnings_in(result: CommandResult) -> List<Text> {
  result.stderr.lines().filter(line => line.starts_with("warning")).map(line => "{line}")
}
