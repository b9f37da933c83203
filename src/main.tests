// These tests run the real main on a simulated machine.
import server/scenarios { CommandResult, run_command, write_file }
import ./course_model { Course, course_from, course_with_days_off }
import ./obstacles { Rule }
import ./samples { at, green_text, metres }
import ./survey { Survey }

// A square of 4 m that climbs by 2%. Only its middle is 2 m from the edge.
const small_green = """
  outline
  0 0
  4 0
  4 4
  0 4
  origin 0 0
  spacing 4
  heights 2 2
  0 0.08
  0 0.08

  """

const rules = "--max-slope 2 --edge 2 --recovery-distance 1.5 --recovery-days 2"
const one_day = "{rules} --from 2027-05-01 --days 1"

// Runs a scene in which the folder c has no greens yet, and a cups.csv with no cups.
pub fn with_course(scene: fn()) {
  files: [(Str, [u8]); 1] = [("c/cups.csv", "date,green,x,y\n")]
  scenarios.run(main, autostart: false, files: files, scene)
}

fn with_green_1(scene: fn()) {
  files: [(Str, [u8]); 2] = [("c/1.green", small_green), ("c/cups.csv", "date,green,x,y\n")]
  scenarios.run(main, autostart: false, files: files, scene)
}

fn refused(message: Str) -> CommandResult {
  CommandResult { exit_code: 2, stderr: "cupplan: {message}\n" }
}

// Expects the course in `folder` to get the slow model's answers, and returns what was printed.
fn check_against_model(course: Course, folder: Str, has_approaches: Bool) -> Text {
  for name, text in course.files(has_approaches) { write_file("{folder}/{name}", text) }

  rows = run_command("{folder} {course.options()} --csv")
  positions = run_command("{folder} {course.options()}")
  expected = course.expected()
  expect rows == CommandResult {
    exit_code: expected.exit_code,
    stdout: expected.rows,
    stderr: expected.messages,
  }

  expect single_spaced(positions.stdout) == expected.positions
  expect positions.exit_code == expected.exit_code and positions.stderr == expected.messages

  if has_approaches {
    sheet = run_command("{folder} {course.options()} --sheet")
    expect single_spaced(sheet.stdout) == expected.sheet
    expect sheet.exit_code == expected.exit_code and sheet.stderr == expected.messages
  }

  positions.stdout + positions.stderr
}

fn single_spaced(text: Str) -> List<Text> {
  text.lines().map(line => line.words().list().join(" "))
}

test "all that the command prints agrees with a slow model" with scenarios {
  with_green_1(() => {
    has_approaches = each(false, true)
    var printed = ""
    for seed in 0..200 {
      printed.add(check_against_model(course_from(u64(seed)), "{seed}", has_approaches))
    }

    // The courses have to be varied enough to try every answer.
    for words in ["%\n", "already", "warning", ": recovery", ": slope", ": unsurveyed", ": edge"] {
      expect printed.count(words) >= 20
    }

    for words in ["cups.csv\n", "isn't inside", "if that stayed", "surveyed every"] {
      expect printed.count(words) >= 20
    }

    for rule in Rule.all { expect printed.count("breaks {rule.name}") >= 10 }
  })
}

test "all that --rotate prints agrees with a slow model" with scenarios {
  with_green_1(() => {
    var printed = ""
    for seed in 0..300 {
      course = course_from(u64(seed), is_rotated: true)
      printed.add(check_against_model(course, "{seed}", has_approaches: true))
    }

    // The courses have to be varied enough to try every answer.
    for words in ["%\n", "already", "qualifies", "front is due", "middle is due", "back is due"] {
      expect printed.count(words) >= 20
    }

    for rule in Rule.all { expect printed.count("has no spot: {rule.name}") >= 10 }
  })
}

test "all that --leave prints agrees with a slow model, and its rows can be saved" with scenarios {
  set_time_limit(120s)
  with_green_1(() => {
    var printed = ""
    for seed in 0..300 {
      course = course_with_days_off(u64(seed))
      printed.add(check_against_model(course, "{seed}", has_approaches: true))

      // Once they're saved, there's nothing more to plan, and the same lines break the same rules.
      // The same days off need a cut, but only a new cup is given a reason, or said to be too near
      // one that may have stayed.
      command = "{seed} {course.options()} --csv"
      before = run_command(command)
      write_file("{seed}/cups.csv", course.files(true)["cups.csv"] + before.stdout)
      after = run_command(command)
      expect after.stdout == "" and after.exit_code == before.exit_code
      expect warnings_in(after)
        == warnings_in(before)
          .filter(line => not line.ends_with("if that stayed in play"))
          .map(line => "{line.cut_text(", since").0}")
    }

    // The courses have to be varied enough to try every answer.
    for words in ["%\n", "left in play", "cups.csv\n", "breaks recovery", "qualifies", "is due"] {
      expect printed.count(words) >= 50
    }

    for words in ["%  cut on", "csv; cut on", "edge; cut on", "since", "would break recovery"] {
      expect printed.count(words) >= 10
    }
  })
}

fn warnings_in(result: CommandResult) -> List<Text> {
  result.stderr.lines().filter(line => line.starts_with("warning")).map(line => "{line}")
}

const tilted_row = "40 40.01 40.02 40.03 40.04 40.05 40.06 40.07 40.08"

const tilted_rules =
  "--max-slope 3 --edge 2 --recovery-distance 2 --recovery-days 14 --from 2027-05-01"

// A square of 8 m that climbs by 1%, with its heights on lines 9 to 17. `changed` replaces lines.
fn tilted_green(changed: [(Int, Str)]) -> Text {
  var rows = List.filled(9, tilted_row)
  for (line, row) in changed { rows[line - 9] = row }
  "outline\n0 0\n8 0\n8 8\n0 8\norigin 0 0\nspacing 1\nheights 9 9\n{rows.join("\n")}\n"
}

fn run_with_saved(rows: [Str], options: Str, changed: [(Int, Str)] = []) -> CommandResult {
  write_file("c/1.green", tilted_green(changed))
  write_file("c/cups.csv", "date,green,x,y\n{rows.join("\n")}\n")
  run_command("c {options}")
}

fn write_cups(rows: [Str]) {
  write_file("c/cups.csv", "date,green,x,y\n{rows.join("\n")}\n")
}

const uneven = "0 0\n11 0\n12 12\n0 10"
const narrow = "1 0\n9 1\n10 9\n0 12"

// A green with these corners, on ground that climbs by 1.03%.
fn sloping_green(corners: Str) -> Text {
  heights = """
    40 40.01 40.02 40.03
    40.04 40.05 40.06 40.07
    40.08 40.09 40.1 40.11
    40.12 40.13 40.14 40.15
    """
  survey = "origin 0 0\nspacing 4\nheights 4 4\n{heights}\n"
  "outline\n{corners}\n{survey}"
}

fn write_sloping_green(name: Str, corners: Str) {
  write_file("c/{name}.green", sloping_green(corners))
}

const from_sunday = tilted_rules.replace("05-01", "05-02")

fn cut_on_sunday(green: Str, old_cup_breaks: Str = "") -> Text {
  reason = if old_cup_breaks.is_empty() {
    ""
  } else {
    ", since the old cup would break {old_cup_breaks}"
  }

  "warning: green {green}, 2027-05-02: cut on a day off{reason}\n"
}

test "--leave keeps a new cup in play" with scenarios {
  with_green_1(() => {
    write_sloping_green("1", uneven)
    stdout = """
      date        green  x (m)  y (m)  slope
      2027-05-01  1        2.0    2.0  1.03%
      2027-05-02  1        2.0    2.0  1.03%  left in play
      2027-05-03  1        9.7    9.5  1.03%
      2027-05-04  1        9.1    2.0  1.03%

      """
    expect run_command("c {tilted_rules} --days 4 --leave sun") == CommandResult { stdout }
  })
}

test "a saved cup is left from the plan's first day, with a row for each day" with scenarios {
  with_green_1(() => {
    write_sloping_green("1", uneven)
    write_sloping_green("2", narrow)
    write_cups(["2027-05-01,1,5,4.2", "2027-05-01,2,3.5,7", "2027-05-01,2,3.5,7"])
    stdout = """
      2027-05-02,1,5.0,4.2
      2027-05-02,2,3.5,7.0
      2027-05-03,1,5.0,4.2
      2027-05-03,2,3.5,7.0
      2027-05-04,1,9.7,9.5
      2027-05-04,2,7.2,2.8

      """
    expect run_command("c {from_sunday} --days 3 --leave mon,sun --csv") == CommandResult { stdout }
  })
}

test "a saved day keeps its cups, and one with no cup to leave is planned" with scenarios {
  with_green_1(() => {
    for (name, corners) in [("1", uneven), ("2", narrow), ("3", uneven)] {
      write_sloping_green(name, corners)
    }

    write_cups([
      "2027-04-30,1,5,4.2",
      "2027-05-01,2,3.5,7",
      "2027-05-01,2,6,4",
      "2027-05-01,3,3,3",
      "2027-05-02,3,7,6.5",
    ])
    stdout = """
      date        green  x (m)  y (m)  slope
      2027-05-02  1        9.7    9.5  1.03%  cut on a day off
      2027-05-02  2        7.7    7.6  1.03%  cut on a day off
      2027-05-02  3          -      -      -  already in cups.csv; cut on a day off
      2027-05-03  1        9.7    9.5  1.03%  left in play
      2027-05-03  2        7.7    7.6  1.03%  left in play
      2027-05-03  3        7.0    6.5  1.03%  left in play
      2027-05-04  1        2.0    8.3  1.03%
      2027-05-04  2        2.9    2.3  1.03%
      2027-05-04  3        2.0    8.3  1.03%

      """
    stderr = ["1", "2", "3"].map(green => cut_on_sunday(green)).join("")
    expect run_command("c {from_sunday} --days 3 --leave sun,mon")
      == CommandResult { stdout, stderr }
  })
}

test "a cup is left whichever third is due, and the cycle doesn't shift" with scenarios {
  with_green_1(() => {
    write_sloping_green("1", "{uneven}\napproach 0 1")
    write_sloping_green("2", "{narrow}\napproach 1 0")
    stdout = """
      date        green  third   depth (m)  front (m)  side (m)
      2027-05-01  1      front       12.00       2.00    2.00 L
      2027-05-01  2      middle      10.00       3.40    2.10 R
      2027-05-02  1      front       12.00       2.00    2.00 L  left in play
      2027-05-02  2      middle      10.00       3.40    2.10 R  left in play
      2027-05-03  1      back        12.00       9.50    2.09 R
      2027-05-03  2      front       10.00       2.30    2.11 L
      2027-05-04  1      front       12.00       2.00    2.07 R
      2027-05-04  2      middle      10.00       6.60    2.12 L

      """
    expect run_command("c {tilted_rules} --days 4 --leave sun --rotate --sheet")
      == CommandResult { stdout }
  })
}

test "a cup recovers from the last day that it's left" with scenarios {
  with_green_1(() => {
    write_file("c/1.green", small_green.replace("0 0.08\n0 0.08", "40 40\n40.04 40.04"))
    stdout = """
      date        green  x (m)  y (m)  slope
      2027-05-01  1        2.0    2.0  1.00%
      2027-05-02  1        2.0    2.0  1.00%  left in play
      2027-05-03  1          -      -      -  no spot qualifies: recovery, unsurveyed + edge
      2027-05-04  1          -      -      -  no spot qualifies: recovery, unsurveyed + edge
      2027-05-05  1        2.0    2.0  1.00%

      """
    result = run_command("c {tilted_rules.replace("days 14", "days 2")} --days 5 --leave sun,tue")
    expect result.stdout == stdout and result.exit_code == 1 and result.stderr.contains("recovery")
  })
}

test "a cup wears the turf on each day that it's left" with scenarios {
  with_green_1(() => {
    write_sloping_green("1", uneven)
    options = tilted_rules.replace("distance 2", "distance 0")
    stdout = """
      2027-05-01,1,2.0,2.0
      2027-05-02,1,2.0,2.0
      2027-05-03,1,2.0,2.0
      2027-05-04,1,2.0,2.0
      2027-05-05,1,9.7,9.5
      2027-05-06,1,9.1,2.0
      2027-05-07,1,9.1,2.0
      2027-05-08,1,3.2,8.5
      2027-05-09,1,3.2,8.5
      2027-05-10,1,3.2,8.5
      2027-05-11,1,3.2,8.5
      2027-05-12,1,9.5,6.1

      """
    expect run_command("c {options} --days 12 --leave sun,mon,tue,fri --csv")
      == CommandResult { stdout }
  })
}

test "--leave takes only a list of different weekdays" with scenarios {
  with_green_1(() => {
    leave = each(
      "--leave sunday",
      "--leave sun,mon,sun",
      "--leave=",
      "--leave",
      "--leave sun --leave mon",
    )
    result = run_command("c {tilted_rules} --days 2 {leave}")
    expect result.exit_code == 2 and result.stdout == "" and result.stderr.contains("--leave")
  })
}

test "a saved cup between the spots is left at its exact position" with scenarios {
  with_green_1(() => {
    write_sloping_green("1", uneven)
    write_cups(["2027-05-01,1,5.25,4.001"])
    options = "{from_sunday} --days 1 --leave sun"
    expect run_command("c {options}").stdout.ends_with("5.25  4.001  1.03%  left in play\n")
    expect run_command("c {options} --csv") == CommandResult { stdout: "2027-05-02,1,5.25,4.001\n" }
  })
}

test "a cup that would break a limit by staying is moved, and the rule is named" with scenarios {
  with_green_1(() => {
    (rows, changed, broken) = each(
      ("2027-05-01,1,1.999,4", tilted_row, "edge"),
      ("2027-05-01,1,20,4", tilted_row, "unsurveyed + edge"),
      ("2027-05-01,1,3,2", tilted_row.replace("40.03", "40.13"), "slope"),
      ("2027-05-01,1,3,2", tilted_row.replace("40.03", "?"), "unsurveyed"),
      ("2027-05-01,1,3,2\n2027-04-18,1,3,3", tilted_row, "recovery"),
      ("2027-05-01,1,3,2\n2027-05-16,1,3,3", tilted_row, "recovery"),
    )
    result = run_with_saved([rows], "{from_sunday} --days 1 --leave sun", [(11, changed)])
    on_a_workday = run_command("c {from_sunday} --days 1")
    expect on_a_workday.exit_code == 0
      and result == CommandResult {
        stdout: "{on_a_workday.stdout.trim_end()}  cut on a day off\n",
        stderr: on_a_workday.stderr + cut_on_sunday("1", broken),
      }
  })
}

test "a cup that's left between two of its saved rows makes them one cup" with scenarios {
  with_green_1(() => {
    rows = ["2027-05-01,1,3,2.5", "2027-05-04,1,3,2.5"]
    stdout = """
      date        green  x (m)  y (m)  slope
      2027-05-01  1          -      -      -  already in cups.csv
      2027-05-02  1        3.0    2.5  1.00%  left in play
      2027-05-03  1        3.0    2.5  1.00%  left in play
      2027-05-04  1          -      -      -  already in cups.csv

      """
    expect run_with_saved(rows, "{tilted_rules} --days 4 --leave sun,mon")
      == CommandResult { stdout }

    // If it had to move on Monday, Tuesday's cup would be cut in its hole again.
    parted = run_command("c {tilted_rules} --days 4 --leave sun")
    daily = run_command("c {tilted_rules} --days 4")
    expect daily.exit_code == 1
      and parted == CommandResult {
        exit_code: 1,
        stdout: daily.stdout.replace("\n2027-05-03", "  cut on a day off\n2027-05-03"),
        stderr: daily.stderr + cut_on_sunday("1", "recovery"),
      }
  })
}

test "a new cup on a day off is marked, and the warning says why it's needed" with scenarios {
  with_green_1(() => {
    write_sloping_green("1", uneven)
    write_sloping_green("2", narrow)
    write_cups(["2027-05-01,1,1.95,4.2", "2027-05-01,2,3.5,7"])
    stdout = """
      date        green  x (m)  y (m)  slope
      2027-05-02  1        9.7    9.5  1.03%  cut on a day off
      2027-05-02  2        3.5    7.0  1.03%  left in play
      2027-05-03  1        9.7    9.5  1.03%  left in play
      2027-05-03  2        3.5    7.0  1.03%  left in play
      2027-05-04  1        9.1    2.0  1.03%
      2027-05-04  2        7.2    2.8  1.03%

      """
    stderr = "warning: green 1, 2027-05-02: cut on a day off, since the old cup would break edge\n"
    expect run_command("c {from_sunday} --days 3 --leave sun,mon")
      == CommandResult { stdout, stderr }
  })
}

test "--csv warns of a cut on a day off, with each rule that the old cup breaks" with scenarios {
  with_green_1(() => {
    write_sloping_green("1", uneven)
    write_cups(["2027-05-01,1,1.95,4.2", "2027-05-16,1,2.5,4.2"])
    expect run_command("c {from_sunday} --days 2 --leave sun,mon --csv") == CommandResult {
      stdout: "2027-05-02,1,9.7,9.5\n2027-05-03,1,9.7,9.5\n",
      stderr: cut_on_sunday("1", "recovery + edge"),
    }
  })
}

test "an old cup isn't blamed on a later row of its own that it would stay until" with scenarios {
  with_green_1(() => {
    write_sloping_green("1", uneven)
    write_cups(["2027-05-01,1,1.95,4.2", "2027-05-04,1,1.95,4.2"])
    (days_off, broken) = each(("sun,mon", "edge"), ("sun", "recovery + edge"))
    expect run_command("c {from_sunday} --days 2 --leave {days_off}").stderr
      == cut_on_sunday("1", broken)
  })
}

test "--sheet marks just the cups that are cut on a day off, saved or new" with scenarios {
  with_green_1(() => {
    write_sloping_green("1", "{uneven}\napproach 0 1")
    write_sloping_green("2", "{narrow}\napproach 0 1")
    write_file(
      "c/3.green",
      """
        outline
        {uneven}
        approach 0 1
        origin 0 0
        spacing 4
        heights 4 4
        40 40.01 40.02 40.03
        40.04 40.05 40.06 40.07
        40.8 40.81 40.82 40.83
        41.2 41.21 41.22 41.23

        """,
    )
    write_cups([
      "2027-05-02,1,7,6.5",
      "2027-05-03,1,7,6.5",
      "2027-05-01,2,3.5,7",
      "2027-05-02,2,3.5,7",
      "2027-05-02,2,6,1.5",
      "2027-05-03,2,3.5,7",
      "2027-05-01,3,1,2",
    ])
    stdout = """
      date        green  third   depth (m)  front (m)  side (m)
      2027-05-01  1      front       12.00       2.00    2.00 L
      2027-05-01  2      middle      12.00       7.00    3.08 L  already in cups.csv
      2027-05-01  3      front       12.00       2.00    1.00 L  already in cups.csv, but breaks edge
      2027-05-02  1      middle      12.00       6.50    4.54 R  already in cups.csv; cut on a day off
      2027-05-02  2      middle      12.00       7.00    3.08 L  already in cups.csv
      2027-05-02  2      front       12.00       1.50    3.06 R  already in cups.csv, but breaks edge; cut on a day off
      2027-05-02  3      front       12.00       3.00    2.05 R  cut on a day off
      2027-05-03  1      middle      12.00       6.50    4.54 R  already in cups.csv
      2027-05-03  2      middle      12.00       7.00    3.08 L  already in cups.csv
      2027-05-03  3      front       12.00       3.00    2.05 R  left in play

      """
    stderr = """
      warning: green 1, 2027-05-02: cut on a day off
      warning: cups.csv, line 6: this cup breaks edge (under 2 m from the outline)
      warning: green 2, 2027-05-02: cut on a day off
      warning: cups.csv, line 8: this cup breaks edge (under 2 m from the outline)
      warning: green 3, 2027-05-02: cut on a day off, since the old cup would break edge

      """
    expect run_command("c {tilted_rules} --days 3 --leave sun,mon --rotate --sheet")
      == CommandResult { exit_code: 1, stdout, stderr }
  })
}

// A level square of 10 m.
const level_square = """
  outline
  0 0
  10 0
  10 10
  0 10
  origin 0 0
  spacing 10
  heights 2 2
  40 40
  40 40

  """

// Only the middle 2 m of that square are usable, so a cup at its centre leaves no spot.
const from_mid_may = tilted_rules.replace("edge 2", "edge 4").replace("05-01", "05-16")

test "a new cup beside one that may have stayed in play is kept, with a warning" with scenarios {
  with_green_1(() => {
    write_file("c/1.green", level_square)
    write_cups(["2027-05-01,1,5,5"])
    stdout = """
      date        green  x (m)  y (m)  slope
      2027-05-16  1        4.0    4.0  0.00%
      2027-05-17  1        6.0    6.0  0.00%

      """
    stderr = """
      warning: green 1, 2027-05-16: too near the cup of 2027-05-01, if that stayed in play
      warning: green 1, 2027-05-17: too near the cup of 2027-05-01, if that stayed in play

      """
    expect run_command("c {from_mid_may} --days 2") == CommandResult { stdout, stderr }
  })
}

test "a cup may have stayed until the day before its green's next, and no longer" with scenarios {
  with_green_1(() => {
    write_file("c/1.green", level_square)
    warning = "warning: green 1, 2027-05-16: too near the cup of 2027-04-20, if that stayed in play"
    (next, stderr) = each(("2027-05-02", ""), ("2027-05-03", "{warning}\n"))
    write_cups(["{next},1,1,1", "2027-04-20,1,5,5", "2027-04-19,1,5,5"])
    expect run_command("c {from_mid_may} --days 1 --csv")
      == CommandResult { stdout: "2027-05-16,1,6.0,6.0\n", stderr }
  })
}

test "a hole that's cut again gets the warning, but not once it's left or saved" with scenarios {
  with_green_1(() => {
    write_cups(["2027-04-01,1,2,2"])
    command = "c {rules} --from 2027-05-01 --days 2 --leave sun --csv"
    stdout = "2027-05-01,1,2.0,2.0\n2027-05-02,1,2.0,2.0\n"
    stderr =
      "warning: green 1, 2027-05-01: too near the cup of 2027-04-01, if that stayed in play\n"
    expect run_command(command) == CommandResult { stdout, stderr }

    write_cups(["2027-04-01,1,2,2", stdout])
    expect run_command(command) == CommandResult {}
  })
}

fn fine_survey_warning(spacing: Str) -> Text {
  "warning: green 1 is surveyed every {spacing} m, so rounded or noisy heights may read as slope\n"
}

test "a gentle green that fails on rounded heights gets a hint, once" with scenarios {
  with_green_1(() => {
    // It climbs by 1%, so each height is rounded to the same centimetre for four rows.
    rows = List.filled_by(17, row => List.filled(17, "40.0{(row + 2) / 4}").join(" "))
    survey = "spacing 0.25\nheights 17 17\n{rows.join("\n")}\n"
    write_file("c/1.green", small_green.cut_text("spacing").0 + survey)
    stdout = """
      date        green  x (m)  y (m)  slope
      2027-05-01  1          -      -      -  no spot qualifies: slope
      2027-05-02  1          -      -      -  no spot qualifies: slope

      """
    explanation = """
      green 1, 2027-05-01 to 2027-05-02: no spot qualifies
        441 spots fail only on slope (over 3% within 1 m)

      """
    expect run_command("c {tilted_rules.replace("edge 2", "edge 1")} --days 2")
      == CommandResult { exit_code: 1, stdout, stderr: explanation + fine_survey_warning("0.25") }
  })
}

type Spacing = Int where 1 <= it <= 2000

test "steep ground gets that hint at any spacing under 1 m, and at no other" (drawn: Spacing)
    with scenarios {
  with_green_1(() => {
    for spacing in [drawn, 999, 1000] {
      survey = Survey { origin: at(0, 0), spacing, heights: [[0, 1000], [0, 1000]] }
      write_file("c/1.green", green_text([at(0, 0), at(400, 0), at(0, 400)], survey))
      result = run_command("c {one_day} --csv")
      expect result.exit_code == 1 and result.stderr.contains("only on slope")

      hints = warnings_in(result).map(line => "{line}\n").join("")
      expect hints == if spacing < 1000 { fine_survey_warning(metres(spacing)) } else { "" }
    }
  })
}
