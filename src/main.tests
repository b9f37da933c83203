// These tests run the real main on a simulated machine.
import server/scenarios { CommandResult, run_command, write_file }
import ./course_model { Course, course_from, course_with_days_off }
import ./obstacles { Rule }
import ./samples { at, green_text, metres }
import ./survey { Survey }

// A square of 4 m that climbs by 2%. Only its middle is 2 m from the edge.
const small_green = """
  outline
  0 0
  4 0
  4 4
  0 4
  origin 0 0
  spacing 4
  heights 2 2
  0 0.08
  0 0.08

  """

const rules = "--max-slope 2 --edge 2 --recovery-distance 1.5 --recovery-days 2"
const one_day = "{rules} --from 2027-05-01 --days 1"

// Runs a scene in which the folder c has no greens yet, and a cups.csv with no cups.
pub fn with_course(scene: fn()) {
  files: [(Str, [u8]); 1] = [("c/cups.csv", "date,green,x,y\n")]
  scenarios.run(main, autostart: false, files: files, scene)
}

fn with_green_1(scene: fn()) {
  files: [(Str, [u8]); 2] = [("c/1.green", small_green), ("c/cups.csv", "date,green,x,y\n")]
  scenarios.run(main, autostart: false, files: files, scene)
}

fn refused(message: Str) -> CommandResult {
  CommandResult { exit_code: 2, stderr: "cupplan: {message}\n" }
}

// Expects the course in `folder` to get the slow model's answers, and returns what was printed.
fn check_against_model(course: Course, folder: Str, has_approaches: Bool) -> Text {
  for name, text in course.files(has_approaches) { write_file("{folder}/{name}", text) }

  rows = run_command("{folder} {course.options()} --csv")
  positions = run_command("{folder} {course.options()}")
  expected = course.expected()
  expect rows == CommandResult {
    exit_code: expected.exit_code,
    stdout: expected.rows,
    stderr: expected.messages,
  }

  expect single_spaced(positions.stdout) == expected.positions
  expect positions.exit_code == expected.exit_code and positions.stderr == expected.messages

  if has_approaches {
    sheet = run_command("{folder} {course.options()} --sheet")
    expect single_spaced(sheet.stdout) == expected.sheet
    expect sheet.exit_code == expected.exit_code and sheet.stderr == expected.messages
  }

  positions.stdout + positions.stderr
}

fn single_spaced(text: Str) -> List<Text> {
  text.lines().map(line => line.words().list().join(" "))
}

test "all that the command prints agrees with a slow model" with scenarios {
  with_green_1(() => {
    has_approaches = each(false, true)
    var printed = ""
    for seed in 0..200 {
      printed.add(check_against_model(course_from(u64(seed)), "{seed}", has_approaches))
    }

    // The courses have to be varied enough to try every answer.
    for words in ["%\n", "already", "warning", ": recovery", ": slope", ": unsurveyed", ": edge"] {
      expect printed.count(words) >= 20
    }

    for words in ["cups.csv\n", "isn't inside", "if that stayed", "surveyed every"] {
      expect printed.count(words) >= 20
    }

    for rule in Rule.all { expect printed.count("breaks {rule.name}") >= 10 }
  })
}

test "all that --rotate prints agrees with a slow model" with scenarios {
  with_green_1(() => {
    var printed = ""
    for seed in 0..300 {
      course = course_from(u64(seed), is_rotated: true)
      printed.add(check_against_model(course, "{seed}", has_approaches: true))
    }

    // The courses have to be varied enough to try every answer.
    for words in ["%\n", "already", "qualifies", "front is due", "middle is due", "back is due"] {
      expect printed.count(words) >= 20
    }

    for rule in Rule.all { expect printed.count("has no spot: {rule.name}") >= 10 }
  })
}

test "all that --leave prints agrees with a slow model, and its rows can be saved" with scenarios {
  set_time_limit(120s)
  with_green_1(() => {
    var printed = ""
    for seed in 0..300 {
      course = course_with_days_off(u64(seed))
      printed.add(check_against_model(course, "{seed}", has_approaches: true))

      // Once they're saved, there's nothing more to plan, and the same lines break the same rules.
      // The same days off need a cut, but only a new cup is given a reason, or said to be too near
      // one that may have stayed.
      command = "{seed} {course.options()} --csv"
      before = run_command(command)
      write_file("{seed}/cups.csv", course.files(true)["cups.csv"] + before.stdout)
      after = run_command(command)
      expect after.stdout == "" and after.exit_code == before.exit_code
      expect warnings_in(after)
        == warnings_in(before)
          .filter(line => not line.ends_with("if that stayed in play"))
          .map(line => "{line.cut_text(", since").0}")
    }

    // The courses have to be varied enough to try every answer.
    for words in ["%\n", "left in play", "cups.csv\n", "breaks recovery", "qualifies", "is due"] {
      expect printed.count(words) >= 50
    }

    for words in ["%  cut on", "csv; cut on", "edge; cut on", "since", "would break recovery"] {
      expect printed.count(words) >= 10
    }
  })
}

fn warnings_in(result: CommandResult) -> List<Text> {
  result.stderr.lines().filter(line => line.starts_with("warning")).map(line => "{line}")
}

const tilted_rules =
  "--max-slope 3 --edge 2 --recovery-distance 2 --recovery-days 14 --from 2027-05-01"

fn write_cups(rows: [Str]) {
  write_file("c/cups.csv", "date,green,x,y\n{rows.join("\n")}\n")
}

// A level square of 10 m.
const level_square = """
  outline
  0 0
  10 0
  10 10
  0 10
  origin 0 0
  spacing 10
  heights 2 2
  40 40
  40 40

  """

// Only the middle 2 m of that square are usable, so a cup at its centre leaves no spot.
const from_mid_may = tilted_rules.replace("edge 2", "edge 4").replace("05-01", "05-16")

test "a new cup beside one that may have stayed in play is kept, with a warning" with scenarios {
  with_green_1(() => {
    write_file("c/1.green", level_square)
    write_cups(["2027-05-01,1,5,5"])
    stdout = """
      date        green  x (m)  y (m)  slope
      2027-05-16  1        4.0    4.0  0.00%
      2027-05-17  1        6.0    6.0  0.00%

      """
    stderr = """
      warning: green 1, 2027-05-16: too near the cup of 2027-05-01, if that stayed in play
      warning: green 1, 2027-05-17: too near the cup of 2027-05-01, if that stayed in play

      """
    expect run_command("c {from_mid_may} --days 2") == CommandResult { stdout, stderr }
  })
}

test "a cup may have stayed until the day before its green's next, and no longer" with scenarios {
  with_green_1(() => {
    write_file("c/1.green", level_square)
    warning = "warning: green 1, 2027-05-16: too near the cup of 2027-04-20, if that stayed in play"
    (next, stderr) = each(("2027-05-02", ""), ("2027-05-03", "{warning}\n"))
    write_cups(["{next},1,1,1", "2027-04-20,1,5,5", "2027-04-19,1,5,5"])
    expect run_command("c {from_mid_may} --days 1 --csv")
      == CommandResult { stdout: "2027-05-16,1,6.0,6.0\n", stderr }
  })
}

test "a hole that's cut again gets the warning, but not once it's left or saved" with scenarios {
  with_green_1(() => {
    write_cups(["2027-04-01,1,2,2"])
    command = "c {rules} --from 2027-05-01 --days 2 --leave sun --csv"
    stdout = "2027-05-01,1,2.0,2.0\n2027-05-02,1,2.0,2.0\n"
    stderr =
      "warning: green 1, 2027-05-01: too near the cup of 2027-04-01, if that stayed in play\n"
    expect run_command(command) == CommandResult { stdout, stderr }

    write_cups(["2027-04-01,1,2,2", stdout])
    expect run_command(command) == CommandResult {}
  })
}

fn fine_survey_warning(spacing: Str) -> Text {
  "warning: green 1 is surveyed every {spacing} m, so rounded or noisy heights may read as slope\n"
}

test "a gentle green that fails on rounded heights gets a hint, once" with scenarios {
  with_green_1(() => {
    // It climbs by 1%, so each height is rounded to the same centimetre for four rows.
    rows = List.filled_by(17, row => List.filled(17, "40.0{(row + 2) / 4}").join(" "))
    survey = "spacing 0.25\nheights 17 17\n{rows.join("\n")}\n"
    write_file("c/1.green", small_green.cut_text("spacing").0 + survey)
    stdout = """
      date        green  x (m)  y (m)  slope
      2027-05-01  1          -      -      -  no spot qualifies: slope
      2027-05-02  1          -      -      -  no spot qualifies: slope

      """
    explanation = """
      green 1, 2027-05-01 to 2027-05-02: no spot qualifies
        441 spots fail only on slope (over 3% within 1 m)

      """
    expect run_command("c {tilted_rules.replace("edge 2", "edge 1")} --days 2")
      == CommandResult { exit_code: 1, stdout, stderr: explanation + fine_survey_warning("0.25") }
  })
}

type Spacing = Int where 1 <= it <= 2000

test "steep ground gets that hint at any spacing under 1 m, and at no other" (drawn: Spacing)
    with scenarios {
  with_green_1(() => {
    for spacing in [drawn, 999, 1000] {
      survey = Survey { origin: at(0, 0), spacing, heights: [[0, 1000], [0, 1000]] }
      write_file("c/1.green", green_text([at(0, 0), at(400, 0), at(0, 400)], survey))
      result = run_command("c {one_day} --csv")
      expect result.exit_code == 1 and result.stderr.contains("only on slope")

      hints = warnings_in(result).map(line => "{line}\n").join("")
      expect hints == if spacing < 1000 { fine_survey_warning(metres(spacing)) } else { "" }
    }
  })
}
