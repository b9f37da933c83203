// Compares all that the command prints for made-up courses with what a slow model says.
import server/scenarios { CommandResult, run_command, write_file }
import ../course_model { Course, course_from, course_with_days_off }
import ../main { with_course }
import ../obstacles { Rule }
import ./setup { warnings_in }

// Expects the course in `folder` to get the slow model's answers, and returns what was printed.
fn check_against_model(course: Course, folder: Str, has_approaches: Bool) -> Text {
  for name, text in course.files(has_approaches) { write_file("{folder}/{name}", text) }

  rows = run_command("{folder} {course.options()} --csv")
  positions = run_command("{folder} {course.options()}")
  expected = course.expected()
  expect rows == CommandResult {
    exit_code: expected.exit_code,
    stdout: expected.rows,
    stderr: expected.messages,
  }

  expect single_spaced(positions.stdout) == expected.positions
  expect positions.exit_code == expected.exit_code and positions.stderr == expected.messages

  if has_approaches {
    sheet = run_command("{folder} {course.options()} --sheet")
    expect single_spaced(sheet.stdout) == expected.sheet
    expect sheet.exit_code == expected.exit_code and sheet.stderr == expected.messages
  }

  positions.stdout + positions.stderr
}

fn single_spaced(text: Str) -> List<Text> {
  text.lines().map(line => line.words().list().join(" "))
}

test "all that the command prints agrees with a slow model" with scenarios {
  with_course(() => {
    has_approaches = each(false, true)
    var printed = ""
    for seed in 0..200 {
      printed.add(check_against_model(course_from(u64(seed)), "{seed}", has_approaches))
    }

    // The courses have to be varied enough to try every answer.
    for words in ["%\n", "already", "warning", ": recovery", ": slope", ": unsurveyed", ": edge"] {
      expect printed.count(words) >= 20
    }

    for words in ["cups.csv\n", "isn't inside", "if that stayed", "surveyed every"] {
      expect printed.count(words) >= 20
    }

    for rule in Rule.all { expect printed.count("breaks {rule.name}") >= 10 }
  })
}

test "all that --rotate prints agrees with a slow model" with scenarios {
  with_course(() => {
    var printed = ""
    for seed in 0..300 {
      course = course_from(u64(seed), is_rotated: true)
      printed.add(check_against_model(course, "{seed}", has_approaches: true))
    }

    // The courses have to be varied enough to try every answer.
    for words in ["%\n", "already", "qualifies", "front is due", "middle is due", "back is due"] {
      expect printed.count(words) >= 20
    }

    for rule in Rule.all { expect printed.count("has no spot: {rule.name}") >= 10 }
  })
}

test "all that --leave prints agrees with a slow model, and its rows can be saved" with scenarios {
  set_time_limit(120s)
  with_course(() => {
    var printed = ""
    for seed in 0..300 {
      course = course_with_days_off(u64(seed))
      printed.add(check_against_model(course, "{seed}", has_approaches: true))

      // Once they're saved, there's nothing more to plan, and the same lines break the same rules.
      // The same days off need a cut, but only a new cup is given a reason, or said to be too near
      // one that may have stayed.
      command = "{seed} {course.options()} --csv"
      before = run_command(command)
      write_file("{seed}/cups.csv", course.files(true)["cups.csv"] + before.stdout)
      after = run_command(command)
      expect after.stdout == "" and after.exit_code == before.exit_code
      expect warnings_in(after)
        == warnings_in(before)
          .filter(line => not line.ends_with("if that stayed in play"))
          .map(line => "{line.cut_text(", since").0}")
    }

    // The courses have to be varied enough to try every answer.
    for words in ["%\n", "left in play", "cups.csv\n", "breaks recovery", "qualifies", "is due"] {
      expect printed.count(words) >= 50
    }

    for words in ["%  cut on", "csv; cut on", "edge; cut on", "since", "would break recovery"] {
      expect printed.count(words) >= 10
    }
  })
}
