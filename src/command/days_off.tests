// --leave, which keeps cups in play on the days when nobody cuts, and marks any cut on those days.
import server/scenarios { CommandResult }
import ../main { with_course }
import ./setup {
  Flags, gentle, green, grid, oblong, one_spot_green, plane, run_plan, uneven, usual, write_cups,
  write_green,
}

const narrow = "1 0, 9 1, 10 9, 0 12"
const from_sunday = Flags { ..usual, from: "2027-05-02" }

test "--leave takes only a list of different weekdays" with scenarios {
  with_course(() => {
    write_green("1", one_spot_green)
    leave = each(
      "--leave sunday",
      "--leave sun,mon,sun",
      "--leave=",
      "--leave",
      "--leave sun --leave mon",
    )
    result = run_plan(usual, "--days 2 {leave}")
    expect result.exit_code == 2 and result.stdout == "" and result.stderr.contains("--leave")
  })
}

// Cups that are left in play.

test "--leave keeps a new cup in play" with scenarios {
  with_course(() => {
    write_green("1", green(uneven, gentle))
    stdout = """
      date        green  x (m)  y (m)  slope
      2027-05-01  1        2.0    2.0  1.03%
      2027-05-02  1        2.0    2.0  1.03%  left in play
      2027-05-03  1        9.7    9.5  1.03%
      2027-05-04  1        9.1    2.0  1.03%

      """
    expect run_plan(usual, "--days 4 --leave sun") == CommandResult { stdout }
  })
}

test "a saved cup is left from the plan's first day, with a row for each day" with scenarios {
  with_course(() => {
    write_green("1", green(uneven, gentle))
    write_green("2", green(narrow, gentle))
    write_cups(["2027-05-01,1,5,4.2", "2027-05-01,2,3.5,7", "2027-05-01,2,3.5,7"])
    stdout = """
      2027-05-02,1,5.0,4.2
      2027-05-02,2,3.5,7.0
      2027-05-03,1,5.0,4.2
      2027-05-03,2,3.5,7.0
      2027-05-04,1,9.7,9.5
      2027-05-04,2,7.2,2.8

      """
    expect run_plan(from_sunday, "--days 3 --leave mon,sun --csv") == CommandResult { stdout }
  })
}

test "a saved cup between the spots is left at its exact position" with scenarios {
  with_course(() => {
    write_green("1", green(uneven, gentle))
    write_cups(["2027-05-01,1,5.25,4.001"])
    expect run_plan(from_sunday, "--days 1 --leave sun").stdout
      .ends_with("5.25  4.001  1.03%  left in play\n")
    expect run_plan(from_sunday, "--days 1 --leave sun --csv")
      == CommandResult { stdout: "2027-05-02,1,5.25,4.001\n" }
  })
}

test "a cup is left whichever third is due, and the cycle doesn't shift" with scenarios {
  with_course(() => {
    write_green("1", green(uneven, gentle, approach: "0 1"))
    write_green("2", green(narrow, gentle, approach: "1 0"))
    stdout = """
      date        green  third   depth (m)  front (m)  side (m)
      2027-05-01  1      front       12.00       2.00    2.00 L
      2027-05-01  2      middle      10.00       3.40    2.10 R
      2027-05-02  1      front       12.00       2.00    2.00 L  left in play
      2027-05-02  2      middle      10.00       3.40    2.10 R  left in play
      2027-05-03  1      back        12.00       9.50    2.09 R
      2027-05-03  2      front       10.00       2.30    2.11 L
      2027-05-04  1      front       12.00       2.00    2.07 R
      2027-05-04  2      middle      10.00       6.60    2.12 L

      """
    expect run_plan(usual, "--days 4 --leave sun --rotate --sheet") == CommandResult { stdout }
  })
}

test "a cup recovers from the last day that it's left" with scenarios {
  with_course(() => {
    write_green("1", green(oblong(4, 4), plane(4, spacing: 4, y_percent: 1.0)))
    stdout = """
      date        green  x (m)  y (m)  slope
      2027-05-01  1        2.0    2.0  1.00%
      2027-05-02  1        2.0    2.0  1.00%  left in play
      2027-05-03  1          -      -      -  no spot qualifies: recovery, unsurveyed + edge
      2027-05-04  1          -      -      -  no spot qualifies: recovery, unsurveyed + edge
      2027-05-05  1        2.0    2.0  1.00%

      """
    result = run_plan(Flags { ..usual, recovery_days: 2 }, "--days 5 --leave sun,tue")
    expect result.stdout == stdout and result.exit_code == 1 and result.stderr.contains("recovery")
  })
}

test "a cup wears the turf on each day that it's left" with scenarios {
  with_course(() => {
    write_green("1", green(uneven, gentle))
    flags = Flags { ..usual, recovery_distance: "0" }
    stdout = """
      2027-05-01,1,2.0,2.0
      2027-05-02,1,2.0,2.0
      2027-05-03,1,2.0,2.0
      2027-05-04,1,2.0,2.0
      2027-05-05,1,9.7,9.5
      2027-05-06,1,9.1,2.0
      2027-05-07,1,9.1,2.0
      2027-05-08,1,3.2,8.5
      2027-05-09,1,3.2,8.5
      2027-05-10,1,3.2,8.5
      2027-05-11,1,3.2,8.5
      2027-05-12,1,9.5,6.1

      """
    expect run_plan(flags, "--days 12 --leave sun,mon,tue,fri --csv") == CommandResult { stdout }
  })
}

test "a cup that's left between two of its saved rows makes them one cup" with scenarios {
  with_course(() => {
    write_green("1", green(oblong(8, 8), plane(8, spacing: 1, x_percent: 1.0)))
    write_cups(["2027-05-01,1,3,2.5", "2027-05-04,1,3,2.5"])
    stdout = """
      date        green  x (m)  y (m)  slope
      2027-05-01  1          -      -      -  already in cups.csv
      2027-05-02  1        3.0    2.5  1.00%  left in play
      2027-05-03  1        3.0    2.5  1.00%  left in play
      2027-05-04  1          -      -      -  already in cups.csv

      """
    expect run_plan(usual, "--days 4 --leave sun,mon") == CommandResult { stdout }

    // If it had to move on Monday, Tuesday's cup would be cut in its hole again.
    parted = run_plan(usual, "--days 4 --leave sun")
    daily = run_plan(usual, "--days 4")
    expect daily.exit_code == 1
      and parted == CommandResult {
        exit_code: 1,
        stdout: daily.stdout.replace("\n2027-05-03", "  cut on a day off\n2027-05-03"),
        stderr: daily.stderr + cut_on_sunday("1", "recovery"),
      }
  })
}

test "a cup between the spots is left until its next saved row" with scenarios {
  with_course(() => {
    write_green("1", green(uneven, gentle))
    write_cups(["2027-05-01,1,5.25,4.001", "2027-05-04,1,5.25,4.001"])
    stdout = """
      date        green  x (m)  y (m)  slope
      2027-05-01  1          -      -      -  already in cups.csv
      2027-05-02  1       5.25  4.001  1.03%  left in play
      2027-05-03  1       5.25  4.001  1.03%  left in play
      2027-05-04  1          -      -      -  already in cups.csv

      """
    expect run_plan(usual, "--days 4 --leave sun,mon") == CommandResult { stdout }
  })
}

// Cups that have to be cut on a day off.

fn cut_on_sunday(green: Str, old_cup_breaks: Str = "") -> Text {
  reason = if old_cup_breaks.is_empty() {
    ""
  } else {
    ", since the old cup would break {old_cup_breaks}"
  }

  "warning: green {green}, 2027-05-02: cut on a day off{reason}\n"
}

test "a new cup on a day off is marked, and the warning says why it's needed" with scenarios {
  with_course(() => {
    write_green("1", green(uneven, gentle))
    write_green("2", green(narrow, gentle))
    write_cups(["2027-05-01,1,1.95,4.2", "2027-05-01,2,3.5,7"])
    stdout = """
      date        green  x (m)  y (m)  slope
      2027-05-02  1        9.7    9.5  1.03%  cut on a day off
      2027-05-02  2        3.5    7.0  1.03%  left in play
      2027-05-03  1        9.7    9.5  1.03%  left in play
      2027-05-03  2        3.5    7.0  1.03%  left in play
      2027-05-04  1        9.1    2.0  1.03%
      2027-05-04  2        7.2    2.8  1.03%

      """
    stderr = "warning: green 1, 2027-05-02: cut on a day off, since the old cup would break edge\n"
    expect run_plan(from_sunday, "--days 3 --leave sun,mon") == CommandResult { stdout, stderr }
  })
}

test "a saved day keeps its cups, and one with no cup to leave is planned" with scenarios {
  with_course(() => {
    for (name, corners) in [("1", uneven), ("2", narrow), ("3", uneven)] {
      write_green(name, green(corners, gentle))
    }

    write_cups([
      "2027-04-30,1,5,4.2",
      "2027-05-01,2,3.5,7",
      "2027-05-01,2,6,4",
      "2027-05-01,3,3,3",
      "2027-05-02,3,7,6.5",
    ])
    stdout = """
      date        green  x (m)  y (m)  slope
      2027-05-02  1        9.7    9.5  1.03%  cut on a day off
      2027-05-02  2        7.7    7.6  1.03%  cut on a day off
      2027-05-02  3          -      -      -  already in cups.csv; cut on a day off
      2027-05-03  1        9.7    9.5  1.03%  left in play
      2027-05-03  2        7.7    7.6  1.03%  left in play
      2027-05-03  3        7.0    6.5  1.03%  left in play
      2027-05-04  1        2.0    8.3  1.03%
      2027-05-04  2        2.9    2.3  1.03%
      2027-05-04  3        2.0    8.3  1.03%

      """
    stderr = ["1", "2", "3"].map(green => cut_on_sunday(green)).join("")
    expect run_plan(from_sunday, "--days 3 --leave sun,mon") == CommandResult { stdout, stderr }
  })
}

test "a cup that would break a limit by staying is moved, and the rule is named" with scenarios {
  with_course(() => {
    (rows, height, broken) = each(
      ("2027-05-01,1,1.999,4", "40.03", "edge"),
      ("2027-05-01,1,20,4", "40.03", "unsurveyed + edge"),
      ("2027-05-01,1,3,2", "40.13", "slope"),
      ("2027-05-01,1,3,2", "?", "unsurveyed"),
      ("2027-05-01,1,3,2\n2027-04-18,1,3,3", "40.03", "recovery"),
      ("2027-05-01,1,3,2\n2027-05-16,1,3,3", "40.03", "recovery"),
    )
    heights = """
      40 40.01 40.02 40.03 40.04 40.05 40.06 40.07 40.08
      40 40.01 40.02 40.03 40.04 40.05 40.06 40.07 40.08
      40 40.01 40.02 {height} 40.04 40.05 40.06 40.07 40.08
      40 40.01 40.02 40.03 40.04 40.05 40.06 40.07 40.08
      40 40.01 40.02 40.03 40.04 40.05 40.06 40.07 40.08
      40 40.01 40.02 40.03 40.04 40.05 40.06 40.07 40.08
      40 40.01 40.02 40.03 40.04 40.05 40.06 40.07 40.08
      40 40.01 40.02 40.03 40.04 40.05 40.06 40.07 40.08
      40 40.01 40.02 40.03 40.04 40.05 40.06 40.07 40.08
      """
    write_green("1", green(oblong(8, 8), grid(spacing: "1", heights)))
    write_cups(rows.lines())
    result = run_plan(from_sunday, "--days 1 --leave sun")
    on_a_workday = run_plan(from_sunday, "--days 1")
    expect on_a_workday.exit_code == 0
      and result == CommandResult {
        stdout: "{on_a_workday.stdout.trim_end()}  cut on a day off\n",
        stderr: on_a_workday.stderr + cut_on_sunday("1", broken),
      }
  })
}

test "--csv warns of a cut on a day off, with each rule that the old cup breaks" with scenarios {
  with_course(() => {
    write_green("1", green(uneven, gentle))
    write_cups(["2027-05-01,1,1.95,4.2", "2027-05-16,1,2.5,4.2"])
    expect run_plan(from_sunday, "--days 2 --leave sun,mon --csv") == CommandResult {
      stdout: "2027-05-02,1,9.7,9.5\n2027-05-03,1,9.7,9.5\n",
      stderr: cut_on_sunday("1", "recovery + edge"),
    }
  })
}

test "an old cup isn't blamed on a later row of its own that it would stay until" with scenarios {
  with_course(() => {
    write_green("1", green(uneven, gentle))
    write_cups(["2027-05-01,1,1.95,4.2", "2027-05-04,1,1.95,4.2"])
    stdout = """
      date        green  x (m)  y (m)  slope
      2027-05-02  1        9.7    9.5  1.03%  cut on a day off
      2027-05-03  1        9.7    9.5  1.03%  left in play

      """
    expect run_plan(from_sunday, "--days 2 --leave sun,mon")
      == CommandResult { stdout, stderr: cut_on_sunday("1", "edge") }
    expect run_plan(from_sunday, "--days 2 --leave sun").stderr
      == cut_on_sunday("1", "recovery + edge")
  })
}

test "--sheet marks just the cups that are cut on a day off, saved or new" with scenarios {
  with_course(() => {
    write_green("1", green(uneven, gentle, approach: "0 1"))
    write_green("2", green(narrow, gentle, approach: "0 1"))
    steep_at_the_back = """
      40 40.01 40.02 40.03
      40.04 40.05 40.06 40.07
      40.8 40.81 40.82 40.83
      41.2 41.21 41.22 41.23
      """
    write_green("3", green(uneven, grid(spacing: "4", steep_at_the_back), approach: "0 1"))
    write_cups([
      "2027-05-02,1,7,6.5",
      "2027-05-03,1,7,6.5",
      "2027-05-01,2,3.5,7",
      "2027-05-02,2,3.5,7",
      "2027-05-02,2,6,1.5",
      "2027-05-03,2,3.5,7",
      "2027-05-01,3,1,2",
    ])
    stdout = """
      date        green  third   depth (m)  front (m)  side (m)
      2027-05-01  1      front       12.00       2.00    2.00 L
      2027-05-01  2      middle      12.00       7.00    3.08 L  already in cups.csv
      2027-05-01  3      front       12.00       2.00    1.00 L  already in cups.csv, but breaks edge
      2027-05-02  1      middle      12.00       6.50    4.54 R  already in cups.csv; cut on a day off
      2027-05-02  2      middle      12.00       7.00    3.08 L  already in cups.csv
      2027-05-02  2      front       12.00       1.50    3.06 R  already in cups.csv, but breaks edge; cut on a day off
      2027-05-02  3      front       12.00       3.00    2.05 R  cut on a day off
      2027-05-03  1      middle      12.00       6.50    4.54 R  already in cups.csv
      2027-05-03  2      middle      12.00       7.00    3.08 L  already in cups.csv
      2027-05-03  3      front       12.00       3.00    2.05 R  left in play

      """
    stderr = """
      warning: green 1, 2027-05-02: cut on a day off
      warning: cups.csv, line 6: this cup breaks edge (under 2 m from the outline)
      warning: green 2, 2027-05-02: cut on a day off
      warning: cups.csv, line 8: this cup breaks edge (under 2 m from the outline)
      warning: green 3, 2027-05-02: cut on a day off, since the old cup would break edge

      """
    expect run_plan(usual, "--days 3 --leave sun,mon --rotate --sheet")
      == CommandResult { exit_code: 1, stdout, stderr }
  })
}
