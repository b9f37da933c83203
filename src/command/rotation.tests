// --rotate, which takes the front, middle and back of each green in turn.
import server/scenarios { CommandResult }
import ../main { with_course }
import ./setup {
  Flags, green, grid, oblong, one_spot, plane, refused, run_plan, usual, write_cups, write_green,
}

fn write_three_oblongs() {
  survey = plane(12, spacing: 4, y_percent: 1.0)
  write_green("1", green(oblong(9, 12), survey, approach: "0 1"))
  write_green("2", green(oblong(9, 12), survey, approach: "0 -1"))
  write_green("10", green(oblong(12, 9), survey, approach: "2.5 0"))
}

test "--rotate gives each green a different third, and moves them on each day" with scenarios {
  with_course(() => {
    write_three_oblongs()
    write_cups(["2027-04-30,2,3,6.5", "2027-04-11,10,9,3"])
    stdout = """
      date        green  x (m)  y (m)  slope
      2027-05-01  1        2.0    2.0  1.00%
      2027-05-01  2        7.0    4.0  1.00%
      2027-05-01  10      10.0    7.0  1.00%
      2027-05-02  1        7.0    8.0  1.00%
      2027-05-02  2        2.0    2.0  1.00%
      2027-05-02  10       2.0    2.0  1.00%
      2027-05-03  1        2.0   10.0  1.00%
      2027-05-03  2        7.0   10.0  1.00%
      2027-05-03  10       4.0    7.0  1.00%

      """
    expect run_plan(usual, "--days 3 --rotate") == CommandResult { stdout }
  })
}

test "--csv prints the rotated cups, also for dates before 2027" with scenarios {
  with_course(() => {
    write_three_oblongs()
    write_cups(["2026-12-29,2,3,6.5"])
    flags = Flags { ..usual, from: "2026-12-30" }
    stdout = """
      2026-12-30,1,2.0,4.0
      2026-12-30,2,7.0,2.0
      2026-12-30,10,2.0,2.0
      2026-12-31,1,7.0,10.0
      2026-12-31,2,7.0,10.0
      2026-12-31,10,8.0,7.0

      """
    expect run_plan(flags, "--days 2 --rotate --csv") == CommandResult { stdout }
  })
}

test "--sheet measures a rotated plan, whose cycle a saved cup doesn't shift" with scenarios {
  with_course(() => {
    write_three_oblongs()
    write_cups(["2027-04-30,2,3,6.5", "2027-04-11,10,9,3", "2027-05-02,2,6,9.5"])
    stdout = """
      date        green  third   depth (m)  front (m)  side (m)
      2027-05-01  1      front       12.00       2.00    2.00 L
      2027-05-01  2      middle      12.00       8.00    2.00 L
      2027-05-01  10     back        12.00      10.00    2.00 L
      2027-05-02  1      middle      12.00       8.00    2.00 R
      2027-05-02  2      front       12.00       2.50    3.00 L  already in cups.csv
      2027-05-02  10     front       12.00       2.00    2.00 R
      2027-05-03  1      back        12.00      10.00    2.00 L
      2027-05-03  2      front       12.00       2.00    2.00 R
      2027-05-03  10     middle      12.00       4.00    2.00 L

      """
    expect run_plan(usual, "--days 3 --rotate --sheet") == CommandResult { stdout }
  })
}

// Both tiers are level, and the bank between them is 5%.
const two_tiers = """
  40 40 40 40
  40 40 40 40
  40.2 40.2 40.2 40.2
  40.2 40.2 40.2 40.2
  """

test "a due third with no spot gets a note, and the cup goes elsewhere" with scenarios {
  with_course(() => {
    write_green("1", green(oblong(6, 12), grid(spacing: "4", two_tiers), approach: "0 1"))
    write_cups(["2027-04-30,1,2.3,9.6"])
    flags = Flags { ..usual, recovery_distance: "1" }
    stdout = """
      date        green  x (m)  y (m)  slope
      2027-05-01  1        4.0    2.0  0.00%
      2027-05-02  1        2.0    3.0  0.00%  middle is due, but has no spot: slope
      2027-05-03  1        4.0    9.0  0.00%

      """
    expect run_plan(flags, "--days 3 --rotate") == CommandResult { stdout }
  })
}

test "a rotated day with no spot at all is explained as any other is" with scenarios {
  with_course(() => {
    write_green("1", green(oblong(6, 12), grid(spacing: "4", two_tiers), approach: "0 1"))
    write_cups(["2027-04-30,1,2.3,9.6"])
    flags = Flags { ..usual, recovery_distance: "2.5" }
    stdout = """
      date        green  third  depth (m)  front (m)  side (m)
      2027-05-01  1      front      12.00       2.00    2.00 R
      2027-05-02  1      -              -          -         -  no spot qualifies: recovery, slope, edge
      2027-05-03  1      -              -          -         -  no spot qualifies: recovery, slope, edge

      """
    stderr = run_plan(flags, "--days 3").stderr
    expect stderr.starts_with("green 1, 2027-05-02 to 2027-05-03: no spot qualifies\n")
    expect run_plan(flags, "--days 3 --rotate --sheet")
      == CommandResult { exit_code: 1, stdout, stderr }
  })
}

test "a due third that's too small to hold a spot is blamed on the edge" with scenarios {
  with_course(() => {
    survey = plane(4, spacing: 4, x_percent: 2.0)
    write_green("1", green("0 0, 0.2 0, 0.2 0.2, 0 0.2", survey, approach: "0 1"))
    result = run_plan(Flags { ..one_spot, edge: "0" }, "--days 1 --slope-radius 0.1 --rotate")
    expect result.stdout.ends_with("0.1    0.1  2.00%  front is due, but has no spot: edge\n")
    expect result.exit_code == 0 and result.stderr == ""
  })
}

test "--rotate or --sheet refuses a course in which a green has no approach" with scenarios {
  with_course(() => {
    option = each("--rotate", "--sheet")
    write_green("1", green(oblong(9, 12), plane(12, spacing: 4, y_percent: 1.0), approach: "0 1"))
    write_green("2", green(oblong(9, 12), plane(12, spacing: 4, y_percent: 1.0)))
    expect run_plan(usual, "--days 1 {option}")
      == refused("2.green: {option} needs a line \"approach X Y\" before the origin")
  })
}
