// A plan with none of the options for days off, the rotation or the sheet.
import server/scenarios { CommandResult }
import ../main { with_course }
import ./setup {
  Flags, gentle, green, grid, oblong, one_spot, one_spot_green, plane, run_plan, uneven, usual,
  write_cups, write_green,
}

test "a green with no spot is explained, and the others are still planned" with scenarios {
  with_course(() => {
    write_green("1", one_spot_green)
    write_green("2", one_spot_green)
    write_cups(["2027-04-29,1,2,2"])
    stdout = """
      date        green  x (m)  y (m)  slope
      2027-05-01  1          -      -      -  no spot qualifies: recovery, unsurveyed + edge
      2027-05-01  2        2.0    2.0  2.00%

      """
    stderr = """
      green 1, 2027-05-01: no spot qualifies
        1 spot fails only on recovery (under 1.5 m from another cup within 2 days)
        824 spots fail only on unsurveyed (ground of unknown height within 1 m) and edge (under 2 m from the outline)

      """
    expect run_plan(one_spot, "--days 1") == CommandResult { exit_code: 1, stdout, stderr }
  })
}

test "a green that's too small for any spot is blamed on its edge" with scenarios {
  with_course(() => {
    write_green("1", green("0 0, 0.1 0, 0 0.1", plane(4, spacing: 4, x_percent: 2.0)))
    result = run_plan(one_spot, "--days 1")
    expect result.exit_code == 1 and result.stdout.ends_with("no spot qualifies: edge\n")
    expect result.stderr.ends_with("  edge: the outline is too small to hold any spot\n")
  })
}

test "a plan for years is printed whole, with every day that has no spot" with scenarios {
  with_course(() => {
    write_green("1", one_spot_green)

    // The one usable spot is open on every third day.
    result = run_plan(one_spot, "--days 1200")
    expect result.exit_code == 1 and result.stdout.lines().size == 1201
    expect result.stdout.count("2.0    2.0") == 400 and result.stderr.count("no spot") == 400
  })
}

test "the slope that's shown is the steepest within the slope radius" with scenarios {
  with_course(() => {
    // The ground is level to 0.5 m from the middle, climbs by 1% to 1.5 m, and then by 2%.
    heights = List.filled(5, "0 0 0 0 0.01 0.03").join("\n")
    write_green("1", green(oblong(4, 4), grid(spacing: "1", heights, origin: "-0.5 0")))
    (radius, slope) = each(("0.5", "0.00%"), ("0.501", "1.00%"), ("1.501", "2.00%"))
    expect run_plan(one_spot, "--days 1 --slope-radius {radius}").stdout.ends_with("2.0  {slope}\n")
  })
}

test "a bank and a missing height each keep cups a slope radius away" with scenarios {
  with_course(() => {
    heights = """
      40.2 40.21 40.22 40.23 40.24 40.25 40.26
      40 40.01 40.02 40.03 40.04 40.05 40.06
      40 40.01 40.02 40.03 40.04 40.05 40.06
      40 40.01 40.02 40.03 40.04 40.05 40.06
      40 40.01 40.02 40.03 40.04 40.05 40.06
      40 40.01 40.02 40.03 40.04 40.05 40.06
      40 40.01 40.02 40.03 40.04 40.05 ?
      """
    write_green("1", green(uneven, grid(spacing: "2", heights)))
    stdout = """
      date        green  x (m)  y (m)  slope
      2027-05-01  1        2.0    3.5  0.50%
      2027-05-02  1        9.7    8.5  0.50%
      2027-05-03  1        9.2    3.5  0.50%

      """
    expect run_plan(usual, "--days 3 --slope-radius 1.5") == CommandResult { stdout }
  })
}

test "a booked cup is avoided only within the recovery days, so not if its year is wrong"
    with scenarios {
  with_course(() => {
    for name in ["1", "2", "3"] { write_green(name, green(uneven, gentle)) }
    write_cups(["2027-05-15,1,2,2", "2027-05-16,2,2,2", "2028-04-30,3,2,2"])
    stdout = """
      date        green  x (m)  y (m)  slope
      2027-05-01  1        4.0    2.0  1.03%
      2027-05-01  2        2.0    2.0  1.03%
      2027-05-01  3        2.0    2.0  1.03%

      """
    expect run_plan(usual, "--days 1") == CommandResult { stdout }
  })
}

test "a long recovery reaches cups from long before the plan, and long after it" with scenarios {
  with_course(() => {
    write_green("1", one_spot_green)
    (date, days_apart) = each(
      ("2027-04-16", 15),
      ("2027-03-01", 61),
      ("2017-05-01", 3652),
      ("2027-05-02", 1),
      ("2037-05-01", 3653),
    )
    write_cups(["{date},1,2,2"])
    resting = run_plan(Flags { ..one_spot, recovery_days: days_apart }, "--days 1")
    expect resting.exit_code == 1 and resting.stdout.contains("qualifies: recovery")

    warning = "warning: green 1, 2027-05-01: too near the cup of {date}, if that stayed in play\n"
    stderr: Text = if date < "2027-05-01" { warning } else { "" }
    expect run_plan(Flags { ..one_spot, recovery_days: days_apart - 1 }, "--days 1 --csv")
      == CommandResult { stdout: "2027-05-01,1,2.0,2.0\n", stderr }
  })
}

test "a cup counts for its own green alone, however alike the names are" with scenarios {
  with_course(() => {
    names: List<Text> = ["01", "1", "10", "21", "1A", "1a"]
    for name in names { write_green(name, one_spot_green) }
    for used in names {
      write_cups(["2027-04-30,{used},2,2"])
      expect run_plan(one_spot, "--days 1 --csv").stdout
        == names.filter(name => name != used).map(name => "2027-05-01,{name},2.0,2.0\n").join("")
    }
  })
}

test "a repeated row wears the turf twice" with scenarios {
  with_course(() => {
    for name in ["1", "2"] { write_green(name, green(uneven, gentle)) }
    write_cups([
      "2027-04-30,1,3,3",
      "2027-04-29,1,9,8.5",
      "2027-04-28,1,3,7.5",
      "2027-04-30,2,3,3",
      "2027-04-29,2,9,8.5",
      "2027-04-28,2,3,7.5",
      "2027-04-30,2,3,3",
    ])
    stdout = """
      date        green  x (m)  y (m)  slope
      2027-05-01  1        9.1    2.0  1.03%
      2027-05-01  2        9.1    2.0  1.03%
      2027-05-02  1        6.7    5.2  1.03%
      2027-05-02  2        7.0    5.4  1.03%

      """
    expect run_plan(usual, "--days 2") == CommandResult { stdout }
  })
}

test "a tie in wear goes to the least x, whichever row comes first" with scenarios {
  with_course(() => {
    for name in ["1", "2"] {
      write_green(name, green(oblong(10, 10), plane(10, spacing: 10)))
    }

    write_cups([
      "2027-04-29,1,5,3",
      "2027-04-30,1,7,3",
      "2027-04-30,1,3,3",
      "2027-04-29,2,5,3",
      "2027-04-30,2,3,3",
      "2027-04-30,2,7,3",
    ])
    stdout = """
      date        green  x (m)  y (m)  slope
      2027-05-01  1        2.0    8.0  0.00%
      2027-05-01  2        2.0    8.0  0.00%

      """
    expect run_plan(usual, "--days 1") == CommandResult { stdout }
  })
}

test "a tie in wear goes to the least y, also when the rows are in order" with scenarios {
  with_course(() => {
    write_green("1", green(oblong(10, 10), plane(10, spacing: 10)))
    write_cups(["2027-04-29,1,4,2", "2027-04-29,1,4,8", "2027-04-30,1,4,4", "2027-04-30,1,4,6"])
    expect run_plan(usual, "--days 1 --csv") == CommandResult { stdout: "2027-05-01,1,8.0,2.0\n" }
  })
}
