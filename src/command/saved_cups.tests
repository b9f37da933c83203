// Saving a plan, and how the cups in cups.csv are checked afterward.
import server/scenarios { CommandResult, write_file }
import ../main { with_course }
import ./setup {
  Flags, gentle, green, grid, oblong, one_spot, one_spot_green, plane, run_plan, uneven, usual,
  warnings_in, write_cups, write_green,
}

test "rows from --csv can be added to the record, and the next plan honours them" with scenarios {
  with_course(() => {
    write_green("1", one_spot_green)
    write_green("a, b", one_spot_green)
    rows = "2027-05-01,1,2.0,2.0\n2027-05-01,\"a, b\",2.0,2.0\n"
    expect run_plan(one_spot, "--days 1 --csv") == CommandResult { stdout: rows }

    write_cups(rows.lines())
    expect run_plan(one_spot, "--days 1 --csv") == CommandResult {}

    later = run_plan(one_spot, "--days 4 --csv")
    expect later.exit_code == 1
      and later.stdout == "2027-05-04,1,2.0,2.0\n2027-05-04,\"a, b\",2.0,2.0\n"
    expect later.stderr.starts_with("green 1, 2027-05-02 to 2027-05-03: no spot qualifies\n")
  })
}

test "a record is read as a spreadsheet saves it" with scenarios {
  with_course(() => {
    write_green("practice, upper", green(uneven, gentle))
    record = "\u{feff}Date,Green,X,Y\r\n2027-04-30,\"practice, upper\",3,3\r\n,,,\r\n"
    write_file("c/cups.csv", record)
    stdout = """
      2027-05-01,"practice, upper",9.7,9.5
      2027-05-02,"practice, upper",9.1,2.0

      """
    expect run_plan(usual, "--days 2 --csv") == CommandResult { stdout }
  })
}

test "a cup that's just off its green can leave it with no spot" with scenarios {
  with_course(() => {
    write_green("1", green(oblong(4, 4), gentle))
    write_cups(["2027-04-30,1,4.1,2"])
    result = run_plan(Flags { ..usual, recovery_distance: "2.2" }, "--days 1")
    expect result.exit_code == 1 and result.stdout == """
      date        green  x (m)  y (m)  slope
      2027-05-01  1          -      -      -  no spot qualifies: recovery, edge

      """
    expect warnings_in(result)
      == ["warning: cups.csv, line 2: this cup isn't inside green 1's outline"]
  })
}

test "a recovering cup that's off its green gets a warning, and is still avoided" with scenarios {
  with_course(() => {
    write_green("1", one_spot_green)
    write_cups(["2027-04-28,1,20,2", "2027-04-29,1,4.1,2"])
    stderr = "warning: cups.csv, line 3: this cup isn't inside green 1's outline\n"
    expect run_plan(one_spot, "--days 1 --csv")
      == CommandResult { stdout: "2027-05-01,1,2.0,2.0\n", stderr }
    expect run_plan(Flags { ..one_spot, recovery_distance: "2.2" }, "--days 1").stdout
      .contains("qualifies: recovery")
  })
}

const breaks_recovery = "this cup breaks recovery (under 2 m from another cup within 14 days)"

test "a saved cup is reported once a hole has been cut beside it" with scenarios {
  with_course(() => {
    write_green("1", green(oblong(8, 8), plane(8, spacing: 1, x_percent: 1.0)))
    write_cups(["2027-05-01,1,2,2", "2027-04-30,1,2.5,2"])
    stdout = """
      date        green  x (m)  y (m)  slope
      2027-05-01  1          -      -      -  already in cups.csv, but breaks recovery
      2027-05-02  1        6.0    6.0  1.00%

      """
    stderr = "warning: cups.csv, line 2: {breaks_recovery}\n"
    expect run_plan(usual, "--days 2") == CommandResult { exit_code: 1, stdout, stderr }
  })
}

test "a saved cup is judged at its exact position, by every rule" with scenarios {
  with_course(() => {
    heights = """
      40 40.01 40.02 40.03 40.04 40.05 40.06 40.07 40.08
      40 40.01 40.02 40.03 40.04 40.05 40.06 40.07 40.08
      40 40.01 40.02 40.03 40.04 40.05 40.06 40.07 40.08
      40 40.01 40.02 40.03 40.04 40.05 40.06 40.07 40.08
      40 40.01 40.02 40.03 40.04 40.05 40.06 40.07 40.08
      40 40.01 40.02 40.03 40.04 40.05 40.16 40.07 40.08
      40 40.01 40.02 40.03 40.04 40.05 40.06 40.07 40.08
      40 40.01 40.02 40.03 40.04 40.05 40.06 ? 40.08
      40 40.01 40.02 40.03 40.04 40.05 40.06 40.07 40.08
      """
    write_green("1", green(oblong(8, 8), grid(spacing: "1", heights)))
    write_cups([
      "2027-05-01,1,2,2", "2027-05-02,1,4,2", "2027-05-03,1,1.999,6", "2027-05-04,1,6.5,6",
    ])
    stdout = """
      date        green  x (m)  y (m)  slope
      2027-05-01  1          -      -      -  already in cups.csv
      2027-05-02  1          -      -      -  already in cups.csv
      2027-05-03  1          -      -      -  already in cups.csv, but breaks edge
      2027-05-04  1          -      -      -  already in cups.csv, but breaks slope + unsurveyed + edge

      """
    stderr = """
      warning: cups.csv, line 4: this cup breaks edge (under 2 m from the outline)
      warning: cups.csv, line 5: this cup breaks slope (over 3% within 1 m) and unsurveyed (ground of unknown height within 1 m) and edge (under 2 m from the outline)

      """
    expect run_plan(usual, "--days 4") == CommandResult { exit_code: 1, stdout, stderr }
  })
}

test "a cup that's left in play breaks nothing, and one before the plan isn't checked"
    with scenarios {
  with_course(() => {
    write_green("1", green(oblong(8, 8), plane(8, spacing: 1, x_percent: 1.0)))
    write_cups([
      "2027-04-30,1,3,2.5",
      "2027-05-01,1,3,2.5",
      "2027-05-02,1,3,2.5",
      "2027-05-02,1,3,2.5",
      "2027-04-29,1,0.5,7",
    ])
    stdout = """
      date        green  x (m)  y (m)  slope
      2027-05-01  1          -      -      -  already in cups.csv
      2027-05-02  1          -      -      -  already in cups.csv
      2027-05-03  1        6.0    6.0  1.00%

      """
    expect run_plan(usual, "--days 3") == CommandResult { stdout }
  })
}

test "a hole that's used again after a gap breaks recovery, also with --csv" with scenarios {
  with_course(() => {
    write_green("1", green(oblong(8, 8), plane(8, spacing: 1, x_percent: 1.0)))
    write_cups(["2027-04-29,1,3,2.5", "2027-05-01,1,3,2.5"])
    stderr = "warning: cups.csv, line 3: {breaks_recovery}\n"
    expect run_plan(usual, "--days 2 --csv")
      == CommandResult { exit_code: 1, stdout: "2027-05-02,1,6.0,6.0\n", stderr }
  })
}

test "a saved cup on or outside the outline breaks edge, even with no clearance" with scenarios {
  with_course(() => {
    write_green("1", green(oblong(8, 8), plane(8, spacing: 1, x_percent: 1.0)))
    position = each("0,4", "8,8", "8.001,4", "-100000,100000")
    write_cups(["2027-05-01,1,{position}"])
    stderr = """
      warning: cups.csv, line 2: this cup isn't inside green 1's outline
      warning: cups.csv, line 2: this cup breaks unsurveyed (ground of unknown height within 1 m) and edge (under 0 m from the outline)

      """
    expect run_plan(Flags { ..usual, edge: "0" }, "--days 1 --csv")
      == CommandResult { exit_code: 1, stderr }
  })
}

test "a day's note has each rule that any of its cups breaks, once and in order" with scenarios {
  with_course(() => {
    write_green("1", green(oblong(8, 8), plane(8, spacing: 1, x_percent: 1.0)))
    write_cups(["2027-05-01,1,1.5,6", "2027-05-01,1,5,3", "2027-05-01,1,5,3.001"])
    result = run_plan(usual, "--days 1")
    expect result.stdout.ends_with("already in cups.csv, but breaks recovery + edge\n")
    expect result.exit_code == 1 and result.stderr.lines().size == 3
  })
}
