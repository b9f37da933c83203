// --sheet, which prints distances to tape in place of x and y.
import server/scenarios { CommandResult }
import ../main { with_course }
import ./setup { Flags, green, oblong, plane, refused, run_plan, usual, write_cups, write_green }

test "--sheet measures along the direction of play, at any angle" with scenarios {
  with_course(() => {
    write_green("1", green(oblong(9, 12), plane(12, spacing: 4, y_percent: 1.0), approach: "3 4"))
    write_green("2", green(oblong(9, 12), plane(12, spacing: 4, y_percent: 1.0), approach: "-1 1"))
    write_cups(["2027-05-01,1,4,5", "2027-05-01,2,6,3"])
    stdout = """
      date        green  third   depth (m)  front (m)  side (m)
      2027-05-01  1      middle      15.00       6.40    5.00 L  already in cups.csv
      2027-05-01  2      front       14.85       4.24    4.24 L  already in cups.csv
      2027-05-02  1      back        15.00      12.20    2.50 R
      2027-05-02  2      back        14.85      12.02    2.83 L

      """
    expect run_plan(usual, "--days 2 --sheet") == CommandResult { stdout }
  })
}

test "--sheet has a row for each different saved cup, with just its own rules" with scenarios {
  with_course(() => {
    two_lobes = "0 0, 12 0, 12 12, 9 12, 9 6, 7 6, 7 12, 0 12"
    write_green("1", green(two_lobes, plane(12, spacing: 4, y_percent: 1.0), approach: "0 1"))
    write_cups([
      "2027-05-01,1,6,4",
      "2027-05-02,1,5.5,8",
      "2027-05-03,1,10.5,10.005",
      "2027-05-03,1,0.5,3.999",
      "2027-05-03,1,10.5,10.005",
      "2027-05-04,1,8,10",
    ])
    flags = Flags { ..usual, edge: "1" }
    stdout = """
      date        green  third   depth (m)  front (m)  side (m)
      2027-05-01  1      middle      12.00       4.00    6.00 L  already in cups.csv
      2027-05-02  1      middle      12.00       8.00    5.50 L  already in cups.csv
      2027-05-03  1      back        12.00      10.01    1.50 R  already in cups.csv
      2027-05-03  1      front       12.00       4.00    0.50 L  already in cups.csv, but breaks unsurveyed + edge
      2027-05-04  1      -               -          -         -  already in cups.csv, but breaks edge

      """
    stderr = run_plan(flags, "--days 4").stderr
    expect stderr.contains("line 5: this cup breaks unsurveyed")
    expect stderr.contains("line 7: this cup breaks edge")
    expect run_plan(flags, "--days 4 --sheet") == CommandResult { exit_code: 1, stdout, stderr }
  })
}

test "--sheet with --csv is a mistake" with scenarios {
  with_course(() => {
    write_green("1", green(oblong(9, 12), plane(12, spacing: 4, y_percent: 1.0), approach: "0 1"))
    expect run_plan(usual, "--sheet --csv")
      == refused("--sheet and --csv can't be given together (see --help)")
  })
}
