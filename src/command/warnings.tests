// The order of all warnings, and the two that are about what the files can't show: a cup that may
// have stayed in play, and a fine survey that may read as steep.
import server/scenarios { CommandResult, write_file }
import ../main { with_course }
import ../samples { metres }
import ./setup {
  Flags, green, grid, oblong, one_spot, one_spot_green, plane, run_plan, usual, warnings_in,
  write_cups, write_green,
}

test "warnings are about the folder, then the record, and then each green's plan" with scenarios {
  with_course(() => {
    fine_and_steep = green("0 0, 0.4 0, 0 0.4", grid(spacing: "0.5", "0 0.1\n0 0.1"))
    write_green("1", fine_and_steep)
    write_green("2", one_spot_green)
    write_file("c/3.GREEN", one_spot_green)
    write_cups(["2027-04-01,2,2,2", "2027-04-30,2,9,9", "2027-05-02,1,9,9"])
    expect run_plan(usual, "--days 2 --leave sat,sun").stderr == """
      warning: 3.GREEN isn't read, since its name doesn't end in .green
      warning: cups.csv, line 4: this cup isn't inside green 1's outline
      warning: cups.csv, line 3: this cup isn't inside green 2's outline
      warning: cups.csv, line 4: this cup breaks unsurveyed (ground of unknown height within 1 m) and edge (under 2 m from the outline)
      green 1, 2027-05-01: no spot qualifies
        3 spots fail only on slope (over 3% within 1 m) and unsurveyed (ground of unknown height within 1 m) and edge (under 2 m from the outline)
      warning: green 1 is surveyed every 0.5 m, so rounded or noisy heights may read as slope
      warning: green 1, 2027-05-02: cut on a day off
      warning: green 2, 2027-05-01: cut on a day off, since the old cup would break unsurveyed + edge
      warning: green 2, 2027-05-01: too near the cup of 2027-04-01, if that stayed in play

      """
  })
}

// Only the middle 2 m of a 10 m square are usable, so a cup at its centre leaves no spot.
const from_mid_may = Flags { ..usual, edge: "4", from: "2027-05-16" }

test "a new cup beside one that may have stayed in play is kept, with a warning" with scenarios {
  with_course(() => {
    write_green("1", green(oblong(10, 10), plane(10, spacing: 10)))
    write_cups(["2027-05-01,1,5,5"])
    stdout = """
      date        green  x (m)  y (m)  slope
      2027-05-16  1        4.0    4.0  0.00%
      2027-05-17  1        6.0    6.0  0.00%

      """
    stderr = """
      warning: green 1, 2027-05-16: too near the cup of 2027-05-01, if that stayed in play
      warning: green 1, 2027-05-17: too near the cup of 2027-05-01, if that stayed in play

      """
    expect run_plan(from_mid_may, "--days 2") == CommandResult { stdout, stderr }
  })
}

test "a cup may have stayed until the day before its green's next, and no longer" with scenarios {
  with_course(() => {
    write_green("1", green(oblong(10, 10), plane(10, spacing: 10)))
    warning = "warning: green 1, 2027-05-16: too near the cup of 2027-04-20, if that stayed in play"
    (next, stderr) = each(("2027-05-02", ""), ("2027-05-03", "{warning}\n"))
    write_cups(["{next},1,1,1", "2027-04-20,1,5,5", "2027-04-19,1,5,5"])
    expect run_plan(from_mid_may, "--days 1 --csv")
      == CommandResult { stdout: "2027-05-16,1,6.0,6.0\n", stderr }
  })
}

test "a hole that's cut again gets the warning, but not once it's left or saved" with scenarios {
  with_course(() => {
    write_green("1", one_spot_green)
    write_cups(["2027-04-01,1,2,2"])
    more = "--days 2 --leave sun --csv"
    stdout = "2027-05-01,1,2.0,2.0\n2027-05-02,1,2.0,2.0\n"
    stderr =
      "warning: green 1, 2027-05-01: too near the cup of 2027-04-01, if that stayed in play\n"
    expect run_plan(one_spot, more) == CommandResult { stdout, stderr }

    write_cups(["2027-04-01,1,2,2", "2027-05-01,1,2.0,2.0", "2027-05-02,1,2.0,2.0"])
    expect run_plan(one_spot, more) == CommandResult {}
  })
}

fn fine_survey_warning(spacing: Str) -> Text {
  "warning: green 1 is surveyed every {spacing} m, so rounded or noisy heights may read as slope\n"
}

test "a gentle green that fails on rounded heights gets a hint, once" with scenarios {
  with_course(() => {
    // It climbs by 1%, so each height is rounded to the same centimetre for four rows.
    rows = List.filled_by(17, row => List.filled(17, "40.0{(row + 2) / 4}").join(" "))
    write_green("1", green(oblong(4, 4), grid(spacing: "0.25", rows.join("\n"))))
    stdout = """
      date        green  x (m)  y (m)  slope
      2027-05-01  1          -      -      -  no spot qualifies: slope
      2027-05-02  1          -      -      -  no spot qualifies: slope

      """
    explanation = """
      green 1, 2027-05-01 to 2027-05-02: no spot qualifies
        441 spots fail only on slope (over 3% within 1 m)

      """
    expect run_plan(Flags { ..usual, edge: "1" }, "--days 2")
      == CommandResult { exit_code: 1, stdout, stderr: explanation + fine_survey_warning("0.25") }
  })
}

type Spacing = Int where 1 <= it <= 2000

test "steep ground gets that hint at any spacing under 1 m, and at no other" (drawn: Spacing)
    with scenarios {
  with_course(() => {
    for spacing in [drawn, 999, 1000] {
      write_green("1", green("0 0, 0.4 0, 0 0.4", grid(metres(spacing), "0 0.1\n0 0.1")))
      result = run_plan(one_spot, "--days 1 --csv")
      expect result.exit_code == 1 and result.stderr.contains("only on slope")

      hints = warnings_in(result).map(line => "{line}\n").join("")
      expect hints == if spacing < 1000 { fine_survey_warning(metres(spacing)) } else { "" }
    }
  })
}
