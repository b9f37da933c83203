// Files that are missing, damaged or wrong, any of which stops the plan.
import server/scenarios { CommandResult, write_file }
import ../main { with_course }
import ./setup {
  gentle, green, grid, oblong, one_spot, one_spot_green, plane, refused, run_plan, uneven, usual,
  write_cups, write_green,
}

test "a mistake in a file stops the whole plan" with scenarios {
  with_course(() => {
    write_green("1", one_spot_green)
    survey = "origin 0 0\nspacing 4\nheights 3 2\n0 0.08\n0 0.08\n"
    write_green("2", green(oblong(4, 4), survey))
    expect run_plan(one_spot, "--days 1")
      == refused("2.green, line 9: expected 3 heights, but found 2")

    write_cups(["2027-04-29,3,2,2"])
    expect run_plan(one_spot, "--days 1")
      == refused(`cups.csv, line 2: there's no file "3.green" for this cup's green`)
  })
}

test "a missing file is never taken for an empty one" with scenarios {
  with_course(() => {
    write_file("a/1.green", one_spot_green)
    expect run_plan(one_spot, "--days 1", folder: "a")
      == refused(`"a/cups.csv": no such file or folder`)

    write_cups([], folder: "b")
    expect run_plan(one_spot, "--days 1", folder: "b")
      == refused("the course's folder has no .green files")
  })
}

test "a file that's empty, or isn't text, stops the plan" with scenarios {
  with_course(() => {
    write_green("1", one_spot_green)
    write_green("2", "")
    expect run_plan(one_spot, "--days 1")
      == refused(`2.green: the file ends before its line "outline"`)

    write_green("2", one_spot_green)
    file = each("2.green", "cups.csv")
    write_file("c/{file}", [0xff])
    result = run_plan(one_spot, "--days 1")
    expect result.exit_code == 2 and result.stdout == "" and result.stderr.contains(file)
  })
}

fn refused_as_truncated(file: Str) -> CommandResult {
  advice = "so the file may have been cut short; check that line, and add one"
  refused("{file}: the last line has no line break after it, {advice}")
}

test "a cup whose row was cut short isn't moved out of the way" with scenarios {
  with_course(() => {
    write_green("1", one_spot_green)
    write_cups(["2027-04-30,1,0.6,1.9"])
    expect run_plan(one_spot, "--days 1").stdout.contains("qualifies: recovery")

    write_file("c/cups.csv", "date,green,x,y\n2027-04-30,1,0.6,1")
    expect run_plan(one_spot, "--days 1") == refused_as_truncated("cups.csv")
  })
}

test "a last row with no line break is refused, even if it looks whole" with scenarios {
  with_course(() => {
    write_green("1", green(uneven, gentle))
    write_file("c/cups.csv", "date,green,x,y\n2027-04-30,1,3,3.2")
    expect run_plan(usual, "--days 1") == refused_as_truncated("cups.csv")
  })
}

test "a height that was cut short doesn't make steep ground gentle" with scenarios {
  with_course(() => {
    survey = "origin 0 0\nspacing 4\nheights 2 2\n0 0.08\n0 0.08"
    write_green("1", green(oblong(4, 4), survey + "9\n"))
    expect run_plan(one_spot, "--days 1").stdout.contains("qualifies: slope")

    write_green("1", green(oblong(4, 4), survey))
    expect run_plan(one_spot, "--days 1") == refused_as_truncated("1.green")
  })
}

test "--csv prints no rows that would be joined to the record's last line" with scenarios {
  with_course(() => {
    write_green("1", one_spot_green)
    write_file("c/cups.csv", each("date,green,x,y", "date,green,x,y\n2027-04-01,1,2.0,2.0"))
    expect run_plan(one_spot, "--days 1 --csv") == refused_as_truncated("cups.csv")
  })
}

fn refused_jump(line: Int, heights: Str) -> CommandResult {
  problem = "the neighbouring heights {heights} differ by more than 2 m plus the spacing"
  refused("1.green, line {line}: {problem}; write ? for a missing height")
}

test "a patch of 0 for no data doesn't get a cup" with scenarios {
  with_course(() => {
    heights = """
      40 40.01 40.02 40.03 40.04 40.05 40.06 40.07 40.08
      40 0 0 0 0 40.05 40.06 40.07 40.08
      40 0 0 0 0 40.05 40.06 40.07 40.08
      40 0 0 0 0 40.05 40.06 40.07 40.08
      40 0 0 0 0 40.05 40.06 40.07 40.08
      40 40.01 40.02 40.03 40.04 40.05 40.06 40.07 40.08
      40 40.01 40.02 40.03 40.04 40.05 40.06 40.07 40.08
      40 40.01 40.02 40.03 40.04 40.05 40.06 40.07 40.08
      40 40.01 40.02 40.03 40.04 40.05 40.06 40.07 40.08
      """
    write_green("1", green(oblong(8, 8), grid(spacing: "1", heights)))
    expect run_plan(usual, "--days 1") == refused_jump(10, "40 and 0")
  })
}

test "heights may differ by the limit, and by more across a diagonal or a ?" with scenarios {
  with_course(() => {
    heights = """
      40 40.01 40.02 40.03 40.04 40.05 40.06 40.07 40.08
      40 40.01 40.02 40.03 40.04 40.05 40.06 40.07 40.08
      40 40.01 40.02 40.03 40.04 40.05 40.06 40.07 40.08
      40 40.01 40.02 40.03 40.04 40.05 40.06 40.07 40.08
      40 40.01 40.02 40.03 40.04 40.05 40.06 40.07 40.08
      40 40.01 40.02 40.03 40.04 40.05 40.06 40.07 40.08
      40 40.01 40.02 40.03 40.04 40.05 40.06 40.07 40.08
      ? 40.01 40.02 40.03 40.04 40.05 40.06 39.9 41.5
      -999 ? 40.02 40.03 40.04 40.05 40.06 40.07 43.07
      """
    write_green("1", green(oblong(8, 8), grid(spacing: "1", heights)))
    stdout = "date        green  x (m)  y (m)  slope\n2027-05-01  1        2.0    2.0  1.00%\n"
    expect run_plan(usual, "--days 1") == CommandResult { stdout }
  })
}

test "a row that's just over the limit above the one before it is refused" with scenarios {
  with_course(() => {
    heights = """
      40 40.01 40.02 40.03 40.04 40.05 40.06 40.07 40.08
      40 40.01 40.02 40.03 40.04 40.05 40.06 40.07 40.08
      40 40.01 40.02 40.03 40.04 40.05 40.06 40.07 40.08
      40 40.01 40.02 40.03 40.04 40.05 40.06 40.07 40.08
      40 40.01 40.02 40.03 40.04 40.05 40.06 40.07 40.08
      40 40.01 40.02 40.03 40.04 40.05 40.06 40.07 40.08
      40 40.01 40.02 40.03 40.04 40.05 40.06 40.07 40.08
      40 40.01 40.02 40.03 40.04 40.05 40.06 40.07 40.08
      43.0001 43.0101 43.0201 43.0301 43.0401 43.0501 43.0601 43.0701 43.0801
      """
    write_green("1", green(oblong(8, 8), grid(spacing: "1", heights)))
    expect run_plan(usual, "--days 1") == refused_jump(17, "40 and 43.0001")
  })
}

test "an approach of 0 0 stops the plan, even if it isn't needed" with scenarios {
  with_course(() => {
    write_green("1", green(oblong(9, 12), plane(12, spacing: 4, y_percent: 1.0), approach: "0 0"))
    expect run_plan(usual, "--days 7")
      == refused("1.green, line 6: an approach of 0 0 has no direction")
  })
}
