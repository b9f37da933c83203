// The limits and the days to plan, as they're given on the command line.
import time
import server/scenarios { run_command }
import ../main { with_course }
import ./setup { Flags, one_spot, one_spot_green, run_plan, write_cups, write_green }

test "each limit reaches the planner at its full precision" with scenarios {
  with_course(() => {
    write_green("1", one_spot_green)
    expect run_plan(Flags { ..one_spot, max_slope: "1.99" }, "--days 1").stdout
      .contains("qualifies: slope")
    expect run_plan(Flags { ..one_spot, edge: "2.001" }, "--days 1").stdout
      .contains("qualifies: edge")
    expect run_plan(one_spot, "--days 1 --slope-radius 2").exit_code == 0
    expect run_plan(one_spot, "--days 1 --slope-radius 2.001").stdout
      .contains("qualifies: unsurveyed")

    write_cups(["2027-04-29,1,0.5,2"])
    expect run_plan(one_spot, "--days 1").exit_code == 0
    expect run_plan(Flags { ..one_spot, recovery_distance: "1.501" }, "--days 1").stdout
      .contains("qualifies: recovery")
  })
}

test "a limit that's missing, repeated or out of range is refused" with scenarios {
  with_course(() => {
    write_green("1", one_spot_green)
    arguments = each(
      "--max-slope 2 --recovery-days 2",
      "--max-slope 2 --edge=-1 --recovery-days 2",
      "--max-slope 2 --edge 2 --edge 1 --recovery-days 2",
      "--max-slope 2.001 --edge 2 --recovery-days 2",
      "--max-slope 2 --edge 2 --recovery-days=-1",
      "--max-slope 2 --edge 2 --recovery-days 2 --slope-radius 0",
    )
    result = run_command("c {arguments} --recovery-distance 1.5 --from 2027-05-01 --days 1")
    expect result.exit_code == 2 and result.stdout == ""
  })
}

const limits = "--max-slope 2 --edge 2 --recovery-distance 1.5 --recovery-days 2"

test "a plan with no days, or past the year 9999, is refused" with scenarios {
  with_course(() => {
    write_green("1", one_spot_green)
    days = each("--days 0", "--days 9223372036854775807", "--from 9999-12-31 --days 2")
    result = run_command("c {limits} {days}")
    expect result.exit_code == 2 and result.stdout == ""
  })
}

test "a plan starts today by the local clock, and runs for a week" with scenarios {
  with_course(() => {
    write_green("1", one_spot_green)
    (zone_rule, offset) = each(("EAST-12", 12h), ("WEST12", -12h))
    lines = run_command("TZ={zone_rule} c {limits}").stdout
    expect lines.lines().size == 8
    expect lines.lines()[1].starts_with("{time.date(Clock.now() + offset)}")
  })
}
