// cupplan: reads a course's files, and prints where to cut each day's cups.
import cli
import io
import system
import time { Date }
import ./course { Refusal, check_approaches, read_course }
import ./course_plan { plan_course }
import ./green_plan { GreenPlan }
import ./guarantees { is_plan_for }
import ./options { Options }
import ./report {
  breach_warning, cutting_sheet, day_warnings, explanations, position_table, record_rows,
  survey_warning,
}

fn read_and_plan(options: Options) -> List<GreenPlan> {
  claim if succeeds {
    any read_course(_) returned course {
      result.size == course.size and any first: Date {
        (options.from is none or options.from == first) and every index, named in course {
          is_plan_for(result[index], named, index, options, first)
        }
      }
    }
  }

  first = options.first_day()
  course = read_course(options.course.path())
  if options.rotate { check_approaches(course, "--rotate") }
  if options.sheet { check_approaches(course, "--sheet") }

  for named in course {
    for line in named.off_green_warnings(first.day_number() - options.recovery_days) {
      io.print_error(line)
    }
  }

  plan_course(course, options, first)
}

fn stop(exit_code: u8, message: Str) -> u8 {
  io.report(exit_code, "cupplan: {system.unquoted_line(message)}")
}

fn main() -> u8 {
  // Nothing is printed until every green has been read and planned, and then it's that plan.
  claim before io.write_stdout(output) {
    any cli.read<Options>(_, _, _, _, _) returned options {
      any read_and_plan(planned_for) returned plans {
        identical(planned_for, options)
          and output
            == if options.csv {
              record_rows(plans).bytes
            } else if options.sheet {
              cutting_sheet(plans).bytes
            } else {
              position_table(plans, options.limits()).bytes
            }
      }
    }
  }

  // The exit code says whether the plan can be used as it stands.
  claim if result == 0 { read_and_plan never failed }
  claim every read_and_plan(_) returned plans {
    if io.write_stdout never failed {
      result == if plans.all(green_plan => green_plan.is_sound()) { 0 } else { 1 }
    } else {
      result == 3
    }
  }

  options = cli.read<Options>("cupplan", reject_repeats: true) catch e { return cli.report(e) }
  plans = read_and_plan(options) catch e {
    return match e {
      Refusal(refusal) => stop(2, refusal.message)
      io.Error(failure) => stop(2, "{failure}")
    }
  }

  output = if options.csv {
    record_rows(plans)
  } else if options.sheet {
    cutting_sheet(plans)
  } else {
    position_table(plans, options.limits())
  }

  io.write_stdout(output) catch e { return stop(3, "the output is incomplete: {e}") }

  for green_plan in plans {
    for breach in green_plan.breaches { io.print_error(breach_warning(breach, options.limits())) }
    for line in explanations(green_plan, options.limits()) { io.print_error(line) }
    if survey_warning(green_plan) is some(line) { io.print_error(line) }
    for line in day_warnings(green_plan, options.limits()) { io.print_error(line) }
  }

  if plans.all(green_plan => green_plan.is_sound()) { 0 } else { 1 }
}
