// cupplan: reads a course's files, and prints where to cut each day's cups.
import cli
import io
import system
import ./course { Refusal, check_approaches, read_course }
import ./course_plan { plan_course }
import ./options { Options }
import ./report { cutting_sheet, position_table, record_rows, warning_text }
import ./spots { Limits }
import ./warnings { Warning, about_folder, about_plan, about_record }

fn main() -> u8 {
  // The options are those that were given, and the exit code is that of the run.
  claim before run(given) {
    any cli.read<Options>(_, _, _, _, _) returned options { identical(given, options) }
  }

  claim every run(_) returned exit_code { result == exit_code }
  claim if result == 0 { run never failed }

  options = cli.read<Options>("cupplan", reject_repeats: true) catch e { return cli.report(e) }
  run(options) catch e {
    match e {
      Refusal(refusal) => stop(2, refusal.message)
      io.Error(failure) => stop(2, "{failure}")
    }
  }
}

// Prints the plan and all of its warnings, and returns the exit code.
fn run(options: Options) -> u8 {
  // The course is read from the folder that was given, with all the files that are in it.
  claim before read_course(folder, listing) {
    folder == options.course.path()
      and any io.list_names(listed) returned files { listed == folder and files == listing }
  }

  // That course is planned by the options, from the day that was given.
  claim before plan_course(planned, planned_for, first) {
    (any read_course(_, _) returned course { identical(planned, course) })
      and identical(planned_for, options)
      and (options.from is none or options.from == first)
  }

  // No plan is printed until every green has been read and planned, and then it's that plan.
  claim before io.write_stdout(output) {
    any plan_course(_, _, _) returned plans {
      output
        == if options.csv {
          record_rows(plans).bytes
        } else if options.sheet {
          cutting_sheet(plans).bytes
        } else {
          position_table(plans, options.limits()).bytes
        }
    }
  }

  // The exit code says whether the plan can be used as it stands.
  claim succeeds == any plan_course(_, _, _) returned _ { true }
  claim every plan_course(_, _, _) returned plans {
    succeeds
      and if io.write_stdout never failed {
        result == if plans.all(plan => plan.is_sound()) { 0 } else { 1 }
      } else {
        result == 3
      }
  }

  (folder, limits, first) = (options.course.path(), options.limits(), options.first_day())
  files = io.list_names(folder)
  warn(about_folder(files), limits)  // A misnamed green may be why the course is then refused.

  course = read_course(folder, files)
  if options.rotate { check_approaches(course, "--rotate") }
  if options.sheet { check_approaches(course, "--sheet") }
  for named in course {
    warn(about_record(named, first.day_number() - limits.recovery_days), limits)
  }

  plans = plan_course(course, options, first)
  output = if options.csv {
    record_rows(plans)
  } else if options.sheet {
    cutting_sheet(plans)
  } else {
    position_table(plans, limits)
  }

  io.write_stdout(output) catch e { return stop(3, "the output is incomplete: {e}") }
  for plan in plans { warn(about_plan(plan), limits) }

  if plans.all(plan => plan.is_sound()) { 0 } else { 1 }
}

fn warn(warnings: [Warning], limits: Limits) {
  for warning in warnings { io.print_error(warning_text(warning, limits)) }
}

fn stop(exit_code: u8, message: Str) -> u8 {
  io.report(exit_code, "cupplan: {system.unquoted_line(message)}")
}
