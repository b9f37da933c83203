// cupplan: reads a course's files, and prints where to cut each day's cups.
import cli
import io
import system
import time { Date }
import zone
import ./breaches { are_the_breaches, find_breaches }
import ./course { NamedGreen, Refusal, read_course }
import ./fields { Metres }
import ./geometry { Point }
import ./planner {
  is_right, leaves_only_what_may_be, leaves_what_it_can, left_cups, marks_its_cuts, once_saved,
  plan, planned_cups_meet_the_limits,
}
import ./recovery { Cup, avoids, avoids_other_cups, clash, distant_cups_spoil_nothing }
import ./report {
  GreenPlan, Percent, breach_warning, cutting_sheet, day_warnings, explanations, position_table,
  record_rows, survey_warning,
}
import ./request { Request }
import ./site { Site }
import ./spots { Green, Limits, is_good_ground }
import ./thirds { Rotation }
import ./weekdays { Weekdays }

type SlopeOption = Percent where 0 <= it <= 100, "has to be from 0 to 100"
type DistanceOption = Metres where 0 <= it <= 100_000, "has to be from 0 to 100000"
type RadiusOption = Metres where 0 < it <= 100_000, "has to be above 0, and at most 100000"
type PlanDays = Int where it >= 1, "has to be at least 1"

// Plans daily hole positions. COURSE is a folder with NAME.green for each green, and cups.csv.
data Options {
  course: cli.File,
  max_slope: SlopeOption,             // the steepest ground allowed around a cup
  slope_radius: RadiusOption = 1,     // how far around a cup the ground counts
  edge: DistanceOption,               // the least distance from a cup to the outline
  recovery_distance: DistanceOption,  // how far a cup stays from a recovering hole
  recovery_days: Size,                // for how many days after its date a hole is recovering
  from: Date?,                        // the first day to plan, if it isn't today
  days: PlanDays = 7,                 // how many days to plan
  leave: Weekdays?,                   // the weekdays on which cups stay in play, such as sun,mon
  rotate: Bool,                       // take the front, middle and back of each green in turn
  sheet: Bool,                        // print distances to tape, in place of x and y
  csv: Bool,                          // print rows to add to cups.csv, in place of the table
} where not (sheet and csv), "--sheet and --csv can't be given together"

Options is cli.Cli {
  course as "COURSE",
  max_slope as "--max-slope PERCENT",
  slope_radius as "--slope-radius METRES",
  edge as "--edge METRES",
  recovery_distance as "--recovery-distance METRES",
  recovery_days as "--recovery-days N",
  from as "--from YYYY-MM-DD",
  days as "--days N",
  leave as "--leave DAYS"
}

fn Options.limits(self) -> Limits {
  // No limit is capped, rounded or swapped for another.
  claim result.max_slope == @max_slope.units, result.slope_radius == @slope_radius.units
  claim result.edge == @edge.units, result.recovery_distance == @recovery_distance.units
  claim result.recovery_days == @recovery_days

  Limits {
    max_slope: @max_slope.units,
    slope_radius: @slope_radius.units,
    edge: @edge.units,
    recovery_distance: @recovery_distance.units,
    recovery_days: @recovery_days,
  }
}

fn Options.days_off(self) -> Weekdays {
  claim if @leave is some(given) { result == given } else { result.list.is_empty() }

  @leave else Weekdays {}
}

// The rotation of a green that has `place` others listed before it.
fn Options.rotation(self, green: Green, place: Size) -> Rotation? {
  claim if result is some(turn) { turn.place == place and green.approach == turn.approach }

  if @rotate and green.approach is some(approach) { Rotation { approach, place } } else { none }
}

fn today() -> Date {
  local = zone.local(system.time_zone()) catch _ {
    fail Refusal {
      message: "this computer's time zone is unknown, so give the first day with --from",
    }
  }

  local.to_local(Clock.now()).date
}

// Whether the request has the days, the limits and the days off that were given, and all of the
// green's saved cups, whatever their dates. It's rotated just if that was asked for.
spec fn is_what_was_asked(
  request: Request,
  named: NamedGreen,
  place: Size,
  options: Options,
  first: Date,
) -> Bool {
  request.green == named.green
    and request.limits == options.limits()
    and request.saved == named.rows.map(row => row.cup)
    and request.first == first.day_number()
    and request.last == first.day_number() + options.days - 1
    and request.days_off == options.days_off()
    and request.rotation == options.rotation(named.green, place)
    and (request.rotation is not none) == options.rotate
}

// Whether the plan is for what was asked, and each of its days is right. The saved cups on those
// days are judged by the same limits, and any cut on a day off is found.
spec fn is_plan_for(
  green_plan: GreenPlan,
  named: NamedGreen,
  place: Size,
  options: Options,
  first: Date,
) -> Bool {
  GreenPlan { request, entries, .. } = green_plan
  green_plan.name == named.name
    and is_what_was_asked(request, named, place, options, first)
    and entries.size == options.days
    and are_the_breaches(green_plan.breaches, request, named.rows, left_cups(entries))
    and leaves_only_what_may_be(entries, request, once_saved(request.saved, entries))
    and every index, entry in entries {
      entry.day == request.first + index
        and is_right(entry, request, entries[..index])
        and leaves_what_it_can(entry, request, entries[..index])
        and marks_its_cuts(entry, request, entries[..index])
    }
}

// What exit code 0 stands for: each day has a cup, and no cup on those days is on bad ground or too
// near another, whether they're saved, new or left in play.
pub proof fn sound_plan_meets_the_limits(
  green_plan: GreenPlan,
  named: NamedGreen,
  place: Size,
  options: Options,
  first: Date,
) {
  require is_plan_for(green_plan, named, place, options, first), green_plan.is_sound()

  spec limits = options.limits()
  spec saved = named.rows.map(row => row.cup)
  spec cups = once_saved(saved, green_plan.entries)
  claim every entry in green_plan.entries {
    entry.outcome is :cut(_) | :left(_) or any cup in saved { cup.day == entry.day }
  }

  claim every cup in cups {
    if 0 <= cup.day - first.day_number() < options.days {
      is_good_ground(named.green, limits, cup.at) and avoids_other_cups(cup, cups, limits)
    }
  }

  // A saved cup can only be one cup with its own rows and those that are left in play.
  claim every row in named.rows {
    if 0 <= row.cup.day - first.day_number() < options.days {
      avoids_other_cups(row.cup, saved + left_cups(green_plan.entries), limits)
        and every entry in green_plan.entries {
          if entry.outcome is :cut(at) { not clash(row.cup, Cup { day: entry.day, at }, limits) }
        }
    }
  }

  spec entries = green_plan.entries
  planned_cups_meet_the_limits(entries, green_plan.request)
  spec kept = saved + left_cups(entries)
  prove every cup in kept { cups.has(cup) }
  prove every cup in cups { kept.has(cup) or avoids(cup, saved, limits) }
  prove every cup in saved {
    if 0 <= cup.day - first.day_number() < options.days {
      is_good_ground(named.green, limits, cup.at) and avoids_other_cups(cup, kept, limits)
    }
  }

  prove every cup in saved {
    if avoids_other_cups(cup, kept, limits) { avoids_other_cups(cup, cups, limits) }
  } by {
    if avoids_other_cups(cup, kept, limits) { distant_cups_spoil_nothing(cup, kept, cups, limits) }
  }
}

// Nobody has to move a cup that's said to be left in play, and without --leave, none is said to be.
pub proof fn left_cup_is_the_one_from_the_day_before(
  green_plan: GreenPlan,
  named: NamedGreen,
  place: Size,
  options: Options,
  first: Date,
  index: Size,
  at: Point,
) {
  spec entries = green_plan.entries

  require is_plan_for(green_plan, named, place, options, first)
  require index < entries.size and entries[index].outcome == :left(at)

  spec day = entries[index].day
  claim options.leave is some(weekdays) and weekdays.include(day)
  claim if index > 0 and entries[index - 1].outcome is not :already_saved {
    entries[index - 1].outcome is :cut(same) | :left(same) and same == at
  } else {
    any row in named.rows { row.cup.day == day - 1 and row.cup.at == at }
  }

  claim every row in named.rows {
    row.cup.day != day and if row.cup.day == day - 1 { row.cup.at == at }
  }
}

fn check_approaches(course: [NamedGreen], option: Str) {
  claim succeeds == every named in course { named.green.approach is not none }

  named = course.first_where(named => named.green.approach is none) else return
  fail Refusal {
    message: "{named.name}.green: {option} needs a line \"approach X Y\" before the origin",
  }
}

fn plan_course(options: Options) -> List<GreenPlan> {
  claim if succeeds {
    any read_course(_) returned course {
      result.size == course.size and any first: Date {
        (options.from is none or options.from == first) and every index, named in course {
          is_plan_for(result[index], named, index, options, first)
        }
      }
    }
  }

  first = options.from else today()
  last = first.plus_days(options.days - 1)
    else fail Refusal { message: "the plan would run past the year 9999" }

  course = read_course(options.course.path())
  if options.rotate { check_approaches(course, "--rotate") }
  if options.sheet { check_approaches(course, "--sheet") }

  var plans = List<GreenPlan>()
  for place, named in course {
    invariant plans.size == place
    invariant every index, done in plans { is_plan_for(done, course[index], index, options, first) }

    for line in named.off_green_warnings(first.day_number() - options.recovery_days) {
      io.print_error(line)
    }

    request = Request {
      green: named.green,
      limits: options.limits(),
      saved: named.rows.map(row => row.cup),
      first: first.day_number(),
      last: last.day_number(),
      days_off: options.days_off(),
      rotation: options.rotation(named.green, place),
    }

    site = Site(request)
    entries = plan(site)
    plans.push(GreenPlan {
      name: named.name,
      breaches: find_breaches(site, named.rows, left_cups(entries)),
      request,
      entries,
    })
  }

  plans
}

fn stop(exit_code: u8, message: Str) -> u8 {
  io.report(exit_code, "cupplan: {system.unquoted_line(message)}")
}

fn main() -> u8 {
  // Nothing is printed until every green has been read and planned, and then it's that plan.
  claim before io.write_stdout(output) {
    any cli.read<Options>(_, _, _, _, _) returned options {
      any plan_course(planned_for) returned plans {
        identical(planned_for, options)
          and output
            == if options.csv {
              record_rows(plans).bytes
            } else if options.sheet {
              cutting_sheet(plans).bytes
            } else {
              position_table(plans, options.limits()).bytes
            }
      }
    }
  }

  // The exit code says whether the plan can be used as it stands.
  claim if result == 0 { plan_course never failed }
  claim every plan_course(_) returned plans {
    if io.write_stdout never failed {
      result == if plans.all(green_plan => green_plan.is_sound()) { 0 } else { 1 }
    } else {
      result == 3
    }
  }

  options = cli.read<Options>("cupplan", reject_repeats: true) catch e { return cli.report(e) }
  plans = plan_course(options) catch e {
    return match e {
      Refusal(refusal) => stop(2, refusal.message)
      io.Error(failure) => stop(2, "{failure}")
    }
  }

  output = if options.csv {
    record_rows(plans)
  } else if options.sheet {
    cutting_sheet(plans)
  } else {
    position_table(plans, options.limits())
  }

  io.write_stdout(output) catch e { return stop(3, "the output is incomplete: {e}") }

  for green_plan in plans {
    for breach in green_plan.breaches { io.print_error(breach_warning(breach, options.limits())) }
    for line in explanations(green_plan, options.limits()) { io.print_error(line) }
    if survey_warning(green_plan) is some(line) { io.print_error(line) }
    for line in day_warnings(green_plan, options.limits()) { io.print_error(line) }
  }

  if plans.all(green_plan => green_plan.is_sound()) { 0 } else { 1 }
}
