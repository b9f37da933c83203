// Plans each of a course's greens as the options ask.
import time { Date }
import ./breaches { find_breaches }
import ./course { NamedGreen }
import ./green_plan { GreenPlan }
import ./guarantees { is_plan_for }
import ./options { Options }
import ./planner { left_cups, plan }
import ./request { Request }
import ./site { Site }

pub fn plan_course(course: [NamedGreen], options: Options, first: Date) -> List<GreenPlan> {
  proved require not options.rotate or every named in course { named.green.approach is not none }
  claim result.size == course.size
  claim every place, named in course { is_plan_for(result[place], named, place, options, first) }

  List.filled_by(course.size, place => plan_green(course[place], place, options, first))
}

// `place` is how many greens are listed before this one.
fn plan_green(named: NamedGreen, place: Size, options: Options, first: Date) -> GreenPlan {
  proved require not options.rotate or named.green.approach is not none
  claim is_plan_for(result, named, place, options, first)

  request = Request {
    green: named.green,
    limits: options.limits(),
    saved: named.rows.map(row => row.cup),
    first: first.day_number(),
    last: first.day_number() + options.days - 1,
    days_off: options.days_off(),
    rotation: options.rotation(named.green, place),
  }

  site = Site(request)
  entries = plan(site)
  breaches = find_breaches(site, named.rows, left_cups(entries))
  GreenPlan { name: named.name, request, entries, breaches }
}
