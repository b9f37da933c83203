// What it means for a green's plan to be right, and what the greenkeeper can then rely on.
// `plan_course` claims `is_plan_for` of each plan that it makes.
import time { Date }
import ./breaches { are_the_breaches }
import ./course { NamedGreen }
import ./geometry { Point }
import ./green_plan { GreenPlan }
import ./options { Options }
import ./planner {
  is_right, leaves_only_what_may_be, leaves_what_it_can, left_cups, marks_its_cuts, once_saved,
  planned_cups_meet_the_limits,
}
import ./recovery { Cup, avoids, avoids_other_cups, clash, distant_cups_spoil_nothing }
import ./request { Request }
import ./spots { is_good_ground }

// Whether the request has the days, the limits and the days off that were given, and all of the
// green's saved cups, whatever their dates. It's rotated just if that was asked for.
spec fn is_what_was_asked(
  request: Request,
  named: NamedGreen,
  place: Size,
  options: Options,
  first: Date,
) -> Bool {
  request.green == named.green
    and request.limits == options.limits()
    and request.saved == named.rows.map(row => row.cup)
    and request.first == first.day_number()
    and request.last == first.day_number() + options.days - 1
    and request.days_off == options.days_off()
    and request.rotation == options.rotation(named.green, place)
    and (request.rotation is not none) == options.rotate
}

// Whether the plan is for what was asked, and each of its days is right. The saved cups on those
// days are judged by the same limits, and any cut on a day off is found.
pub spec fn is_plan_for(
  green_plan: GreenPlan,
  named: NamedGreen,
  place: Size,
  options: Options,
  first: Date,
) -> Bool {
  GreenPlan { request, entries, .. } = green_plan
  green_plan.name == named.name
    and is_what_was_asked(request, named, place, options, first)
    and entries.size == options.days
    and are_the_breaches(green_plan.breaches, request, named.rows, left_cups(entries))
    and leaves_only_what_may_be(entries, request, once_saved(request.saved, entries))
    and every index, entry in entries {
      entry.day == request.first + index
        and is_right(entry, request, entries[..index])
        and leaves_what_it_can(entry, request, entries[..index])
        and marks_its_cuts(entry, request, entries[..index])
    }
}

// What exit code 0 stands for: each day has a cup, and no cup on those days is on bad ground or too
// near another, whether they're saved, new or left in play.
pub proof fn sound_plan_meets_the_limits(
  green_plan: GreenPlan,
  named: NamedGreen,
  place: Size,
  options: Options,
  first: Date,
) {
  require is_plan_for(green_plan, named, place, options, first), green_plan.is_sound()

  spec limits = options.limits()
  spec saved = named.rows.map(row => row.cup)
  spec cups = once_saved(saved, green_plan.entries)
  claim every entry in green_plan.entries {
    entry.outcome is :cut(_) | :left(_) or any cup in saved { cup.day == entry.day }
  }

  claim every cup in cups {
    if 0 <= cup.day - first.day_number() < options.days {
      is_good_ground(named.green, limits, cup.at) and avoids_other_cups(cup, cups, limits)
    }
  }

  // A saved cup can only be one cup with its own rows and those that are left in play.
  claim every row in named.rows {
    if 0 <= row.cup.day - first.day_number() < options.days {
      avoids_other_cups(row.cup, saved + left_cups(green_plan.entries), limits)
        and every entry in green_plan.entries {
          if entry.outcome is :cut(at) { not clash(row.cup, Cup { day: entry.day, at }, limits) }
        }
    }
  }

  spec entries = green_plan.entries
  planned_cups_meet_the_limits(entries, green_plan.request)
  spec kept = saved + left_cups(entries)
  prove every cup in kept { cups.has(cup) }
  prove every cup in cups { kept.has(cup) or avoids(cup, saved, limits) }
  prove every cup in saved {
    if 0 <= cup.day - first.day_number() < options.days {
      is_good_ground(named.green, limits, cup.at) and avoids_other_cups(cup, kept, limits)
    }
  }

  prove every cup in saved {
    if avoids_other_cups(cup, kept, limits) { avoids_other_cups(cup, cups, limits) }
  } by {
    if avoids_other_cups(cup, kept, limits) { distant_cups_spoil_nothing(cup, kept, cups, limits) }
  }
}

// Nobody has to move a cup that's said to be left in play, and without --leave, none is said to be.
pub proof fn left_cup_is_the_one_from_the_day_before(
  green_plan: GreenPlan,
  named: NamedGreen,
  place: Size,
  options: Options,
  first: Date,
  index: Size,
  at: Point,
) {
  spec entries = green_plan.entries

  require is_plan_for(green_plan, named, place, options, first)
  require index < entries.size and entries[index].outcome == :left(at)

  spec day = entries[index].day
  claim options.leave is some(weekdays) and weekdays.include(day)
  claim if index > 0 and entries[index - 1].outcome is not :already_saved {
    entries[index - 1].outcome is :cut(same) | :left(same) and same == at
  } else {
    any row in named.rows { row.cup.day == day - 1 and row.cup.at == at }
  }

  claim every row in named.rows {
    row.cup.day != day and if row.cup.day == day - 1 { row.cup.at == at }
  }
}
