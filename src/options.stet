// The command line. The comments on Options are what --help prints.
import cli
import system
import time { Date }
import zone
import ./course { Refusal }
import ./fields { Metres, Percent }
import ./spots { Green, Limits }
import ./thirds { Rotation }
import ./weekdays { Weekdays }

type SlopeOption = Percent where 0 <= it <= 100, "has to be from 0 to 100"
type DistanceOption = Metres where 0 <= it <= 100_000, "has to be from 0 to 100000"
type RadiusOption = Metres where 0 < it <= 100_000, "has to be above 0, and at most 100000"
type PlanDays = Int where it >= 1, "has to be at least 1"

// Plans daily hole positions. COURSE is a folder with NAME.green for each green, and cups.csv.
pub data Options {
  course: cli.File,
  max_slope: SlopeOption,             // the steepest ground allowed around a cup
  slope_radius: RadiusOption = 1,     // how far around a cup the ground counts
  edge: DistanceOption,               // the least distance from a cup to the outline
  recovery_distance: DistanceOption,  // how far a cup stays from a recovering hole
  recovery_days: Size,                // for how many days after its date a hole is recovering
  from: Date?,                        // the first day to plan, if it isn't today
  days: PlanDays = 7,                 // how many days to plan
  leave: Weekdays?,                   // the weekdays on which cups stay in play, such as sun,mon
  rotate: Bool,                       // take the front, middle and back of each green in turn
  sheet: Bool,                        // print distances to tape, in place of x and y
  csv: Bool,                          // print rows to add to cups.csv, in place of the table
} where not (sheet and csv), "--sheet and --csv can't be given together"

pub Options is cli.Cli {
  course as "COURSE",
  max_slope as "--max-slope PERCENT",
  slope_radius as "--slope-radius METRES",
  edge as "--edge METRES",
  recovery_distance as "--recovery-distance METRES",
  recovery_days as "--recovery-days N",
  from as "--from YYYY-MM-DD",
  days as "--days N",
  leave as "--leave DAYS"
}

pub fn Options.limits(self) -> Limits {
  // No limit is capped, rounded or swapped for another.
  claim result.max_slope == @max_slope.units, result.slope_radius == @slope_radius.units
  claim result.edge == @edge.units, result.recovery_distance == @recovery_distance.units
  claim result.recovery_days == @recovery_days

  Limits {
    max_slope: @max_slope.units,
    slope_radius: @slope_radius.units,
    edge: @edge.units,
    recovery_distance: @recovery_distance.units,
    recovery_days: @recovery_days,
  }
}

pub fn Options.days_off(self) -> Weekdays {
  claim if @leave is some(given) { result == given } else { result.list.is_empty() }

  @leave else Weekdays {}
}

// The rotation of a green that has `place` others listed before it.
pub fn Options.rotation(self, green: Green, place: Size) -> Rotation? {
  claim if result is some(turn) { turn.place == place and green.approach == turn.approach }

  if @rotate and green.approach is some(approach) { Rotation { approach, place } } else { none }
}

pub fn Options.first_day(self) -> Date {
  claim if succeeds { @from is none or @from == result }

  first = @from else today()
  if first.plus_days(@days - 1) is none {
    fail Refusal { message: "the plan would run past the year 9999" }
  }

  first
}

fn today() -> Date {
  local = zone.local(system.time_zone()) catch _ {
    fail Refusal {
      message: "this computer's time zone is unknown, so give the first day with --from",
    }
  }

  local.to_local(Clock.now()).date
}
