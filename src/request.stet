// All that one green's plan is made from.
import time { DayNumber }
import ./recovery { Cup }
import ./spots { Green, Limits }
import ./thirds { Rotation }
import ./weekdays { Weekdays }

pub data Request {
  green: Green,
  limits: Limits,
  saved: List<Cup>,  // the green's cups in cups.csv, whatever their dates, in the file's order
  first: DayNumber,  // The plan runs from `first` through `last`.
  last: DayNumber,
  days_off: Weekdays = Weekdays {},
  rotation: Rotation? = none,
} where first <= last
