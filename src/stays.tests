import ./samples { at, level_green, square_green, usual }
import ./spots { Green }
import ./weekdays { Weekday, Weekdays }

const here = at(5000, 5000)
const beside = at(5000, 6499)  // It's a millimetre too near, by the usual limits.
const elsewhere = at(2000, 2000)

fn on(day: DayNumber, position: Point = here) -> Cup { Cup { day, at: position } }

// The days on which a cup is left in a plan from day 3, which is a Sunday, through `last`.
fn days_left(
  cups: [Cup],
  days_off: [Weekday] = [:sun, :mon],
  last: DayNumber = 30,
  green: Green = level_green(10),
) -> List<Int> {
  request = Request {
    green,
    limits: usual,
    saved: cups,
    first: 3,
    last,
    days_off: Weekdays { list: days_off },
  }

  stay_from(3, Site(request), cups).rows.map(cup => Int(cup.day))
}

test "a cup stays until somebody cuts, or the plan ends" {
  expect days_left([on(2)]) == [3, 4]
  expect days_left([on(2)], [:sun, :tue]) == [3]
  expect days_left([on(2)], [:mon]) == []
  expect days_left([on(2)], Weekday.all, 6) == [3, 4, 5, 6]
}

test "the day before has to have just one position, however many rows" {
  expect days_left([on(1)]) == []
  expect days_left([on(2), on(2, elsewhere)]) == []
  expect days_left([on(2), on(1, elsewhere), on(2)]) == [3, 4]
}

test "a stay ends at another saved cup, and goes on past its own" {
  expect days_left([on(2), on(4, elsewhere)], Weekday.all) == [3]
  expect days_left([on(2), on(4)], Weekday.all, 6) == [3, 5, 6]
  expect days_left([on(2), on(4), on(4, elsewhere)], Weekday.all, 6) == [3]
}

test "a cup on bad ground isn't left" {
  expect days_left([on(2, at(2000, 5000))]) == [3, 4]
  expect days_left([on(2, each(at(1999, 5000), at(-5000, 5000)))]) == []

  height = each(301, none)
  green = square_green(10, (x, y) => if x == 5 and y == 5 { height } else { 0 })
  expect days_left([on(2)], green: green) == []
}

test "a cup is left only on the days when no hole beside it is recovering or booked" {
  expect days_left([on(2), on(-4, beside)]) == []
  expect days_left([on(2), on(-5, beside)]) == [3, 4]
  expect days_left([on(2), on(10, beside)]) == []
  expect days_left([on(2), on(11, beside)]) == [3]
  expect days_left([on(2), on(12, beside)]) == [3, 4]
}

test "its own rows don't count against it, unless there's a gap between them" {
  expect days_left([on(0), on(1), on(2)]) == [3, 4]
  expect days_left([on(0), on(2)]) == []
  expect days_left([on(2), on(5)]) == [3, 4]
  expect days_left([on(2), on(6)]) == []
  expect days_left([on(2), on(4), on(6)], [:sun, :tue]) == [3, 5]
}

test "a gap that the plan doesn't fill is still a gap" {
  expect days_left([on(2), on(5)], last: 3) == []

  // Monday is too near the booking, which leaves Sunday parted from Tuesday.
  expect days_left([on(2), on(5), on(11, beside)]) == []
}
