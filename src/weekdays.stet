// The days of the week, as the greenkeeper lists them on the command line.
import time { Date, DayNumber }

pub type Weekday = mon | tue | wed | thu | fri | sat | sun

pub data Weekdays { list: List<Weekday> = [] }

pub fn Weekdays.include(self, day: DayNumber) -> Bool {
  @list.has(Weekday.all[Date.from_day_number(day).weekday() - 1])
}

pub Weekdays is Shown {
  fn text(self) -> Text { @list.map(weekday => weekday.name).join(",") }
}

pub Weekdays is FromText {
  misfit = "must be different days from mon,tue,wed,thu,fri,sat,sun, with commas between"

  fn read(text: Str) -> Weekdays? {
    var list = List<Weekday>()
    for name in text.split(',') {
      weekday = try Weekday.from_name(name)
      if list.has(weekday) { return none }
      list.push(weekday)
    }

    Weekdays { list }
  }
}
