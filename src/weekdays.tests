test "weekdays may be listed in any order" {
  expect Weekdays.read("wed") == Weekdays { list: [:wed] }
  expect Weekdays.read("sun,mon") == Weekdays { list: [:sun, :mon] }
  expect Weekdays.read("sat,fri,thu,wed,tue,mon,sun")?.list.size == 7
}

test "anything but a list of different weekdays is refused" {
  text = each("", ",", "sun,", ",sun", "sun,,mon", "sun, mon", "sun mon", "Sun", "sunday", "7")
  expect Weekdays.read(text) is none
  expect Weekdays.read("sun,mon,sun") is none
}

test "each name stands for its own day of the week, also before 1970" {
  monday = Date.parse(each("2027-05-03", "1969-12-29", "0000-01-03")) else panic("it's a date")
  for index, name in ["mon", "tue", "wed", "thu", "fri", "sat", "sun"] {
    weekdays = Weekdays.read(name) else panic("it's a weekday")
    for later in 0..14 {
      expect weekdays.include(monday.day_number() + later) == (later % 7 == index)
    }
  }
}
