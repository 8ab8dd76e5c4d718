import ./dutch_time { as_printed }

test "every time of the service day reads back" {
  season: Season? = each(none, :summer, :winter)
  for minute in 0..48 * 60 {
    time = ClockTime { minute, season }
    expect ClockTime.read("{time}") == time
  }
}

test "the hour may have one digit" { expect ClockTime.read("8:05") == ClockTime { minute: 485 } }

test "anything else isn't a time" {
  text = each("", ":", ":30", "8", "8:5", "08:60", "48:00", "-1:00", "008:00", "08:00:00", "8.30")
  expect ClockTime.read(text) is none
}

test "a time after midnight is marked" {
  expect DayClock.steady.show(0) == "00:00"
  expect DayClock.steady.show(1439) == "23:59"
  expect DayClock.steady.show(1440) == "00:00+1"
}

test "a time on the day before is marked" {
  expect DayClock.steady.show(-1) == "23:59-1"
  expect DayClock.steady.show(-1440) == "00:00-1"
}

test "only a season may follow a time" {
  expect ClockTime.read(each("02:30 ", "02:30 pm", "02:30 winter time", " winter")) is none
}

test "the clocks change in the night before the last Sunday of March and of October" {
  (date, expected) = each(
    ("2027-03-25", DayClock.steady),
    ("2027-03-26", DayClock.forward(50 * 60)),
    ("2027-03-27", DayClock.forward(26 * 60)),
    ("2027-03-29", DayClock.forward(-21 * 60)),
    ("2027-03-30", DayClock.steady),
    ("2027-10-31", DayClock.back(3 * 60)),
    ("0000-01-01", DayClock.steady),
    ("9999-12-31", DayClock.steady),
  )
  expect DayClock(Date.parse(date) else panic("that's a date")) == expected
}

test "from a day before the service day to a day after it, times are the time zone database's" {
  thursday = Date.parse(each("2027-03-25", "2027-10-28"))
  date = thursday?.plus_days(each(0..6)) else panic("that's a date")
  clock = DayClock(date)

  // The service day has 49 hours if the clocks go back.
  for hour in -24..49 + 24 {
    for minute in [hour * 60, hour * 60 + 59] {
      expect clock.show(minute) == as_printed(date, minute)
    }
  }
}
