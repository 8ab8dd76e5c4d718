test "every time of the service day reads back" {
  for minute in 0..48 * 60 {
    time = ClockTime { minute }
    expect ClockTime.read("{time}") == time
  }
}

test "the hour may have one digit" { expect ClockTime.read("8:05") == ClockTime { minute: 485 } }

test "anything else isn't a time" {
  text = each("", ":", ":30", "8", "8:5", "08:60", "48:00", "-1:00", "008:00", "08:00:00", "8.30")
  expect ClockTime.read(text) is none
}

test "a time after midnight is marked" {
  expect show_time(0) == "00:00"
  expect show_time(1439) == "23:59"
  expect show_time(1440) == "00:00+1"
}
