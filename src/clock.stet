// Times of the service day. The planner counts in whole minutes since the day's first midnight.

const minutes_per_day = 24 * 60

// A length of time that the file gives, such as a walk or a drive.
pub type Minutes = Int where 0 <= it <= minutes_per_day

pub type TravelMinutes = Minutes where it >= 1

// A time as the file gives it. The service day runs on into the night, so 00:15 on the next
// morning is written 24:15.
pub data ClockTime { minute: Int }

pub ClockTime is Shown {
  fn text(self) -> Text { hours_and_minutes(@minute) }
}

pub ClockTime is FromText {
  misfit = "must be a time from 00:00 to 47:59"

  fn read(text: Str) -> ClockTime? {
    (hour_digits, some(minute_digits)) = text.cut(':') else return none
    if hour_digits.size > 2 or minute_digits.size != 2 { return none }
    hour = try hour_digits.parse_digits(10)
    minute = try minute_digits.parse_digits(10)
    if hour >= 48 or minute >= 60 { return none }
    ClockTime { minute: Int(hour) * 60 + Int(minute) }
  }
}

fn hours_and_minutes(minutes: Int) -> Text {
  "{(minutes / 60).zero_pad(2)}:{(minutes % 60).zero_pad(2)}"
}

// Shows a time as a station clock does, with +1 if it's after midnight.
pub fn show_time(time: Int) -> Text {
  require time >= 0

  on_the_clock = hours_and_minutes(time % minutes_per_day)
  if time < minutes_per_day { on_the_clock } else { "{on_the_clock}+{time / minutes_per_day}" }
}
