// Times of the service day. The planner counts in whole minutes since the day's first midnight.
import time { Date }
import zone

const minutes_per_day = 24 * 60

// A length of time that the file gives, such as a walk or a drive.
pub type Minutes = Int where 0 <= it <= minutes_per_day

// A refusal quotes just one `where`, so this has its whole range, and doesn't narrow Minutes.
pub type PositiveMinutes = Int where 1 <= it <= minutes_per_day

pub type Season = summer | winter

// A time as a clock shows it. The service day runs on into the night, so 00:15 on the next morning
// is written 24:15. It has a season only in the hour that comes twice when the clocks go back.
pub data ClockTime { minute: Int, season: Season? = none }

pub ClockTime is Shown {
  fn text(self) -> Text {
    hours_and_minutes(@minute) + (@season.map(season => " {season.name}") else "")
  }
}

pub ClockTime is FromText {
  misfit = "must be a time from 00:00 to 47:59"

  fn read(text: Str) -> ClockTime? {
    (digits, word) = text.cut(' ')
    (hour_digits, some(minute_digits)) = digits.cut(':') else return none
    if hour_digits.size > 2 or minute_digits.size != 2 { return none }
    hour = try hour_digits.parse_digits(10)
    minute = try minute_digits.parse_digits(10)
    if hour >= 48 or minute >= 60 { return none }
    var time = ClockTime { minute: Int(hour) * 60 + Int(minute) }
    if word is some(name) { time.season = try Season.from_name(name) }
    time
  }
}

fn hours_and_minutes(minutes: Int) -> Text {
  "{(minutes / 60).zero_pad(2)}:{(minutes % 60).zero_pad(2)}"
}

// Whether the clocks move by an hour, and how long after the service day began. Drivers may sign on
// a day before its 48 hours and sign off a day after them, so a change on those days counts too.
pub type DayClock = steady | forward(Int) | back(Int)

const dutch_zone = "CET-1CEST,M3.5.0,M10.5.0/3"

pub fn DayClock.new(date: Date) -> DayClock {
  dutch = zone.parse_posix(dutch_zone) else panic("that's a time zone")
  midnight = dutch.start_of_day(date)
  change = dutch.next_change(midnight - 24h) else return :steady
  minute = (change - midnight).seconds() / 60
  if minute >= 3 * minutes_per_day { return :steady }
  if dutch.offset_at(change).dst { :forward(minute) } else { :back(minute) }
}

// What the clocks show this long after the day's first midnight.
pub fn DayClock.reading(self, minute: Int) -> ClockTime {
  season: Season? = match self {
    :back(at) if at - 60 <= minute < at => :summer
    :back(at) if at <= minute < at + 60 => :winter
    else => none
  }

  ClockTime { minute: minute + @moved_by(minute) - @moved_by(0), season }
}

// How far the clocks have been moved by this time.
fn DayClock.moved_by(self, minute: Int) -> Int {
  match self {
    :forward(at) if minute >= at => 60
    :back(at) if minute >= at => -60
    else => 0
  }
}

// How long after the day's first midnight the clocks show this time, if they ever do.
pub fn DayClock.minute_of(self, time: ClockTime) -> Int? {
  claim if result is some(minute) { @reading(minute) == time }

  for shift in [0, -60, 60] {
    if @reading(time.minute + shift) == time { return time.minute + shift }
  }

  none
}

// Shows a time as a station clock does, with +1 if it's on the next day and -1 on the day before.
pub fn DayClock.show(self, minute: Int) -> Text {
  time = @reading(minute)
  days = time.minute.floor_div(minutes_per_day)
  var text = hours_and_minutes(time.minute.floor_mod(minutes_per_day))
  if days != 0 {
    text.add(if days > 0 { "+{days}" } else { "{days}" })
  }

  if time.season is some(season) { text.add(" ({season.name} time)") }
  text
}
