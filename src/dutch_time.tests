// Moves a file or a page to another date, by the time zone database and none of the program's code.
import time { Date }
import tzdata
import ./printed { number }

// What Dutch clocks show this long after the date's midnight. The hours run on past 24, and there's
// a season only if the clocks show that time twice.
fn on_the_clock(date: Date, elapsed: Int) -> (Int, Text?) {
  zone = tzdata.load("Europe/Amsterdam") else panic("the database has the Netherlands")
  moment = zone.start_of_day(date) + 1m * elapsed
  wall = zone.to_local(moment)
  minute = (time.days_between(date, wall.date) * 24 + wall.time.hour) * 60 + wall.time.minute
  if zone.to_moment(wall) is :unique(_) { return (minute, none) }
  (minute, if zone.offset_at(moment).dst { "summer" } else { "winter" })
}

pub fn as_in_file(date: Date, elapsed: Int) -> Text {
  (minute, season) = on_the_clock(date, elapsed)
  digits(minute) + (season.map(name => " {name}") else "")
}

pub fn as_printed(date: Date, elapsed: Int) -> Text {
  (minute, season) = on_the_clock(date, elapsed)
  days = minute.floor_div(1440)
  digits(minute - days * 1440)
    + ["-2", "-1", "", "+1", "+2", "+3"][days + 2]
    + (season.map(name => " ({name} time)") else "")
}

fn digits(minute: Int) -> Text { "{(minute / 60).zero_pad(2)}:{(minute % 60).zero_pad(2)}" }

// Rewrites each time, such as 08:15, 00:15+1 or 23:50-1, that stands between two separators.
pub fn rewrite_times(text: Str, separator: Str, rewrite: fn(Int) -> Text) -> Text {
  text.split_text(separator)
    .map(piece => {
      bare = piece.trim_suffix(",").trim_suffix(".")
      if bare.size < 5 or bare[2] != ':' { return Text(piece) }
      hours = number(bare[..2]) + if bare.size > 5 { 24 * number(bare[5..]) } else { 0 }
      rewrite(hours * 60 + number(bare[3..5])) + piece[bare.size..]
    })
    .join(separator)
}
