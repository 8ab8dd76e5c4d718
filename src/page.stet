// Pieces that all the printed pages share.
import unicode
import ./day { Day, Flow }
import ./line { Trip }

const weekdays: List<Text> = [
  "Monday", "Tuesday", "Wednesday", "Thursday", "Friday", "Saturday", "Sunday",
]

// A page may be pinned up or handed out alone, so each one names the closure and the day.
pub fn heading(day: Day, title: Str) -> Text {
  stops = day.line.stops
  date = "{weekdays[day.date.weekday() - 1]} {day.date}"
  closure = "No trains between {stops[0]} and {stops[stops.size - 1]}, {date}"
  "{title}\n{closure}\n{"=".repeat(unicode.display_width(closure))}\n"
}

// A table below its column titles, after a blank line.
pub fn columns(titles: List<Text>, rows: [List<Text>], alignments: [unicode.Align]) -> Text {
  var lines: List<List<Text>> = [titles]
  lines.extend(rows)
  "\n" + unicode.format_table(lines, alignments)
}

pub fn origin_name(day: Day, trip: Trip) -> Str { day.line.stops[day.line.origin(trip.direction)] }

pub fn terminus_name(day: Day, trip: Trip) -> Str {
  day.line.stops[day.line.terminus(trip.direction)]
}

pub fn destination_name(day: Day, flow: Flow) -> Text {
  stop = day.line.stops[flow.to]
  if flow.onward is some(onward) { "{onward.destination} via {stop}" } else { stop }
}
