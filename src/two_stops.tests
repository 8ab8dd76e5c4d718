// Writes the file for a line with no stops between its ends, as a user would. It's text and not a
// DayFile, so it can leave out what has a default, and can hold what has to be refused.
import json { Json }

// `rules`, the trains, and each road, bus and flow are the fields of a JSON object.
pub data TwoStops {
  date: Text = "2027-03-13",
  rules: Text = "",
  ends: (Text, Text) = ("Aal", "Berg"),
  trains_at_first: Text = "",
  trains_at_last: Text = "",
  road_minutes: Int = 40,
  more_roads: List<Text> = [],
  buses: List<Text>,
  outbound: List<Text>,  // flows from the first stop, without their `from` and `to`
  inbound: List<Text> = [],
}

pub fn TwoStops.source(self) -> Text {
  (first, last) = @ends
  out = from_to(first, last)
  back = from_to(last, first)
  stops = [
    joined([member("name", first), @trains_at_first]),
    joined([member("name", last), @trains_at_last]),
  ]
  road = joined([out, member("minutes", @road_minutes)])
  flows = @outbound.map(flow => joined([out, flow])) + @inbound.map(flow => joined([back, flow]))
  object(joined([
    member("date", @date),
    @rules,
    list_of("stops", stops),
    list_of("roads", [road] + @more_roads),
    list_of("buses", @buses),
    list_of("travelers", flows),
  ]))
}

pub fn bus(
  name: Str = "101",
  seats: Int = 50,
  depot: Str = "Aal",
  from: Str = "05:00",
  until: Str = "26:00",
  drivers: Int? = none,
) -> Text {
  joined([
    member("name", name),
    member("seats", seats),
    member("depot", depot),
    member("from", from),
    member("until", until),
    drivers.map(count => member("drivers", count)) else "",
  ])
}

fn from_to(from: Str, to: Str) -> Text { joined([member("from", from), member("to", to)]) }

fn member<T: Json>(name: Str, value: T) -> Text { "\"{name}\": {json.encode(value)}" }

fn list_of(name: Str, entries: [Text]) -> Text {
  "\"{name}\": [{joined(entries.map(fields => object(fields)))}]"
}

fn object(fields: Str) -> Text { "\{{fields}\}" }

fn joined(parts: [Text]) -> Text { parts.filter(part => part != "").join(", ") }
