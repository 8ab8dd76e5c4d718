// Reads printed pages back as a person would, with none of the code that wrote them.

// A row's cells, by their columns' titles.
pub type Row = Map<Text, Text>

// The first words of each table or warning that can follow a table on a page.
const later_tables: List<Text> = [
  "Stopping buses also call at",
  "Extra journey time to",
  "Too late for the last train",
  "Leaves",
  "Warning:",
]

// Reads 00:15+1 as 1455.
pub fn time(text: Str) -> Int {
  (clock, days) = text.cut('+')
  expect clock.size == 5 and clock[2] == ':' and number(clock[..2]) < 24 and number(clock[3..]) < 60
  (number(days else "0") * 24 + number(clock[..2])) * 60 + number(clock[3..])
}

pub fn number(text: Str) -> Int { text.to_int() else panic("it's a number") }

// The text after the first `before`, up to the next `after`.
pub fn between(text: Str, before: Str, after: Str) -> Text {
  (_, some(rest)) = text.cut_text(before) else panic("the text has `before`")
  (found, some(_)) = rest.cut_text(after) else panic("the text has `after`")
  found
}

// The rows of the table whose first column has this title, without blank ones. It's empty if the
// page has no such table.
pub fn rows(page: Str, first_title: Str) -> List<Row> {
  all_lines = page.lines().filter(line => not line.is_blank())
  start = all_lines.find_where(line => line.starts_with(first_title)) else return []
  below = all_lines[start + 1..]
  height =
    below.find_where(line => later_tables.any(title => line.starts_with(title))) else below.size
  spans = column_spans(all_lines[start..start + 1 + height])
  below[..height].map(
    line => Map.of(spans, span => (cell(all_lines[start], span), cell(line, span)))
  )
}

// A column ends where every line has two spaces.
fn column_spans(lines: [Str]) -> List<(Int, Int)> {
  var spans = List<(Int, Int)>()
  for at in 0..(lines.map(line => line.size).max() else 0) {
    if lines.all(line => at >= line.size or line[at] == ' ') { continue }
    if spans.is_empty() or at - spans[spans.size - 1].1 >= 2 { spans.push((at, at)) }
    spans[spans.size - 1].1 = at + 1
  }

  spans
}

fn cell(line: Str, span: (Int, Int)) -> Text {
  line[min(span.0, line.size)..min(span.1, line.size)].trim()
}

// Only an onward train is shown with its platform.
pub data PostedTrain { time: Int, name: Text, other_end: Text, platform: Text? = none }

pub data PostedBus {
  leaves: Int,
  is_express: Bool,
  buses: Int,
  arrives: Int,
  from_trains: List<PostedTrain> = [],
  onward_trains: List<PostedTrain> = [],
}

pub data Poster { from: Text, to: Text, departures: List<PostedBus> }

// A train belongs to the bus on its own row, or else to the nearest one above it.
pub fn poster(page: Str) -> Poster {
  to = between(page, " to ", "\n")
  var departures = List<PostedBus>()
  for row in rows(page, "Train arriving") + rows(page, "Leaves") {
    if row["Leaves"] != "" { departures.push(posted_bus(row)) }
    edit departure = departures[departures.size - 1]
    if posted_train(row.get("Train arriving") else "", " from ") is some(train) {
      departure.from_trains.push(train)
    }

    if posted_train(row["Onward from {to}"], " to ") is some(train) {
      departure.onward_trains.push(train)
    }
  }

  Poster { from: between(page, "REPLACEMENT BUSES from ", " to "), to, departures }
}

fn posted_bus(row: Row) -> PostedBus {
  (service, count) = row["Bus"].cut(',')
  expect service == "Express" or service == "Stopping"
  PostedBus {
    leaves: time(row["Leaves"]),
    is_express: service == "Express",
    buses: if count is some(text) { number(between(text, " ", " buses")) } else { 1 },
    arrives: time(row["Arrives"]),
  }
}

fn posted_train(text: Str, preposition: Str) -> PostedTrain? {
  if text == "" { return none }
  (train, platform) = text.cut_text(", platform ")
  PostedTrain {
    time: time(train.cut(' ').0),
    name: between(train, " ", preposition),
    other_end: train.cut_text(preposition).1 else panic("a train has another end"),
    platform,
  }
}

// A trip or an empty drive on a driver sheet, with a row for each place.
pub data Drive { kind: Text, rows: List<Row> }

pub fn drives(sheet: Str) -> List<Drive> {
  var found = List<Drive>()
  for row in rows(sheet, "Drive") {
    if row["Drive"] != "" { found.push(Drive { kind: row["Drive"], rows: [] }) }
    found[found.size - 1].rows.push(row)
  }

  found
}
