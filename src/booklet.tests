import json
import time { Date }
import ./day_file { BusEntry, DayFile, ShiftsEntry }
import ./dutch_time { as_in_file, as_printed, rewrite_times }
import ./input { build_day, read_day }
import ./line { Trip }
import ./model { BusTrip, Traveler }
import ./plan { plan_day }
import ./poster_model { expected_posters }
import ./printed { Drive, between }
import ./random_days { random_file, random_file_with_shifts }
import ./shift_model { ModelShift, best_shifts }

test "any day prints, with a page for each poster and each bus that's used" (seed: u64) {
  file = random_file(seed)
  plan = plan_day(build_day(file))
  posters = 2 * (file.stops.size - 1)
  sheets = plan.duties.count(trips => not trips.is_empty())
  expect print_out(plan, none).split_text(page_break).size == 2 + posters + sheets
}

// The rest of this file sees only a day's file and the text that's printed for it.

// None for an empty drive.
fn trip_of(file: DayFile, drive: Drive) -> Trip? {
  if drive.kind == "Empty" { return none }
  expect drive.kind == "Express" or drive.kind == "Stopping"
  Trip {
    direction: if drive.rows[0]["Place"] == file.stops[0].name { :outbound } else { :inbound },
    service: if drive.kind == "Express" { :express } else { :stopping },
    leaves: printed.time(drive.rows[0]["Leave"]),
  }
}

// `sheets` has a list for each bus in the file, which is empty if the bus isn't used.
data Booklet { summary: Text, posters: List<Text>, sheets: List<List<Text>>, shifts_page: Text }

fn booklet_for(file: DayFile) -> Booklet {
  plan = plan_day(build_day(file))
  all_pages = print_out(plan, none).split_text(page_break).map(page => Text(page))
  after_seats = if file.shifts is none { "\n" } else { ", " }
  Booklet {
    summary: all_pages[0],
    posters: all_pages.filter(page => page.starts_with("REPLACEMENT BUSES")),
    sheets: file.buses.map(bus => {
      title = "DRIVER SHEET for bus {bus.name}, {bus.seats} seats{after_seats}"
      all_pages.filter(page => page.starts_with(title))
    }),
    shifts_page: print_out(plan, :shifts),
  }
}

fn drives_on(sheets: [Text]) -> List<Drive> { sheets.flat_map(sheet => printed.drives(sheet)) }

fn trips_on(file: DayFile, sheets: [Text]) -> List<Trip> {
  drives_on(sheets).filter_map(drive => trip_of(file, drive))
}

fn Booklet.duties(self, file: DayFile) -> List<List<Trip>> {
  @sheets.map(sheets => trips_on(file, sheets))
}

// Where a driver is and when, and their minutes on the road so far.
data Progress { place: Text, now: Int, driven: Int = 0 }

// Does what a sheet's table says, a row at a time. An empty drive may only wait for one of `rests`.
fn follow(file: DayFile, sheet: Str, start: Progress, rests: [(Text, Int, Int)]) -> Progress {
  var place = start.place, now = start.now, driven = start.driven
  for drive in printed.drives(sheet) {
    expect drive.rows[0]["Place"] == place
    sets_off = printed.time(drive.rows[0]["Leave"])
    if trip_of(file, drive) is some(trip) {
      expect drive.rows.map(row => row["Place"]) == model.calls(file, trip).map(call => call.stop)
      expect printed.time(drive.rows[0]["Arrive"]) == now and sets_off - now >= file.turnaround
    } else {
      expect drive.rows.size == 2
      expect sets_off == now or rests.has((place, now, sets_off))
    }

    for at in 1..drive.rows.size {
      leaves = printed.time(drive.rows[at - 1]["Leave"])
      if at > 1 { expect leaves - now == file.dwell }
      now = printed.time(drive.rows[at]["Arrive"])
      expect now - leaves == model.road_minutes(file, place, drive.rows[at]["Place"])
      place = drive.rows[at]["Place"]
    }

    driven += now - sets_off
  }

  Progress { place, now, driven }
}

test "a driver who follows a sheet keeps to the file's roads, turnaround and hours" (seed: u64) {
  file = random_file(seed)
  for at, sheets in booklet_for(file).sheets {
    bus = file.buses[at]
    expect sheets.size <= 1
    for sheet in sheets {
      starts = printed.time(between(sheet, "Start at {bus.depot} at ", ","))
      end = follow(file, sheet, Progress { place: bus.depot, now: starts }, [])
      expect starts >= bus.from.minute and end.place == bus.depot and end.now <= bus.until.minute
      expect printed.time(between(sheet, "end there at ", ".")) == end.now
      expect sheet.contains(", {end.driven} minutes on the road")
    }
  }
}

test "a bus is called a stopping bus just when it stops on the way" (seed: u64) {
  for drive in booklet_for(random_file(seed)).sheets.flat_map(sheets => drives_on(sheets)) {
    expect (drive.kind == "Stopping") == (drive.rows.size > 2)
  }
}

test "a sheet has the model's travelers getting on and off at each stop" (seed: u64) {
  file = random_file(seed)
  booklet = booklet_for(file)
  travelers = model.travel(file, booklet.duties(file))
  for bus, sheets in booklet.sheets {
    for drive in drives_on(sheets) {
      bus_trip = BusTrip { bus, trip: trip_of(file, drive) else continue }
      flows =
        travelers.filter(one => one.seated_on == bus_trip).map(one => file.travelers[one.flow])
      for row in drive.rows {
        expect count_in(row["On"]) == flows.count(flow => flow.from == row["Place"])
        expect count_in(row["Off"]) == flows.count(flow => flow.to == row["Place"])
      }
    }
  }
}

fn count_in(cell: Str) -> Int {
  if cell == "" { 0 } else { printed.number(cell) }
}

test "the posters show just the trips that are on the driver sheets" (seed: u64) {
  file = random_file(seed)
  booklet = booklet_for(file)
  expect booklet.posters.map(page => printed.poster(page))
    == expected_posters(file, booklet.duties(file))
}

// The row that the summary should have for a trip on a sheet.
fn summary_row(bus: BusEntry, drive: Drive) -> List<Text> {
  var on_board = 0, most = 0
  for row in drive.rows {
    on_board += count_in(row["On"]) - count_in(row["Off"])
    most = max(most, on_board)
  }

  expect on_board == 0 and most <= bus.seats
  first = drive.rows[0]
  last = drive.rows[drive.rows.size - 1]
  [
    first["Leave"],
    first["Place"],
    last["Arrive"],
    last["Place"],
    drive.kind,
    bus.name,
    "{most} of {bus.seats}",
  ]
}

test "the summary has the sheets' trips, each with the most seats that are taken at once" (
  seed: u64,
) {
  file = random_file(seed)
  booklet = booklet_for(file)
  var expected = List<List<Text>>()
  for bus, sheets in booklet.sheets {
    for drive in drives_on(sheets) {
      if drive.kind != "Empty" { expected.push(summary_row(file.buses[bus], drive)) }
    }
  }

  expect printed.rows(booklet.summary, "Leaves").map(row => row.values()).sorted()
    == expected.sorted()
  expresses = booklet.duties(file).sum(trips => trips.count(trip => trip.service is :express))
  expect booklet.summary.contains(" {expresses} express, {expected.size - expresses} stopping")
  expect booklet.summary.contains(
    " {booklet.sheets.count(sheets => not sheets.is_empty())} of {file.buses.size} used"
  )
}

// The stop, the time and the destination of each of these travelers.
fn journeys_of(file: DayFile, travelers: [Traveler]) -> List<(Text, Int, Text)> {
  travelers
    .map(one => {
      journey = model.journey_of(file.travelers[one.flow])
      (journey.from, one.sets_out, journey.destination)
    })
    .sorted()
}

// The same, for each traveler in one of the summary's tables.
fn journeys_listed(summary: Str, title: Str) -> List<(Text, Int, Text)> {
  printed.rows(summary, title)
    .flat_map(row => {
      List.filled(
        printed.number(row[title]),
        (row["From"], printed.time(row["Time"].cut(' ').0), row["To"]),
      )
    })
    .sorted()
}

test "the summary lists just the travelers whom the sheets' trips let down" (seed: u64) {
  file = random_file(seed)
  booklet = booklet_for(file)
  travelers = model.travel(file, booklet.duties(file))
  waiting = travelers.filter(one => one.seated_on is none)
  too_late = travelers.filter(
    one => one.seated_on is some(on) and model.extra_minutes(file, one, on.trip) is none
  )
  seated = travelers.size - waiting.size
  expect between(booklet.summary, "Travelers: ", "\n")
    == "{travelers.size} expected, {seated} seated, {waiting.size} left waiting"
  expect journeys_listed(booklet.summary, "Left waiting") == journeys_of(file, waiting)
  expect journeys_listed(booklet.summary, "Too late for the last train")
    == journeys_of(file, too_late)
}

fn model_shifts(file: DayFile, bus: BusEntry, sheets: [Text]) -> List<ModelShift> {
  best_shifts(file, bus, trips_on(file, sheets)) else panic("the bus's drivers can work its trips")
}

// On a day when the clocks don't change.
fn show(minute: Int) -> Text {
  as_printed(Date.of(2027, 3, 13) else panic("that's a date"), minute)
}

// The lines between a sheet's heading and its table.
fn sheet_intro(file: DayFile, shift: ModelShift, trips: Int) -> Text {
  rules = file.shifts else panic("the file has shifts")
  end = if shift.to == shift.from { "there" } else { "at {shift.to}" }
  var lines = "Start at {shift.from} at {show(shift.starts)}, and end {end} at {show(shift.ends)}."
  lines.add("\n{trips.with_noun("trip")}, {shift.driving} minutes on the road.")
  if shift.sign_on != 0 {
    until = shift.starts + shift.sign_on
    lines.add("\nSign on at {shift.from} from {show(shift.starts)} to {show(until)}.")
  }

  for (place, from, until) in shift.rests {
    kind = if until - from >= rules.break_minutes { "Break" } else { "Part break" }
    lines.add("\n{kind} at {place} from {show(from)} to {show(until)}.")
  }

  if shift.sign_off != 0 {
    from = shift.ends - shift.sign_off
    lines.add("\nSign off at {shift.to} from {show(from)} to {show(shift.ends)}.")
  }

  lines
}

test "each of the model's shifts has a sheet, and each trip is on just one" (seed: u64) {
  file = random_file_with_shifts(seed)
  booklet = booklet_for(file)
  var trip_rows = List<List<Text>>()
  for number, bus in file.buses {
    sheets = booklet.sheets[number]
    shifts = model_shifts(file, bus, sheets)
    expect sheets.size == shifts.size
    for at, sheet in sheets {
      shift = shifts[at]
      trips = printed.drives(sheet).filter(drive => drive.kind != "Empty")
      expect between(sheet, "seats, ", "\n") == "shift {at + 1} of {shifts.size}"
      expect between(sheet, "=\n\n", "\n\n") == sheet_intro(file, shift, trips.size)

      // The rows take the driver from signing on to signing off, with all of the shift's driving.
      start = Progress { place: shift.from, now: shift.starts + shift.sign_on }
      end = Progress { place: shift.to, now: shift.ends - shift.sign_off, driven: shift.driving }
      expect follow(file, sheet, start, shift.rests) == end
      trip_rows.append(trips.map(drive => summary_row(bus, drive)))
    }
  }

  expect printed.rows(booklet.summary, "Leaves").map(row => row.values()).sorted()
    == trip_rows.sorted()
}

test "the page of shifts and the summary have the model's shifts" (seed: u64) {
  file = random_file_with_shifts(seed)
  booklet = booklet_for(file)
  var rows = List<List<Text>>()
  for number, bus in file.buses {
    for at, shift in model_shifts(file, bus, booklet.sheets[number]) {
      rows.push([
        bus.name,
        "{at + 1}",
        show(shift.starts),
        shift.from,
        show(shift.ends),
        shift.to,
        "{shift.driving}",
        "{shift.longest_spell}",
      ])
    }
  }

  expect printed.rows(booklet.shifts_page, "Bus").map(row => row.values()) == rows
  expect between(booklet.summary, "Drivers:   ", " used")
    == "{rows.size} of {file.buses.sum(bus => bus.drivers else 1)}"
}

test "if no shift gets too long, signing on and off changes only the sheets and the page of shifts" (
  seed: u64,
) {
  var file = random_file_with_shifts(seed)
  rules = ShiftsEntry { ..file.shifts else panic("the file has shifts"), max_shift: 1440 }
  file.shifts = ShiftsEntry { ..rules, sign_on: 0, sign_off: 0 }
  without = plan_day(build_day(file))
  file.shifts = ShiftsEntry { ..rules, sign_on: 500, sign_off: 500 }
  plan = plan_day(build_day(file))
  for part in [Part.summary, :posters, :delays] {
    expect print_out(plan, part) == print_out(without, part)
  }
}

// The lines that are printed if all of the file happens `delay` minutes later, counting from this
// date's midnight. They're without their padding, and without the date.
fn lines_on(date: Date, file: DayFile, delay: Int) -> List<Text> {
  source = json.encode(DayFile { ..file, date })
  moved = rewrite_times(source, "\"", minute => as_in_file(date, minute + delay))
  print_out(plan_day(read_day(moved)), none)
    .lines()
    .filter(line => not line.starts_with("No trains") and not line.starts_with("="))
    .map(line => line.words().list().join(" "))
}

test "a change of the clocks alters how times are written, and nothing else" (
  seed: u64,
  delay: u8,
) {
  set_time_limit(120s)
  file = each(random_file(seed), random_file_with_shifts(seed))
  text = each("2027-03-27", "2027-03-28", "2027-10-30", "2027-10-31")
  date = Date.parse(text) else panic("that's a date")
  expect lines_on(date, file, delay) == lines_on(file.date, file, delay)
    .map(line => rewrite_times(line, " ", minute => as_printed(date, minute)))
}
