// Driver sheets: one for each shift, or if shifts aren't planned, for each bus that's used.
import ./day { Day }
import ./page
import ./plan { Plan }
import ./roads { Place }
import ./seating { Run }
import ./shift { Drive, Shift, whole_duty }

pub fn driver_pages(plan: Plan) -> List<Text> {
  var pages = List<Text>()
  for at, trips in plan.duties {
    if trips.is_empty() { continue }
    bus = plan.day.buses[at]
    runs = plan.runs_of(at)
    title = "DRIVER SHEET for bus {bus.name}, {bus.seats.with_noun("seat")}"
    if plan.day.shift_rules is none {
      pages.push(driver_sheet(plan.day, title, whole_duty(plan.day, bus, trips), runs))
      continue
    }

    for before, shift in plan.shifts[at] {
      number = "shift {before + 1} of {plan.shifts[at].size}"
      pages.push(driver_sheet(plan.day, "{title}, {number}", shift, runs))
    }
  }

  pages
}

// `runs` are those of the shift's bus.
fn driver_sheet(day: Day, title: Str, shift: Shift, runs: [Run]) -> Text {
  var rows = List<List<Text>>(), now = shift.bus_starts()
  for drive in shift.drives {
    if drive.trip is some(trip) {
      run = runs.first_where(each => each.trip == trip) else panic("every trip has its run")
      rows.append(trip_rows(day, run, now))
    } else {
      rows.append(empty_drive(day, drive))
    }

    now = drive.arrives
  }

  page.heading(day, title)
    + totals(day, shift)
    + off_road_lines(day, shift)
    + page.columns(["Drive", "Place", "Arrive", "Leave", "Off", "On"], rows, [
      :left,
      :left,
      :left,
      :left,
      :right,
      :right,
    ])
}

fn totals(day: Day, shift: Shift) -> Text {
  start = "at {day.line.roads.names[shift.from]} at {day.clock.show(shift.starts)}"
  end = if shift.to == shift.from { "there" } else { "at {day.line.roads.names[shift.to]}" }
  trips = shift.drives.count(drive => drive.trip is not none)
  "\nStart {start}, and end {end} at {day.clock.show(shift.ends)}.\n"
    + "{trips.with_noun("trip")}, {shift.driving()} minutes on the road.\n"
}

// Signing on, the breaks and signing off, in that order.
fn off_road_lines(day: Day, shift: Shift) -> Text {
  rules = day.shift_rules else return ""
  var lines = ""
  if shift.sign_on > 0 {
    lines.add(period_line(day, "Sign on", shift.from, shift.starts, shift.bus_starts()))
  }

  for rest in shift.rests {
    kind = if rest.until - rest.from < rules.break_minutes { "Part break" } else { "Break" }
    lines.add(period_line(day, kind, rest.place, rest.from, rest.until))
  }

  if shift.sign_off > 0 {
    lines.add(period_line(day, "Sign off", shift.to, shift.bus_ends(), shift.ends))
  }

  lines
}

fn period_line(day: Day, kind: Str, place: Place, from: Int, until: Int) -> Text {
  times = "from {day.clock.show(from)} to {day.clock.show(until)}"
  "{kind} at {day.line.roads.names[place]} {times}.\n"
}

fn empty_drive(day: Day, drive: Drive) -> List<List<Text>> {
  [
    [],
    ["Empty", day.line.roads.names[drive.from], "", day.clock.show(drive.leaves)],
    ["", day.line.roads.names[drive.to], day.clock.show(drive.arrives)],
  ]
}

// A row for each call, with the travelers who are expected to get off and on.
fn trip_rows(day: Day, run: Run, at_origin: Int) -> List<List<Text>> {
  trip = run.trip
  var rows: List<List<Text>> = [[]]
  for stop in day.line.calls(trip) {
    is_first = stop == day.line.origin(trip.direction)
    is_last = stop == day.line.terminus(trip.direction)
    off = run.rides.filter(ride => ride.to == stop).sum(ride => ride.count)
    on = run.rides.filter(ride => ride.from == stop).sum(ride => ride.count)
    rows.push([
      if is_first { trip.service.title } else { "" },
      day.line.stops[stop],
      day.clock.show(if is_first { at_origin } else { day.line.arrival(trip, stop) }),
      if is_last { "" } else { day.clock.show(day.line.departure(trip, stop)) },
      if is_first { "" } else { "{off}" },
      if is_last { "" } else { "{on}" },
    ])
  }

  rows
}
