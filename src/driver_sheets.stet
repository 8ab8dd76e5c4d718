// Driver sheets: one for each bus that's used, from leaving the depot to getting back.
import ./day { Day }
import ./duties { driving_minutes }
import ./page
import ./plan { Plan }
import ./roads { Place }
import ./seating { Run }

pub fn driver_pages(plan: Plan) -> List<Text> {
  var pages = List<Text>()
  for bus, trips in plan.duties {
    if not trips.is_empty() { pages.push(driver_sheet(plan, bus)) }
  }

  pages
}

fn driver_sheet(plan: Plan, at: Size) -> Text {
  day = plan.day
  bus = day.buses[at]
  runs = plan.runs_of(at)

  // The bus leaves its depot as late as it can. After that, it makes each empty drive at once.
  first = runs[0].trip
  drive_out = day.line.roads.minutes(bus.depot, day.line.origin(first.direction))
  starts = first.leaves - day.turnaround - drive_out
  var rows = List<List<Text>>(), place = bus.depot, now = starts
  for run in runs {
    origin = day.line.origin(run.trip.direction)
    rows.append(empty_drive(day, place, origin, now))
    rows.append(trip_rows(day, run, now + day.line.roads.minutes(place, origin)))
    place = day.line.terminus(run.trip.direction)
    now = day.line.finish(run.trip)
  }

  rows.append(empty_drive(day, place, bus.depot, now))
  ends = now + day.line.roads.minutes(place, bus.depot)
  depot = day.line.roads.names[bus.depot]
  driving = driving_minutes(day, bus, plan.duties[at])
  page.heading(day, "DRIVER SHEET for bus {bus.name}, {bus.seats.with_noun("seat")}")
    + "\nStart at {depot} at {day.clock.show(starts)}, and end there at {day.clock.show(ends)}.\n"
    + "{runs.size.with_noun("trip")}, {driving} minutes on the road.\n"
    + page.columns(["Drive", "Place", "Arrive", "Leave", "Off", "On"], rows, [
      :left,
      :left,
      :left,
      :left,
      :right,
      :right,
    ])
}

fn empty_drive(day: Day, from: Place, to: Place, leaves: Int) -> List<List<Text>> {
  if from == to { return [] }
  [
    [],
    ["Empty", day.line.roads.names[from], "", day.clock.show(leaves)],
    ["", day.line.roads.names[to], day.clock.show(leaves + day.line.roads.minutes(from, to))],
  ]
}

// A row for each call, with the travelers who are expected to get off and on.
fn trip_rows(day: Day, run: Run, at_origin: Int) -> List<List<Text>> {
  trip = run.trip
  var rows: List<List<Text>> = [[]]
  for stop in day.line.calls(trip) {
    is_first = stop == day.line.origin(trip.direction)
    is_last = stop == day.line.terminus(trip.direction)
    off = run.rides.filter(ride => ride.to == stop).sum(ride => ride.count)
    on = run.rides.filter(ride => ride.from == stop).sum(ride => ride.count)
    rows.push([
      if is_first { trip.service.title } else { "" },
      day.line.stops[stop],
      day.clock.show(if is_first { at_origin } else { day.line.arrival(trip, stop) }),
      if is_last { "" } else { day.clock.show(day.line.departure(trip, stop)) },
      if is_first { "" } else { "{off}" },
      if is_last { "" } else { "{on}" },
    ])
  }

  rows
}
