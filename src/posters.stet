// Station posters: one for each stop and direction.
import ./day { Day, Train }
import ./delays { delay_of, show_extra }
import ./departures { Departure, departures_from }
import ./line { Direction, Stop, direction_between }
import ./page
import ./plan { Plan }

pub fn poster_pages(plan: Plan) -> List<Text> {
  var pages = List<Text>()
  for stop in 0..plan.day.line.stops.size {
    for direction in Direction.all {
      if stop != plan.day.line.terminus(direction) { pages.push(poster(plan, stop, direction)) }
    }
  }

  pages
}

fn poster(plan: Plan, stop: Stop, direction: Direction) -> Text {
  day = plan.day
  terminus = day.line.stops[day.line.terminus(direction)]
  heading = page.heading(day, "REPLACEMENT BUSES from {day.line.stops[stop]} to {terminus}")
  departures = departures_from(plan, stop, direction)
  if departures.is_empty() {
    return heading + "\nNo buses are planned.\n" + extra_times(plan, stop, direction)
  }

  var titles: List<Text> = ["Leaves", "Bus", "Arrives", "Onward from {terminus}"]
  if day.line.is_end(stop) { titles.insert(0, "Train arriving") }
  blocks = departures.map(departure => rows_for(day, stop, departure))

  // Blank lines keep a train from being read as belonging to the next bus.
  gap: List<List<Text>> = if blocks.any(block => block.size > 1) { [[]] } else { [] }
  heading
    + page.columns(titles, blocks.join(gap), [])
    + calling_points(day, stop, departures)
    + extra_times(plan, stop, direction)
}

// A departure takes more than one row if it connects with more than one train.
fn rows_for(day: Day, stop: Stop, departure: Departure) -> List<List<Text>> {
  trip = departure.trip
  buses = if departure.buses > 1 { ", {departure.buses} buses" } else { "" }
  var columns: List<List<Text>> = [
    [day.clock.show(day.line.departure(trip, stop))],
    ["{trip.service.title}{buses}"],
    [day.clock.show(day.line.finish(trip))],
    departure.onward_trains.map(
      train => show_train(day, train, "to") + ", platform {train.platform}"
    ),
  ]
  if day.line.is_end(stop) {
    columns.insert(0, departure.from_trains.map(train => show_train(day, train, "from")))
  }

  height = max(1, max(departure.from_trains.size, departure.onward_trains.size))
  List.filled_by(height, row => columns.map(column => if row < column.size {
    column[row]
  } else {
    ""
  }))
}

fn show_train(day: Day, train: Train, preposition: Str) -> Text {
  "{day.clock.show(train.time)} {train.name} {preposition} {train.other_end}"
}

// The stops between this one and the far end, which the table of departures leaves out.
fn calling_points(day: Day, stop: Stop, departures: [Departure]) -> Text {
  trip =
    departures.first_where(departure => departure.trip.service is :stopping)?.trip else return ""
  var rows = List<List<Text>>()
  for later in day.line.calls(trip) {
    minutes = day.line.arrival(trip, later) - day.line.departure(trip, stop)
    if minutes > 0 and not day.line.is_end(later) {
      rows.push([day.line.stops[later], "{minutes} min"])
    }
  }

  if rows.is_empty() { return "" }
  page.columns(["Stopping buses also call at", "After"], rows, [:left, :right])
}

fn extra_times(plan: Plan, stop: Stop, direction: Direction) -> Text {
  var rows = List<List<Text>>(), warnings = ""
  for at, flow in plan.day.flows {
    if flow.from != stop or direction_between(flow.from, flow.to) != direction { continue }
    destination = page.destination_name(plan.day, flow)
    delay = delay_of(plan, at)
    some_of_them = "Some going to {destination}"
    if delay.left_waiting > 0 { warnings.add("{some_of_them} won't get a seat.\n") }
    if delay.too_late > 0 { warnings.add("{some_of_them} will miss their last train.\n") }
    extra = delay.extra else continue
    rows.push([destination, "{show_extra(extra.average)} min", "{show_extra(extra.most)} min"])
  }

  var text = ""
  if not rows.is_empty() {
    titles: List<Text> = ["Extra journey time to", "Average", "Up to"]
    text.add(page.columns(titles, rows, [:left, :right, :right]))
  }

  if not warnings.is_empty() {
    text.add("\nWarning: no journey time can be given for some travelers.\n{warnings}")
  }

  text
}
