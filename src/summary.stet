// The planner's own page: the totals, whom the plan lets down, and every trip with its bus.
import ./day { Day }
import ./page
import ./plan { Plan }

// A line for whoever runs the command, unless everyone gets where they're going.
pub fn warning(plan: Plan) -> Text? {
  left_waiting = plan.seating.left_waiting.sum()
  too_late = plan.too_late.sum()
  if left_waiting == 0 and too_late == 0 { return none }
  "{left_waiting.with_noun("traveler")} left waiting, and {too_late} too late for the last train"
}

pub fn summary_page(plan: Plan) -> Text {
  page.heading(plan.day, "PLAN")
    + totals(plan)
    + drivers_used(plan)
    + group_table(plan.day, "Left waiting", plan.seating.left_waiting.map(count => Int(count)))
    + group_table(plan.day, "Too late for the last train", plan.too_late)
    + trip_table(plan)
}

fn totals(plan: Plan) -> Text {
  runs = plan.seating.runs
  expected = plan.day.groups.sum(group => group.count)
  seated = runs.sum(run => run.rides.sum(ride => ride.count))
  expresses = runs.count(run => run.trip.service is :express)
  """

    Travelers: {expected} expected, {seated} seated, {plan.seating.left_waiting.sum()} left waiting
    Trips:     {expresses} express, {runs.size - expresses} stopping
    Buses:     {plan.duties.count(trips => not trips.is_empty())} of {plan.day.buses.size} used

    """
}

fn drivers_used(plan: Plan) -> Text {
  if plan.day.shift_rules is none { return "" }

  // A bus may have any number of drivers.
  drivers = plan.day.buses.map(bus => i128(bus.drivers)).sum()
  "Drivers:   {plan.shifts.sum(shifts => shifts.size)} of {drivers} used\n"
}

// Lists the groups whose count isn't zero.
fn group_table(day: Day, title: Str, counts: [Int]) -> Text {
  var rows = List<List<Text>>()
  for at, count in counts {
    if count == 0 { continue }
    flow = day.flow_of(at)
    start = match day.groups[at].start {
      :off_train(train) => "{day.clock.show(train.time)} off {train.name}"
      :at_stop(time) => "{day.clock.show(time)} at the stop"
    }

    rows.push(["{count}", day.line.stops[flow.from], start, page.destination_name(day, flow)])
  }

  if rows.is_empty() { "" } else { page.columns([title, "From", "Time", "To"], rows, [:right]) }
}

fn trip_table(plan: Plan) -> Text {
  day = plan.day
  runs = plan.seating.runs.sorted_by(run => (Int(run.trip.direction), run.trip.leaves))
  var rows = List<List<Text>>()
  for run in runs {
    bus = day.buses[run.bus]
    rows.push([
      day.clock.show(run.trip.leaves),
      page.origin_name(day, run.trip),
      day.clock.show(day.line.finish(run.trip)),
      page.terminus_name(day, run.trip),
      run.trip.service.title,
      bus.name,
      "{run.most_on_board()} of {bus.seats}",
    ])
  }

  page.columns(["Leaves", "From", "Arrives", "To", "Service", "Bus", "Seats taken"], rows, [])
}
