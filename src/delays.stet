// The extra journey time that travelers should expect, for each flow.
import ./journeys { extra_minutes }
import ./page
import ./plan { Plan }

// Extra minutes. Only travelers who get where they're going are counted.
pub data Extra { least: Int, average: Int, most: Int }

// `extra` is none if nobody gets there.
pub data FlowDelay { expected: Int, left_waiting: Int, too_late: Int, extra: Extra? }

// How many of the flow's travelers are too late, in the day's first `groups` groups.
spec fn too_late_among(plan: Plan, flow: Int, groups: Int) -> Int {
  decreases groups

  last = plan.day.groups.get(groups - 1) else return 0
  too_late_among(plan, flow, groups - 1)
    + if last.flow == flow { plan.too_late[groups - 1] } else { 0 }
}

pub fn delay_of(plan: Plan, flow: Size) -> FlowDelay {
  // The posters and the extra times count the same travelers as too late that the summary does.
  claim result.too_late == too_late_among(plan, flow, plan.day.groups.size)

  day = plan.day
  var delay = FlowDelay { expected: 0, left_waiting: 0, too_late: 0, extra: none }
  for at, group in day.groups {
    if group.flow != flow { continue }
    delay.expected += group.count
    delay.left_waiting += plan.seating.left_waiting[at]
    delay.too_late += plan.too_late[at]
  }

  var travelers_by_minutes = Map<Int, Int>()
  for run in plan.seating.runs {
    for ride in run.rides {
      if day.groups[ride.group].flow != flow { continue }
      minutes = extra_minutes(day, run.trip, ride) else continue
      travelers_by_minutes.get_or_insert(minutes, 0) += ride.count
    }
  }

  FlowDelay { ..delay, extra: spread(travelers_by_minutes) }
}

// The average is rounded up, so that it never promises too much.
fn spread(travelers_by_minutes: Map<Int, Int>) -> Extra? {
  least = try travelers_by_minutes.keys().min()
  most = try travelers_by_minutes.keys().max()
  total = travelers_by_minutes.map((minutes, travelers) => minutes * travelers).sum()
  Extra { least, average: total.ceil_div(travelers_by_minutes.values().sum()), most }
}

pub fn show_extra(minutes: Int) -> Text {
  if minutes > 0 { "+{minutes}" } else { "{minutes}" }
}

pub fn delays_page(plan: Plan) -> Text {
  day = plan.day
  var rows = List<List<Text>>()
  for at, flow in day.flows {
    delay = delay_of(plan, at)
    var row: List<Text> = [
      day.line.stops[flow.from],
      page.destination_name(day, flow),
      "{delay.expected}",
    ]
    match delay.extra {
      some(extra) => row.append([extra.least, extra.average, extra.most].map(show_extra))
      none => row.grow_by(3, "-")
    }

    rows.push(row + ["{delay.left_waiting}", "{delay.too_late}"])
  }

  page.heading(day, "EXTRA JOURNEY TIME")
    + page.columns(
      ["From", "To", "Travelers", "Least", "Average", "Most", "Left waiting", "Too late"],
      rows,
      [:left, :left, :right, :right, :right, :right, :right, :right],
    )
    + "\nMinutes more than the usual journey by rail, with walks and waits. They don't\n"
    + "cover travelers who are left waiting or are too late for their last train.\n"
}
