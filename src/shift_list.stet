// The page that lists every shift, in the order of the driver sheets.
import ./page
import ./plan { Plan }

pub fn shifts_page(plan: Plan) -> Text {
  day = plan.day
  var rows = List<List<Text>>()
  for bus, shifts in plan.shifts {
    for before, shift in shifts {
      rows.push([
        day.buses[bus].name,
        "{before + 1}",
        day.clock.show(shift.starts),
        day.line.roads.names[shift.from],
        day.clock.show(shift.ends),
        day.line.roads.names[shift.to],
        "{shift.driving()}",
        "{shift.longest_spell}",
      ])
    }
  }

  page.heading(day, "SHIFTS")
    + page.columns(
      ["Bus", "Shift", "Starts", "From", "Ends", "To", "Driving", "Longest spell"],
      rows,
      [:left, :right, :left, :left, :left, :left, :right, :right],
    )
}
