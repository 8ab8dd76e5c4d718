// Puts a plan's pages together.
import ./delays { delays_page }
import ./driver_sheets { driver_pages }
import ./plan { Plan }
import ./posters { poster_pages }
import ./shift_list { shifts_page }
import ./summary { summary_page }

pub type Part = summary | posters | drivers | shifts | delays

// A form feed makes a printer start a new sheet.
const page_break = "\u{c}\n"

fn pages(plan: Plan, part: Part) -> List<Text> {
  match part {
    :summary => [summary_page(plan)]
    :posters => poster_pages(plan)
    :drivers => driver_pages(plan)
    :shifts => if plan.day.shift_rules is none { [] } else { [shifts_page(plan)] }
    :delays => [delays_page(plan)]
  }
}

// Every part of the plan, or only one.
pub fn print_out(plan: Plan, only: Part?) -> Text {
  parts = Part.all.filter(part => only is none or only == part)
  parts.flat_map(part => pages(plan, part)).join(page_break)
}
