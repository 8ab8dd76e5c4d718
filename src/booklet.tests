import ./input { build_day }
import ./plan { plan_day }
import ./random_days { random_file }

test "any day prints, with a page for each poster and each bus that's used" (seed: u64) {
  file = random_file(seed)
  plan = plan_day(build_day(file))
  posters = 2 * (file.stops.size - 1)
  sheets = plan.duties.count(trips => not trips.is_empty())
  expect print_out(plan, none).split_text(page_break).size == 2 + posters + sheets
}
