import ./cover
import ./input { build_day }
import ./random_days { random_file, random_file_with_shifts }
import ./samples { express, small_day, stopping }
import ./score { duty_cost, relief_cost, score_travelers }

test "the search finds that one of two expresses has to be a stopping bus" {
  var draft = Draft(small_day())
  for bus in 0..2 {
    expect draft.try_change([Duty { bus, trips: [express(485)] }], :better)
  }

  expect draft.score.left_waiting == 37
  improve(edit draft, draft.day.search_tries)
  expect draft.score.left_waiting == 0
}

test "the search lets no more travelers down, and keeps its running score true" (day_seed: u64) {
  day = build_day(each(random_file(day_seed), random_file_with_shifts(day_seed)))
  var draft = Draft(day)
  cover.meet_each_group(edit draft)
  unserved = draft.score.unserved
  improve(edit draft, draft.day.search_tries)
  expect draft.score.unserved <= unserved

  var afresh = score_travelers(day, day.groups.sum(group => group.count), draft.seating().runs)
  for bus, trips in draft.duties { afresh.minutes += duty_cost(day, day.buses[bus], trips) }
  for shifts in draft.shifts { afresh.minutes += relief_cost(day, shifts.size) }
  expect draft.score == afresh
}
