import ./day_file { DayFile }
import ./input { build_day }
import ./line { Trip }
import ./model
import ./plan { plan_day }
import ./printed
import ./random_days { random_file }
import ./samples { express, plan_with, small_day, stopping }

test "the average is by traveler, and rounded up" {
  // 50 catch their usual train, and 10 lose 36 minutes.
  plan = plan_with(small_day(), [[express(485)], [stopping(485)]])
  expect delay_of(plan, 0).extra == Extra { least: 0, average: 6, most: 36 }
  expect spread(Map.of_pairs([(0, 9), (1, 1)]))?.average == 1
}

test "a bus that beats the train saves time, and its average is still rounded up" {
  expect show_extra(-3) == "-3" and show_extra(0) == "0" and show_extra(3) == "+3"
  expect spread(Map.of_pairs([(-2, 9), (-1, 1)])) == Extra { least: -2, average: -1, most: -1 }
}

test "the page shows who isn't covered by its times" {
  expect delays_page(plan_with(small_day(), [[express(486)], [express(518)]])) == """
    EXTRA JOURNEY TIME
    No trains between Aal and Cuijk, Saturday 2027-03-13
    ====================================================

    From  To              Travelers  Least  Average  Most  Left waiting  Too late
    Aal   Zuid via Cuijk         70    +36      +36   +36            10        10
    Aal   Berg                   15      -        -     -            15         0
    Berg  Cuijk                  12      -        -     -            12         0

    Minutes more than the usual journey by rail, with walks and waits. They don't
    cover travelers who are left waiting or are too late for their last train.

    """
}

// Each of the model's journeys, with the figures for those who make it.
fn model_delays(file: DayFile, duties: [List<Trip>]) -> List<(model.Journey, FlowDelay)> {
  travelers = model.travel(file, duties)
  model.journeys(file).map(journey => {
    own = travelers.filter(one => model.journey_of(file.travelers[one.flow]) == journey)
    (journey, model_delay(file, own))
  })
}

fn model_delay(file: DayFile, own: [model.Traveler]) -> FlowDelay {
  extras = own.filter_map(one => model.extra_minutes(file, one, try one.seated_on?.trip)).sorted()
  left_waiting = own.count(one => one.seated_on is none)
  FlowDelay {
    expected: own.size,
    left_waiting,
    too_late: own.size - left_waiting - extras.size,
    extra: extras.last()
      .map(most => Extra { least: extras[0], average: extras.sum().ceil_div(extras.size), most }),
  }
}

test "each flow's extra time is that of the model's travelers" (seed: u64) {
  file = random_file(seed)
  plan = plan_day(build_day(file))
  for flow, (_, delay) in model_delays(file, plan.duties) { expect delay_of(plan, flow) == delay }
}

test "the page has one row for each journey, with the times of all who make it" (seed: u64) {
  file = random_file(seed)
  plan = plan_day(build_day(file))
  var expected = List<List<Text>>()
  for (journey, delay) in model_delays(file, plan.duties) {
    var row: List<Text> = [journey.from, journey.destination, "{delay.expected}"]
    match delay.extra {
      some(extra) => row.append([extra.least, extra.average, extra.most].map(show_extra))
      none => row.grow_by(3, "-")
    }

    expected.push(row + ["{delay.left_waiting}", "{delay.too_late}"])
  }

  above_footnote = printed.between(delays_page(plan), "=\n", "Minutes more")
  expect printed.rows(above_footnote, "From").map(row => row.values()) == expected
}
