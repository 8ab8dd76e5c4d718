import ./input { build_day }
import ./model
import ./plan { plan_day }
import ./random_days { random_file }
import ./samples { express, plan_with, small_day, stopping }

fn from_aal(duties: List<List<Trip>>) -> List<Departure> {
  departures_from(plan_with(small_day(), duties), 0, :outbound)
}

fn names(trains: [Train]) -> Text { trains.map(train => train.name).join(", ") }

test "an arrival is advertised from the minute that it can be made, until the wait is too long" {
  (leaves, trains) = each((484, ""), (485, "IC 1"), (515, "IC 1"), (517, ""), (518, "IC 3"))
  expect names(from_aal([[express(leaves)]])[0].from_trains) == trains
}

test "an arrival is shown beside its first express and its first stopping bus" {
  (second, trains) = each((express(490), ""), (stopping(490), "IC 1"))
  expect names(from_aal([[express(485)], [second]])[1].from_trains) == trains
}

test "an arrival isn't shown beside an express that its stopping bus beats" {
  (leaves, trains) = each((490, "IC 1"), (491, ""))
  expect names(from_aal([[stopping(485)], [express(leaves)]])[1].from_trains) == trains
}

test "each destination's first train that can be caught is advertised" {
  (leaves, trains) = each((485, "IC 11, SPR 15"), (486, "SPR 15, IC 13"), (514, "IC 13"), (515, ""))
  expect names(from_aal([[express(leaves)]])[0].onward_trains) == trains
}

test "buses that leave together are one departure" {
  expect from_aal([[express(485)], [express(485)]]).map(departure => departure.buses) == [2]
}

test "by the file's own times and walks, every advertised connection can be made" (seed: u64) {
  file = random_file(seed)
  plan = plan_day(build_day(file))
  for stop, here in file.stops {
    for departure in Direction.all.flat_map(direction => departures_from(plan, stop, direction)) {
      calls = model.calls(file, departure.trip)
      leaves = calls.filter(call => call.stop == here.name)[0].leaves
      for train in departure.from_trains {
        entry = here.arrivals.filter(arrival => arrival.train == train.name)[0]
        expect leaves - entry.time.minute >= here.walks[entry.platform] + file.margin
      }

      last = calls[calls.size - 1]
      there = file.stops[model.position(file, last.stop)]
      for train in departure.onward_trains {
        entry = there.departures.filter(onward => {
          onward.train == train.name
            and onward.time.minute == train.time
            and onward.platform == train.platform
        })[0]

        expect entry.time.minute - last.arrives >= there.walks[entry.platform] + file.margin
      }
    }
  }
}
