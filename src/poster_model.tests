// What each poster should say, by NOTES.md. Like model.tests, it calls none of the planner's code.
import ./day_file { DayFile, StopEntry }
import ./line { Direction, Trip }
import ./model
import ./printed { PostedBus, PostedTrain, Poster }

pub fn expected_posters(file: DayFile, duties: [List<Trip>]) -> List<Poster> {
  var posters = List<Poster>()
  for here in file.stops {
    for direction in Direction.all {
      there = file.stops[if direction is :outbound { file.stops.size - 1 } else { 0 }]
      if here.name == there.name { continue }
      trips = duties.flat_map(duty => duty.filter(trip => trip.direction == direction))
      var departures = buses_from(file, here, trips)
      add_arriving_trains(file, here, edit departures)
      for edit bus in departures { bus.onward_trains = onward_trains(file, there, bus.arrives) }
      posters.push(Poster { from: here.name, to: there.name, departures })
    }
  }

  posters
}

fn buses_from(file: DayFile, here: StopEntry, trips: [Trip]) -> List<PostedBus> {
  var buses = List<PostedBus>()
  for trip in trips {
    calls = model.calls(file, trip)
    call = calls.first_where(one => one.stop == here.name) else continue
    buses.push_unique(PostedBus {
      leaves: call.leaves,
      is_express: trip.service is :express,
      buses: trips.count(other => other == trip),
      arrives: calls[calls.size - 1].arrives,
    })
  }

  buses.sorted_by(bus => (bus.leaves, not bus.is_express))
}

// A train goes beside its first stopping bus, and beside its first express unless an earlier bus
// gets there no later.
fn add_arriving_trains(file: DayFile, here: StopEntry, edit buses: List<PostedBus>) {
  for train in here.arrivals.sorted_by(arrival => arrival.time.minute) {
    ready = train.time.minute + here.walks[train.platform] + file.margin
    in_reach = buses.filter(bus => ready <= bus.leaves)
    for edit bus in buses {
      if not (ready <= bus.leaves <= ready + file.max_wait) { continue }
      earlier = in_reach.filter(other => other.leaves < bus.leaves)
      if earlier.any(other => other.is_express == bus.is_express) { continue }
      if bus.is_express and earlier.any(other => other.arrives <= bus.arrives) { continue }
      bus.from_trains.push(PostedTrain {
        time: train.time.minute,
        name: train.train,
        other_end: train.from,
      })
    }
  }
}

fn onward_trains(file: DayFile, there: StopEntry, arrives: Int) -> List<PostedTrain> {
  var first_to = Map<Text, PostedTrain>()
  for train in there.departures.sorted_by(departure => departure.time.minute) {
    if train.time.minute - arrives < there.walks[train.platform] + file.margin { continue }
    if first_to.has(train.to) { continue }
    listings = there.departures.filter(
      other => other.train == train.train and other.time == train.time and other.to == train.to
    )
    first_to[train.to] = PostedTrain {
      time: train.time.minute,
      name: train.train,
      other_end: train.to,
      platform: listings.sorted_by(listing => there.walks[listing.platform])[0].platform,
    }
  }

  first_to.values()
}
