// What it means for a day to have its file's numbers. Only the claims in input.stet use these.
import ./clock { DayClock }
import ./day { Bus, Day, Group, ShiftRules, Train }
import ./day_file { BusEntry, DayFile, FlowEntry, RoadEntry }
import ./roads { Place, Road, Roads }

pub spec fn both_ways(places: [Text], entry: RoadEntry) -> [Road] {
  from = Place.of(places.find_where(place => place == entry.from) else -1) else return []
  to = Place.of(places.find_where(place => place == entry.to) else -1) else return []
  [
    Road { from, to, minutes: entry.minutes },
    Road { from: to, to: from, minutes: entry.minutes_back else entry.minutes },
  ]
}

// Every driving time is that of one of the file's roads, or else of a chain of them.
pub spec fn are_roads_of(file: DayFile, roads: Roads) -> Bool {
  (every entry in file.roads { roads.names.has(entry.from) and roads.names.has(entry.to) })
    and roads.keep_to(file.roads.flat_map(entry => both_ways(roads.names, entry)))
}

pub spec fn is_bus_of(entry: BusEntry, clock: DayClock, roads: Roads, bus: Bus) -> Bool {
  bus.name == entry.name
    and bus.seats == entry.seats
    and roads.names.get(bus.depot) == entry.depot
    and clock.reading(bus.from) == entry.from
    and clock.reading(bus.until) == entry.until
    and bus.drivers == (entry.drivers else 1)
}

// The day has rules for shifts just if the file does, with its limits and its relief stops.
pub spec fn are_shift_rules_of(file: DayFile, stops: [Text], found: ShiftRules?) -> Bool {
  entry = file.shifts else return found is none
  rules = found else return false
  rules.max_spell == entry.max_spell
    and rules.break_minutes == entry.break_minutes
    and rules.first_part == entry.first_part
    and rules.max_shift == entry.max_shift
    and rules.handover == entry.handover
    and rules.sign_on == entry.sign_on
    and rules.sign_off == entry.sign_off
    and every stop in rules.relief_at {
      (stop == 0 or stop == stops.size - 1)
        and if entry.relief_at is some(names) {
          any name in names { stops.get(stop) == name }
        }
    }
}

// The file lists the train at its station, with this time and platform, and that platform's walk.
pub spec fn is_arrival_in(file: DayFile, clock: DayClock, train: Train) -> Bool {
  stop = file.stops.get(train.station) else return false
  stop.walks.get(train.platform) == train.walk and any entry in stop.arrivals {
    entry.train == train.name
      and entry.time == clock.reading(train.time)
      and entry.platform == train.platform
      and entry.from == train.other_end
  }
}

pub spec fn is_departure_in(file: DayFile, clock: DayClock, train: Train) -> Bool {
  stop = file.stops.get(train.station) else return false
  stop.walks.get(train.platform) == train.walk and any entry in stop.departures {
    entry.train == train.name
      and entry.time == clock.reading(train.time)
      and entry.platform == train.platform
      and entry.to == train.other_end
  }
}

// The entry has this many travelers on this journey, who come off this train or turn up then.
pub spec fn is_group_of(entry: FlowEntry, day: Day, group: Group) -> Bool {
  flow = day.flows.get(group.flow) else return false
  is_counted = match group.start {
    :off_train(train) => day.arrivals.has(train)
      and train.station == flow.from
      and entry.off_trains.get(train.name) == group.count
    :at_stop(minute) => entry.at_stop.get(day.clock.reading(minute)) == group.count
  }

  is_counted
    and day.line.stops.get(flow.from) == entry.from
    and day.line.stops.get(flow.to) == entry.to
}

pub spec fn headcount(groups: [Group]) -> Int { groups.sum(group => group.count) }

pub spec fn expected_in(entry: FlowEntry) -> Int {
  entry.off_trains.values().sum() + entry.at_stop.values().sum()
}
