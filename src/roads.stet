// Driving times between the places that a bus can be.
import graph
import ./clock { PositiveMinutes }

// The stops are numbered first, in their order along the line, and then any other depots.
pub type Place = Size

// A road in one direction.
pub data Road { from: Place, to: Place, minutes: PositiveMinutes }

pub data NoRoad { from: Text, to: Text }

pub type Roads { pub readonly names: List<Text>, times: List<List<Int>> }

// Some chain of these roads leads from one place to the other in exactly this long.
spec fn has_chain(roads: [Road], from: Int, to: Int, minutes: Int) -> Bool {
  decreases minutes

  if minutes <= 0 { return minutes == 0 and from == to }
  any road in roads {
    road.to == to
      and road.minutes <= minutes
      and has_chain(roads, from, road.from, minutes - road.minutes)
  }
}

// No bus is planned faster than it can drive: a road's own time is kept, and any other time is that
// of a real chain of roads.
pub spec fn Roads.keep_to(self, roads: [Road]) -> Bool {
  (every road in roads { @time(road.from, road.to) == road.minutes })
    and every from in 0..@names.size {
      every to in 0..@names.size { has_chain(roads, from, to, @time(from, to)) }
    }
}

// No two roads give different times for the same drive.
pub spec fn has_no_repeats(roads: [Road]) -> Bool {
  every a in roads {
    every b in roads {
      if a.from == b.from and a.to == b.to { a.minutes == b.minutes }
    }
  }
}

// A time that's given is used as it is, even if a detour looks quicker, so that no bus is planned
// faster than its operator said. Other times are those of the quickest chain of roads.
pub fn Roads.new(take names: List<Text>, roads: [Road]) -> Roads {
  claim if succeeds { result.names == old names }
  claim if succeeds and has_no_repeats(roads) { result.keep_to(roads) }

  var times = quickest_times(names, roads)
  for at, road in roads {
    invariant are_chains(roads, names.size, times)
    invariant if has_no_repeats(roads) {
      every given in roads[..at] {
        given.from < names.size
          and given.to < names.size
          and times[given.from][given.to] == given.minutes
      }
    }

    times[road.from][road.to] = road.minutes
  }

  Roads { names, times }
}

spec fn are_chains(roads: [Road], place_count: Int, times: [List<Int>]) -> Bool {
  times.size == place_count and every from, row in times {
    row.size == place_count and every to, minutes in row { has_chain(roads, from, to, minutes) }
  }
}

fn quickest_times(names: [Text], roads: [Road]) -> List<List<Int>> {
  claim if succeeds { are_chains(roads, names.size, result) }

  network = graph.Network.from_edges(names.size, roads.map(road => (road.from, road.to)))
    else panic("each road joins two of the places")
  costs = roads.map(road => u32(road.minutes))
  var times = List<List<Int>>()
  for from, from_name in names {
    invariant times.size == from

    paths = network.shortest_paths([from], costs)
    var row = List<Int>()
    for to, to_name in names {
      invariant row.size == to
      invariant every place, minutes in row { paths.cost(place) == minutes }

      row.push(paths.cost(to) else fail NoRoad { from: from_name, to: to_name })
    }

    prove row[from] == 0
    prove every to in 0..row.size { to == from or ends_with_a_road(roads, row, to) }
    prove every to in 0..row.size { has_chain(roads, from, to, row[to]) } by {
      leads_back(roads, from, row, to)
    }

    times.push(row)
  }

  times
}

// The row's time to `to` is its time to some other place, plus a road from there.
spec fn ends_with_a_road(roads: [Road], row: [Int], to: Int) -> Bool {
  any road in roads {
    road.to == to
      and road.from < row.size
      and to < row.size
      and row[to] == row[road.from] + road.minutes
  }
}

// Going back from `to`, one last road at a time, ends at `from`, since each takes at least a
// minute.
proof fn leads_back(roads: [Road], from: Int, row: [Int], to: Int) {
  require 0 <= from < row.size, 0 <= to < row.size, row[from] == 0
  require every place in 0..row.size { place == from or ends_with_a_road(roads, row, place) }
  decreases row[to] - (row.min() else 0)
  claim row[to] >= 0 and has_chain(roads, from, to, row[to])

  if to != from {
    if roads.first_where(
      road => road.to == to and road.from < row.size and row[to] == row[road.from] + road.minutes
    ) is some(last) {
      leads_back(roads, from, row, last.from)
    }
  }
}

pub spec fn Roads.time(self, from: Int, to: Int) -> Int {
  row = @times.get(from) else return 0
  row.get(to) else 0
}

pub fn Roads.minutes(self, from: Place, to: Place) -> Int {
  claim result == @time(from, to)

  @times[from][to]
}
