// Driving times between the places that a bus can be.
import graph
import ./clock { Minutes }

// The stops are numbered first, in their order along the line, and then any other depots.
pub type Place = Size

// A road in one direction.
pub data Road { from: Place, to: Place, minutes: Minutes }

pub data NoRoad { from: Text, to: Text }

pub type Roads { pub readonly names: List<Text>, times: List<List<Int>> }

// A time that's given is used as it is, even if a detour looks quicker, so that no bus is planned
// faster than its operator said. Other times are those of the quickest chain of roads.
pub fn Roads.new(take names: List<Text>, roads: [Road]) -> Roads {
  network = graph.Network.from_edges(names.size, roads.map(road => (road.from, road.to)))
    else panic("each road joins two of the places")
  costs = roads.map(road => u32(road.minutes))
  var times = List<List<Int>>()
  for from, from_name in names {
    paths = network.shortest_paths([from], costs)
    var row = List<Int>()
    for to, to_name in names {
      row.push(paths.cost(to) else fail NoRoad { from: from_name, to: to_name })
    }

    times.push(row)
  }

  for road in roads { times[road.from][road.to] = road.minutes }
  Roads { names, times }
}

pub spec fn Roads.time(self, from: Int, to: Int) -> Int {
  row = @times.get(from) else return 0
  row.get(to) else 0
}

pub fn Roads.minutes(self, from: Place, to: Place) -> Int {
  claim result == @time(from, to)

  @times[from][to]
}
