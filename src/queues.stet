// The order in which travelers queue at each stop, which is the same whatever buses are planned.
import ./connections
import ./day { Day }
import ./line { Direction, Stop, direction_between }

pub data Queued { group: Size, ready: Int }

pub type Queues { by_stop: List<[List<Queued>; 2]> }

// Whoever is ready first boards first. Among equals the shorter journey does, since those who go
// all the way can also take an express.
pub fn Queues.new(day: Day) -> Queues {
  var everyone = List.filled_by(day.groups.size, group => Queued {
    group,
    ready: connections.ready_time(day.groups[group].start, day.margin),
  })

  everyone.sort_by(queued => {
    flow = day.flow_of(queued.group)
    (queued.ready, (flow.to - flow.from).abs())
  })

  var queues = Queues { by_stop: List.filled(day.line.stops.size, [[], []]) }
  for queued in everyone {
    flow = day.flow_of(queued.group)
    queues.by_stop[flow.from][Int(direction_between(flow.from, flow.to))].push(queued)
  }

  queues
}

// The groups that become ready at a stop from `earliest` to `latest`, in the order of boarding.
pub fn Queues.between(
  self,
  stop: Stop,
  direction: Direction,
  earliest: Int,
  latest: Int,
) -> [Queued] {
  queue = @by_stop[stop][Int(direction)]
  later = queue[queue.partition_point(queued => queued.ready < earliest)..]
  later[..later.find_where(queued => queued.ready > latest) else later.size]
}
