// Where a cabinet may stop on its route, which is only where people can get at it.
import ./cabinet { Cabinet, Pose }
import ./chart { Chart, Toll, barred }
import ./people
import ./room { Room }

// The room without this cabinet, or any that could be moved to let people by.
pub fn staying(room: Room, index: Size, tolls: [Toll]) -> Room {
  var rest = Room { floor: room.floor, person: room.person, margin: 0 }
  for other, cabinet in room.cabinets {
    if other != index and tolls[other] == barred { rest.cabinets.push(cabinet) }
  }

  rest
}

// `room` has just the cabinets that are staying.
pub type Stops { room: Room, mover: Cabinet, pub readonly work: Int = 0 }

// Returns none if people aren't checked for.
pub fn Stops.new(room: Room, index: Size, tolls: [Toll]) -> Stops? {
  if room.person == 0 { return none }
  Stops { room: staying(room, index, tolls), mover: room.cabinets[index] }
}

pub fn Stops.has(edit self, pose: Pose) -> Bool {
  @work += people.work(@room)
  @room.cabinets.push(Cabinet { ..@mover, pose })
  is_reached = @room.is_reached(@room.cabinets.size - 1)
  _ = @room.cabinets.pop()
  is_reached
}

// For each node of the chart, whether people could get to the cabinet's side if it weren't in their
// way itself. That's quick to find for them all, and is too hopeful only where they'd meet it at a
// corner.
pub fn Stops.likely(edit self, chart: Chart) -> List<Bool> {
  @work += people.work(@room) + chart.node_count() / 8
  var flags = List.filled(chart.node_count(), false)
  walkable = people.walkable(@room)
  for is_turned in [false, true] {
    at_origin = Cabinet { ..@mover, pose: Pose { x: 0, y: 0, is_turned } }
    for side in people.places_at(at_origin, @room.person) {
      for places in walkable {
        xs = (places.left - side.right + 1, places.right - 1 - side.left)
        ys = (places.top - side.bottom + 1, places.bottom - 1 - side.top)
        chart.flag(edit flags, xs, ys, is_turned)
      }
    }
  }

  flags
}

// A stop that was too hopeful usually has others beside it, up to about this far off.
const nearby = 40

// Puts right the flags round a stop that turned out to be out of reach.
pub fn Stops.correct(edit self, edit flags: List<Bool>, chart: Chart, around: Pose) {
  for y in chart.lines.ys.filter(it => (it - around.y).abs() <= nearby) {
    for x in chart.lines.xs.filter(it => (it - around.x).abs() <= nearby) {
      pose = Pose { ..around, x, y }
      node = chart.node_of(pose)
      if flags[node] { flags[node] = @has(pose) }
    }
  }
}
