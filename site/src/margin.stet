// How near a step passes to the things that it has to keep off. The margin never forbids a step.
import ./floor { Side }
import ./geometry { Circle, Rect, Sweep }
import ./room { Margin, Room, Step }

pub type Hazard = outer_wall(Side) | door_frame | inner_wall | weak_floor | cabinet(Size)

// A tight step's smallest gap, in whole centimetres, and what that's to.
pub data Squeeze { gap: Int, hazard: Hazard }

// All that this step's cabinet has to keep off.
fn hazards(room: Room, step: Step) -> List<(Hazard, Rect)> {
  require step.cabinet < room.cabinets.size

  // A cabinet that stays in front of the door meets its wall only at the frame.
  lane = room.floor.exit_lane()
  is_at_door = lane.covers(step.from.x, step.from.y) and lane.covers(step.to.x, step.to.y)

  var found = List<(Hazard, Rect)>()
  for (side, rect) in room.floor.outer_walls() {
    found.push(
      (
        if is_at_door and side == room.floor.door.side { :door_frame } else { :outer_wall(side) },
        rect,
      )
    )
  }

  for patch in room.floor.patches {
    if patch.stops(room.load_with(patch.rect, room.cabinets[step.cabinet])) {
      found.push((if patch.ground is :wall { :inner_wall } else { :weak_floor }, patch.rect))
    }
  }

  for index, other in room.cabinets {
    if index != step.cabinet and not room.is_out(other) {
      found.push((:cabinet(index), other.footprint()))
    }
  }

  found
}

// The floor that a step needs if it's to have this much to spare. A push needs it only at its
// sides.
pub fn widened(step: Step, lane: Rect, cm: Margin) -> Rect {
  if step.from.x == step.to.x {
    Rect { ..lane, left: lane.left - cm, right: lane.right + cm }
  } else {
    Rect { ..lane, top: lane.top - cm, bottom: lane.bottom + cm }
  }
}

// The floor that would have to be clear for none of these steps to be tight, or a little more.
pub fn berth(room: Room, steps: [Step]) -> List<Sweep> {
  if room.margin == 0 { return [] }
  steps.map(step => match step.sweep(room.cabinets[step.cabinet]) {
    :lane(lane) => Sweep.lane(widened(step, lane, room.margin))
    :circle(circle) =>
      :circle(Circle { ..circle, radius_squared: u32((circle.radius() + room.margin).pow(2)) })
  })
}

// Whether the step passes nearer to this than `cm`.
fn is_nearer(step: Step, sweep: Sweep, rect: Rect, cm: Margin) -> Bool {
  match sweep {
    :lane(lane) => widened(step, lane, cm).overlaps(rect)
    :circle(circle) => circle.is_nearer(rect, u8(cm))
  }
}

// Returns none unless the step is tight.
pub fn squeeze(room: Room, step: Step) -> Squeeze? {
  require step.cabinet < room.cabinets.size

  if room.margin == 0 { return none }

  sweep = step.sweep(room.cabinets[step.cabinet])
  var gap: Margin = room.margin, nearest: Hazard? = none
  for (hazard, rect) in hazards(room, step) {
    while gap > 0 and is_nearer(step, sweep, rect, gap) { (gap, nearest) = (gap - 1, hazard) }
  }

  Squeeze { gap, hazard: try nearest }
}
