// How near a step passes to the things that it has to keep off. The margin never forbids a step.
import ./floor { Side }
import ./geometry { Circle, Rect, Sweep }
import ./marking { is_all_part_of, is_kept_off, is_part_of, passes_within }
import ./safety
import ./room { Margin, Room, Step }

pub type Hazard = outer_wall(Side) | door_frame | inner_wall | weak_floor | cabinet(Size)

// A tight step's smallest gap, in whole centimetres, and what that's to.
pub data Squeeze { gap: Int, hazard: Hazard }

// All that this step's cabinet has to keep off.
fn hazards(room: Room, step: Step) -> List<(Hazard, Rect)> {
  require step.cabinet < room.cabinets.size

  claim every (hazard, rect) in result { is_all_part_of(room, step.cabinet, hazard, rect) }
  claim every x: Int {
    every y: Int {
      if is_kept_off(room, step.cabinet, x, y) {
        any (_, rect) in result { rect.covers(x, y) }
      }
    }
  }

  outer_walls(room, step) + patches(room, step.cabinet) + others(room, step.cabinet)
}

fn outer_walls(room: Room, step: Step) -> List<(Hazard, Rect)> {
  require step.cabinet < room.cabinets.size

  claim every (hazard, rect) in result { is_all_part_of(room, step.cabinet, hazard, rect) }
  claim every x: Int {
    every y: Int {
      if safety.is_outer_wall(room, x, y) {
        any (_, rect) in result { rect.covers(x, y) }
      }
    }
  }

  // A cabinet that stays in front of the door meets its wall only at the frame.
  lane = room.floor.exit_lane()
  is_at_door = lane.covers(step.from.x, step.from.y) and lane.covers(step.to.x, step.to.y)
  room.floor.outer_walls().map(((side, rect)) => {
    (
      if is_at_door and side == room.floor.door.side {
        Hazard.door_frame
      } else {
        :outer_wall(side)
      },
      rect,
    )
  })
}

fn patches(room: Room, mover: Size) -> List<(Hazard, Rect)> {
  require mover < room.cabinets.size

  claim every (hazard, rect) in result { is_all_part_of(room, mover, hazard, rect) }
  claim every patch in room.floor.patches {
    (patch.ground is :weak(limit) and safety.weight_with(room, mover, patch.rect) <= limit)
      or any (_, rect) in result { rect == patch.rect }
  }

  prove every patch in room.floor.patches {
    room.load_with(patch.rect, room.cabinets[mover]) == safety.weight_with(room, mover, patch.rect)
  }

  room.floor.patches
    .filter(it => it.stops(room.load_with(it.rect, room.cabinets[mover])))
    .map(it => (if it.ground is :wall { Hazard.inner_wall } else { :weak_floor }, it.rect))
}

fn others(room: Room, mover: Size) -> List<(Hazard, Rect)> {
  require mover < room.cabinets.size

  claim every (hazard, rect) in result { is_all_part_of(room, mover, hazard, rect) }
  claim every index, other in room.cabinets {
    index == mover or room.is_out(other) or result.has((:cabinet(index), other.footprint()))
  }

  var found = List<(Hazard, Rect)>()
  for index, other in room.cabinets {
    if index != mover and not room.is_out(other) {
      found.push((:cabinet(index), other.footprint()))
    }
  }

  found
}

// The floor that a step needs if it's to have this much to spare. A push needs it only at its
// sides.
pub fn widened(step: Step, lane: Rect, cm: Margin) -> Rect {
  if step.from.x == step.to.x {
    Rect { ..lane, left: lane.left - cm, right: lane.right + cm }
  } else {
    Rect { ..lane, top: lane.top - cm, bottom: lane.bottom + cm }
  }
}

// The floor that would have to be clear for none of these steps to be tight, or a little more.
pub fn berth(room: Room, steps: [Step]) -> List<Sweep> {
  if room.margin == 0 { return [] }
  steps.map(step => match step.sweep(room.cabinets[step.cabinet]) {
    :lane(lane) => Sweep.lane(widened(step, lane, room.margin))
    :circle(circle) =>
      :circle(Circle { ..circle, radius_squared: u32((circle.radius() + room.margin).pow(2)) })
  })
}

// Whether the step passes nearer to this than `cm`.
pub fn is_nearer(step: Step, sweep: Sweep, rect: Rect, cm: Margin) -> Bool {
  match sweep {
    :lane(lane) => widened(step, lane, cm).overlaps(rect)
    :circle(circle) => circle.is_nearer(rect, u8(cm))
  }
}

// The same for any of the floor that another step passes over.
pub fn is_nearer_to_sweep(step: Step, sweep: Sweep, other: Sweep, cm: Margin) -> Bool {
  match (sweep, other) {
    (_, :lane(lane)) => is_nearer(step, sweep, lane, cm)
    (:lane(lane), _) => other.overlaps(widened(step, lane, cm))
    (:circle(one), :circle(another)) => one.is_nearer_to_circle(another, u8(cm))
  }
}

// Returns none unless the step is tight.
pub fn squeeze(room: Room, step: Step) -> Squeeze? {
  require step.cabinet < room.cabinets.size

  // Nothing that it has to keep off is nearer than the gap, or than the margin if it isn't tight.
  spec swept = step.sweep(room.cabinets[step.cabinet])
  spec least = result?.gap else room.margin
  claim least == 0 or every x: Int {
    every y: Int {
      not (is_kept_off(room, step.cabinet, x, y) and passes_within(step, swept, least, x, y))
    }
  }

  // The thing that's named is less than a centimetre further off than that.
  claim if result is some(found) {
    0 <= found.gap < room.margin and any x: Int {
      any y: Int {
        is_part_of(room, step.cabinet, found.hazard, x, y)
          and passes_within(step, swept, found.gap + 1, x, y)
      }
    }
  }

  if room.margin == 0 { return none }

  sweep = step.sweep(room.cabinets[step.cabinet])
  all = hazards(room, step)
  var gap: Margin = room.margin, nearest: Size? = none
  for at, (_, rect) in all {
    invariant is_measured(step, sweep, all, at, room.margin, gap, nearest)

    while gap > 0 and is_nearer(step, sweep, rect, gap) {
      invariant is_measured(step, sweep, all, at, room.margin, gap, nearest)

      (gap, nearest) = (gap - 1, at)
    }

    proof marking.it_stays_off(step, sweep, rect, gap)
  }

  (hazard, rect) = all[try nearest]
  proof marking.some_square_is_that_near(step, sweep, rect, gap + 1)
  Squeeze { gap, hazard }
}

// Whether none of the first `done` hazards is nearer than `gap`, and `nearest` is what set that.
spec fn is_measured(
  step: Step,
  sweep: Sweep,
  all: [(Hazard, Rect)],
  done: Size,
  margin: Margin,
  gap: Margin,
  nearest: Size?,
) -> Bool {
  done <= all.size
    and (match nearest {
      some(at) => at < all.size and gap < margin and is_nearer(step, sweep, all[at].1, gap + 1)
      none => gap == margin
    })
    and every (_, rect) in all[..done] { marking.stays_off(step, sweep, rect, gap) }
}
