// What must never happen, said in terms of the room and not of the checks in room.stet. Nothing
// here is built into the page.
import ./cabinet { Cabinet, Crew }
import ./floor { Kg, Patch }
import ./geometry { Rect }
import ./plan { Plan }
import ./room { Room, Step }
import ./turning { is_in_rect }
import ./walking { can_stand, can_walk_up_to }

// The whole weight of each of these cabinets that has any part on the spot, and hasn't left.
spec fn weight_on(room: Room, cabinets: [Cabinet], spot: Rect) -> Int {
  cabinets.sum(it => if it.footprint().overlaps(spot) and not room.is_out(it) {
    it.weight
  } else {
    0
  })
}

// What a spot has to bear while the moving cabinet is on it.
pub spec fn weight_with(room: Room, mover: Size, spot: Rect) -> Int {
  require mover < room.cabinets.size

  room.cabinets[mover].weight + weight_on(room, room.cabinets.without(mover), spot)
}

pub proof fn the_check_weighs_it_all(room: Room, mover: Size, spot: Rect) {
  require mover < room.cabinets.size

  claim room.load_with(spot, room.cabinets[mover]) == weight_with(room, mover, spot)
  claim room.load_on(spot) == weight_on(room, room.cabinets, spot)
}

// Whether a cabinet has to keep off the square centimetre at (x, y), because it has an inner wall,
// another cabinet, or floor that would be over its limit.
spec fn is_forbidden(room: Room, mover: Size, x: Int, y: Int) -> Bool {
  require mover < room.cabinets.size

  (any index, other in room.cabinets { index != mover and other.footprint().covers(x, y) })
    or any patch in room.floor.patches {
      patch.rect.covers(x, y) and match patch.ground {
        :wall => true
        :weak(limit) => limit < weight_with(room, mover, patch.rect)
      }
    }
}

pub spec fn is_outer_wall(room: Room, x: Int, y: Int) -> Bool {
  room.floor.outline().covers(x, y)
    and not room.floor.area().covers(x, y)
    and not room.floor.doorway().covers(x, y)
}

spec fn is_between(value: Int, a: Int, b: Int) -> Bool { min(a, b) <= value <= max(a, b) }

// Stop a push when the centre has got to (x, y), and take any square (dx, dy) from there that's
// under the cabinet. It isn't one that the cabinet has to keep off.
pub proof fn a_push_hits_nothing(
  room: Room,
  crew: Crew,
  step: Step,
  x: Int,
  y: Int,
  dx: Int,
  dy: Int,
) {
  require room.allows(step, crew) and step.from.is_turned == step.to.is_turned
  require is_between(x, step.from.x, step.to.x) and is_between(y, step.from.y, step.to.y)
  require room.cabinets[step.cabinet].footprint().covers(step.from.x + dx, step.from.y + dy)

  claim not is_forbidden(room, step.cabinet, x + dx, y + dy)
  claim not is_outer_wall(room, x + dx, y + dy)
}

// Turn a cabinet by any angle, whose cosine and sine are cos / unit and sin / unit, and follow any
// point (px, py) / fine of it. That point isn't inside a wall, another cabinet or floor that would
// be over its limit, and it's still in the room.
pub proof fn a_turn_hits_nothing(
  room: Room,
  crew: Crew,
  step: Step,
  cos: Int,
  sin: Int,
  unit: Int,
  px: Int,
  py: Int,
  fine: Int,
) {
  require room.allows(step, crew) and step.from.is_turned != step.to.is_turned
  require unit > 0 and cos * cos + sin * sin == unit * unit

  spec mover = room.cabinets[step.cabinet]

  require fine > 0 and 2 * px.abs() <= mover.width * fine and 2 * py.abs() <= mover.depth * fine

  spec x = step.from.x
  spec y = step.from.y
  spec dx = px * cos - py * sin
  spec dy = px * sin + py * cos
  spec scale = fine * unit
  claim every index, other in room.cabinets {
    index == step.cabinet or not is_in_rect(other.footprint(), x, y, dx, dy, scale)
  }

  claim every patch in room.floor.patches {
    not is_in_rect(patch.rect, x, y, dx, dy, scale)
      or (patch.ground is :weak(limit) and weight_with(room, step.cabinet, patch.rect) <= limit)
  }

  claim -x * scale <= dx <= (room.floor.width - x) * scale
  claim -y * scale <= dy <= (room.floor.depth - y) * scale

  circle = mover.turning_circle(step.from)
  (across, down) = mover.reach(false)
  mul_monotonic(mover.width, 2 * across, fine)
  mul_monotonic(mover.depth, 2 * down, fine)
  turning.stays_in_circle(circle, across, down, px, py, fine, cos, sin, unit)
  prove every other in room.cabinets {
    circle.overlaps(other.footprint()) or not is_in_rect(other.footprint(), x, y, dx, dy, scale)
  } by {
    turning.misses_rect(circle, other.footprint(), dx, dy, scale)
  }

  prove every patch in room.floor.patches {
    circle.overlaps(patch.rect) or not is_in_rect(patch.rect, x, y, dx, dy, scale)
  } by {
    turning.misses_rect(circle, patch.rect, dx, dy, scale)
  }

  prove every patch in room.floor.patches {
    room.load_with(patch.rect, mover) == weight_with(room, step.cabinet, patch.rect)
  } by {
    the_check_weighs_it_all(room, step.cabinet, patch.rect)
  }

  to_wall = min(min(x, room.floor.width - x), min(y, room.floor.depth - y))
  turning.stops_short(circle, to_wall, dx, dy, scale)
  mul_monotonic(to_wall, x, scale)
  mul_monotonic(to_wall, y, scale)
  mul_monotonic(to_wall, room.floor.width - x, scale)
  mul_monotonic(to_wall, room.floor.depth - y, scale)
}

// No step takes a spot over its limit, and none moves a cabinet on a spot that's over it already.
pub proof fn no_step_overloads_the_floor(
  room: Room,
  crew: Crew,
  step: Step,
  spot: Rect,
  limit: Kg,
) {
  require room.allows(step, crew)
    and room.floor.patches.has(Patch { rect: spot, ground: :weak(limit) })

  spec next = room.after(step)
  claim if weight_on(room, room.cabinets, spot) <= limit {
    weight_on(next, next.cabinets, spot) <= limit
  } else {
    not room.cabinets[step.cabinet].footprint().overlaps(spot)
      and not next.cabinets[step.cabinet].footprint().overlaps(spot)
  }

  mover = room.cabinets[step.cabinet]
  the_check_weighs_it_all(room, step.cabinet, spot)
  prove next.cabinets.without(step.cabinet) == room.cabinets.without(step.cabinet)
  a_sweep_covers_both_ends(step, mover, spot)
}

proof fn a_sweep_covers_both_ends(step: Step, mover: Cabinet, spot: Rect) {
  claim step.sweep(mover).overlaps(spot)
    or not (mover.footprint_at(step.from).overlaps(spot)
      or mover.footprint_at(step.to).overlaps(spot))

  if step.is_turn() {
    (across, down) = mover.reach(false)
    turning.holds_rect(mover.turning_circle(step.from), across, down, spot)
    turning.holds_rect(mover.turning_circle(step.from), down, across, spot)
  }
}

// The page warns of just the spots that are over their limits, with their true loads.
pub proof fn every_overload_is_reported(room: Room, spot: Rect, limit: Kg) {
  spec patch = Patch { rect: spot, ground: :weak(limit) }
  spec load = weight_on(room, room.cabinets, spot)
  claim room.overloaded().has(patch) == (room.floor.patches.has(patch) and load > limit)
  claim room.load_on(spot) == load
}

// A person of the size that's set can walk up to each step's cabinet from the door, before the step
// and, unless the cabinet has left, after it.
pub proof fn people_can_get_to_each_step(plan: Plan, index: Size) {
  require index < plan.steps.size and plan.rooms[0].person > 0

  spec mover = plan.steps[index].cabinet
  spec before = plan.rooms[index]
  spec after = plan.rooms[index + 1]
  claim before.person == plan.rooms[0].person and after.person == plan.rooms[0].person
  claim can_walk_up_to(before, before.cabinets[mover].footprint())
  claim after.is_out(after.cabinets[mover])
    or can_walk_up_to(after, after.cabinets[mover].footprint())

  pinned_machines_never_move(plan, index)
}

// Take any place on such a walk, and any square (dx, dy) from there that's under the person. It has
// no wall on it, and no cabinet that's still in the building.
pub proof fn a_person_walks_through_nothing(room: Room, x: Int, y: Int, dx: Int, dy: Int) {
  require can_stand(room, x, y) and 0 <= dx < room.person and 0 <= dy < room.person

  claim not is_outer_wall(room, x + dx, y + dy)
  claim every patch in room.floor.patches {
    patch.ground != :wall or not patch.rect.covers(x + dx, y + dy)
  }

  claim every it in room.cabinets { room.is_out(it) or not it.footprint().covers(x + dx, y + dy) }
}

// However far into a plan, the floor is as it was drawn, each cabinet has changed only its place,
// and a pinned one hasn't even done that.
pub proof fn pinned_machines_never_move(plan: Plan, done: Size) {
  require done <= plan.steps.size

  spec start = plan.rooms[0]
  spec now = plan.rooms[done]
  claim now.floor == start.floor and now.cabinets.size == start.cabinets.size
  claim now.person == start.person and now.margin == start.margin
  claim every index, cabinet in start.cabinets {
    now.cabinets[index] == Cabinet { ..cabinet, pose: now.cabinets[index].pose }
      and (not cabinet.is_pinned or now.cabinets[index].pose == cabinet.pose)
  }

  if done > 0 { pinned_machines_never_move(plan, done - 1) }
}

// However far into a plan, each cabinet but the wanted one is inside the walls, if it began there.
pub proof fn only_the_wanted_cabinet_leaves(plan: Plan, done: Size, index: Size) {
  spec start = plan.rooms[0]

  require done <= plan.steps.size and index < start.cabinets.size and start.wanted != index
  require start.floor.area().holds(start.cabinets[index].footprint())

  spec now = plan.rooms[done]
  claim now.wanted == start.wanted and index < now.cabinets.size
  claim start.floor.area().holds(now.cabinets[index].footprint())

  pinned_machines_never_move(plan, done)
  if done > 0 {
    only_the_wanted_cabinet_leaves(plan, done - 1, index)
    a_step_keeps_it_inside(plan.rooms[done - 1], plan.crew, plan.steps[done - 1], now, index)
  }
}

proof fn a_step_keeps_it_inside(room: Room, crew: Crew, step: Step, next: Room, index: Size) {
  require index < room.cabinets.size and step.cabinet < room.cabinets.size and room.wanted != index
  require room.allows(step, crew) and next == room.after(step)
  require room.floor.area().holds(room.cabinets[index].footprint())

  claim room.floor.area().holds(next.cabinets[index].footprint())

  if step.cabinet == index {
    mover = room.cabinets[index]
    if step.is_turn() {
      (x, y) = (step.from.x, step.from.y)
      (across, down) = mover.reach(false)
      to_wall = min(min(x, room.floor.width - x), min(y, room.floor.depth - y))
      turning.stops_short(mover.turning_circle(step.from), to_wall, across, down, 1)
    }
  }
}

// The people present can move each step's cabinet without anyone taking more than their share.
pub proof fn nobody_is_overloaded(plan: Plan, index: Size) {
  require index < plan.steps.size

  spec mover = plan.rooms[index].cabinets[plan.steps[index].cabinet]
  spec crew = plan.crew
  claim mover.weight <= crew.helpers * if mover.has_wheels { crew.rolls } else { crew.drags }
}

pub proof fn each_step_starts_where_the_last_left_off(plan: Plan, index: Size) {
  require index < plan.steps.size

  spec step = plan.steps[index]
  spec before = plan.rooms[index].cabinets
  spec after = plan.rooms[index + 1].cabinets
  claim before[step.cabinet].pose == step.from and after[step.cabinet].pose == step.to
  claim every other, cabinet in before { other == step.cabinet or after[other] == cabinet }
}
