// What must never happen to two teams who make a pair of steps, each at its own pace. Nothing here
// is built into the page.
import ./cabinet { Crew }
import ./floor { Kg, Patch }
import ./geometry { Rect, Sweep }
import ./margin
import ./marking { is_kept_off, passes_within }
import ./plan { Plan }
import ./room { Margin, Room, Step }
import ./safety
import ./teams { starts_pair }
import ./turning { is_in_circle }

// Whether these are a pair's two steps, in either order.
spec fn is_pair(plan: Plan, at: Size, one: Step, other: Step) -> Bool {
  starts_pair(plan, at)
    and ((one == plan.steps[at] and other == plan.steps[at + 1])
      or (other == plan.steps[at] and one == plan.steps[at + 1]))
}

// Stop either push of a pair anywhere, even before it starts. The other step keeps every rule.
pub proof fn neither_team_has_to_wait(plan: Plan, at: Size, push: Step, other: Step, cm: Size) {
  require is_pair(plan, at, push, other) and push.is_push() and cm <= push.distance()

  claim teams.stopped(plan.rooms[at], push, cm).is_lawful(other, plan.crew)

  room = plan.rooms[at]
  prove room.person == 0 or teams.leaves_a_walk(room, push, other)
  prove room.is_lawful(other, plan.crew) or room.after(push).is_lawful(other, plan.crew)
  prove every patch in room.floor.patches { bears_both(room, push, other, patch) }
  a_stop_is_in_nobodys_way(room, plan.crew, push, other, cm)
}

spec fn bears_both(room: Room, one: Step, other: Step, patch: Patch) -> Bool {
  require one.cabinet < room.cabinets.size and other.cabinet < room.cabinets.size

  (a, b, spot) = (room.cabinets[one.cabinet], room.cabinets[other.cabinet], patch.rect)
  rest = room.load_on(spot) - room.weight_on(spot, a) - room.weight_on(spot, b)
  not (one.sweep(a).overlaps(spot) and other.sweep(b).overlaps(spot))
    or (patch.ground is :weak(limit) and rest + a.weight + b.weight <= limit)
}

proof fn a_stop_is_in_nobodys_way(room: Room, crew: Crew, push: Step, other: Step, cm: Size) {
  require push.cabinet < room.cabinets.size and other.cabinet < room.cabinets.size
  require push.cabinet != other.cabinet and push.is_push() and cm <= push.distance()
  require push.from == room.cabinets[push.cabinet].pose
  require room.is_lawful(other, crew) or room.after(push).is_lawful(other, crew)
  require not push.sweep(room.cabinets[push.cabinet])
    .meets(other.sweep(room.cabinets[other.cabinet]))
  require every patch in room.floor.patches { bears_both(room, push, other, patch) }
  require room.person == 0 or teams.leaves_a_walk(room, push, other)

  spec now = teams.stopped(room, push, cm)
  claim now.is_lawful(other, crew)

  partway = Step { ..push, to: teams.stop(push, cm) }
  mover = room.cabinets[other.cabinet]
  prove now.after(other) == teams.stopped(room.after(other), push, cm)
  prove not other.sweep(mover).overlaps(now.cabinets[push.cabinet].footprint())
  prove every patch in room.floor.patches {
    not other.sweep(mover).overlaps(patch.rect) or not patch.stops(now.load_with(patch.rect, mover))
  } by {
    a_step_shifts_one_weight(room, push, patch.rect)
    a_step_shifts_one_weight(room, partway, patch.rect)
  }
}

proof fn a_step_shifts_one_weight(room: Room, step: Step, spot: Rect) {
  require step.cabinet < room.cabinets.size

  spec next = room.after(step)
  claim next.load_on(spot) - room.weight_on(spot, next.cabinets[step.cabinet])
    == room.load_on(spot) - room.weight_on(spot, room.cabinets[step.cabinet])
}

// Stop either push of a pair anywhere. The other step passes no nearer to anything than its mark
// says, or than the margin if it has none.
pub proof fn no_team_scrapes_past(
  plan: Plan,
  at: Size,
  push: Step,
  other: Step,
  cm: Size,
  x: Int,
  y: Int,
) {
  require is_pair(plan, at, push, other) and push.is_push() and cm <= push.distance()

  spec room = plan.rooms[at]
  spec as_marked = plan.rooms[if other == plan.steps[at] { at } else { at + 1 }]
  spec least = margin.squeeze(as_marked, other)?.gap else room.margin
  spec swept = other.sweep(room.cabinets[other.cabinet])
  claim least == 0
    or not (is_kept_off(teams.stopped(room, push, cm), other.cabinet, x, y)
      and passes_within(other, swept, least, x, y))

  if least == 0 { return }
  partway = Step { ..push, to: teams.stop(push, cm) }
  lane = push.sweep(room.cabinets[push.cabinet]).bounds()
  prove as_marked == room or as_marked == room.after(push)
  prove teams.stopped(room, push, cm) == as_marked.after(partway)
  prove teams.keeps_its_gap(as_marked, other, push)
  prove lane.holds(as_marked.cabinets[push.cabinet].footprint_at(partway.to))
  a_stop_adds_nothing_near(as_marked, partway, lane, other, least, x, y)
}

// A cabinet that's moved anywhere in this lane gives the other step nothing new to keep off, as
// near as `gap`.
proof fn a_stop_adds_nothing_near(
  room: Room,
  partway: Step,
  lane: Rect,
  other: Step,
  gap: Margin,
  x: Int,
  y: Int,
) {
  require partway.cabinet < room.cabinets.size and other.cabinet < room.cabinets.size

  spec mover = room.cabinets[other.cabinet]
  spec passer = room.cabinets[partway.cabinet]
  spec swept = other.sweep(mover)

  require partway.cabinet != other.cabinet and lane.holds(passer.footprint_at(partway.to))
  require gap > 0 and not margin.is_nearer(other, swept, lane, gap)
  require every patch in room.floor.patches {
    not (lane.overlaps(patch.rect) and margin.is_nearer(other, swept, patch.rect, gap))
      or not teams.stops_both(room, patch, mover, passer)
  }

  spec now = room.after(partway)
  claim if is_kept_off(now, other.cabinet, x, y) and passes_within(other, swept, gap, x, y) {
    is_kept_off(room, other.cabinet, x, y)
  }

  if not passes_within(other, swept, gap, x, y) { return }
  marking.it_stays_off(other, swept, lane, gap)
  prove every patch in room.floor.patches {
    if patch.rect.covers(x, y)
        and patch.ground is :weak(limit)
        and limit < safety.weight_with(now, other.cabinet, patch.rect) {
      limit < safety.weight_with(room, other.cabinet, patch.rect)
    }
  } by {
    safety.the_check_weighs_it_all(room, other.cabinet, patch.rect)
    safety.the_check_weighs_it_all(now, other.cabinet, patch.rect)
    a_step_shifts_one_weight(room, partway, patch.rect)
    if not margin.is_nearer(other, swept, patch.rect, gap) {
      marking.it_stays_off(other, swept, patch.rect, gap)
    }
  }
}

// A weak spot that both reach bears the two of them at once, with all else that stands on it.
pub proof fn the_floor_bears_both(
  plan: Plan,
  at: Size,
  one: Step,
  other: Step,
  spot: Rect,
  limit: Kg,
) {
  require is_pair(plan, at, one, other)

  spec room = plan.rooms[at]
  spec a = room.cabinets[one.cabinet]
  spec b = room.cabinets[other.cabinet]

  require room.floor.patches.has(Patch { rect: spot, ground: :weak(limit) })
  require one.sweep(a).overlaps(spot) and other.sweep(b).overlaps(spot)

  spec rest = room.load_on(spot) - room.weight_on(spot, a) - room.weight_on(spot, b)
  claim rest + a.weight + b.weight <= limit
}

// No point (dx, dy) / scale from the centre of one turn is both in its circle and inside the
// other's.
pub proof fn two_turns_never_meet(
  plan: Plan,
  at: Size,
  one: Step,
  other: Step,
  dx: Int,
  dy: Int,
  scale: Int,
) {
  require is_pair(plan, at, one, other) and one.is_turn() and other.is_turn() and scale > 0

  spec a = plan.rooms[at].cabinets[one.cabinet].turning_circle(one.from)
  spec b = plan.rooms[at].cabinets[other.cabinet].turning_circle(other.from)
  spec ex = dx + (a.x - b.x) * scale
  spec ey = dy + (a.y - b.y) * scale
  claim not (is_in_circle(a, dx, dy, scale)
    and ex * ex + ey * ey < b.radius_squared * (scale * scale))

  prove not Sweep.circle(a).meets(:circle(b))
  if is_in_circle(a, dx, dy, scale) and ex * ex + ey * ey < b.radius_squared * (scale * scale) {
    turning.circles_meet(a, b, dx, dy, ex, ey, scale)
  }
}
