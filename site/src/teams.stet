// Which steps two teams can make at once. Each team goes at its own pace, so a step has to keep the
// rules wherever the other's cabinet has got to.
import ./cabinet { Cabinet, Crew, Pose }
import ./floor { Patch }
import ./geometry { Rect }
import ./margin
import ./plan { Plan }
import ./room { Room, Step }
import ./walking { can_walk_up_to }

// Of two steps that are allowed one after the other, starting from this room.
fn can_pair(room: Room, crew: Crew, first: Step, second: Step) -> Bool {
  require first.cabinet < room.cabinets.size and second.cabinet < room.cabinets.size

  (one, other) = (room.cabinets[first.cabinet], room.cabinets[second.cabinet])
  first.cabinet != second.cabinet
    and crew.needed_for(one) + crew.needed_for(other) <= crew.helpers
    and not first.sweep(one).meets(second.sweep(other))
    and bears_both(room, first, second)
    and keeps_its_gap(room, first, second)
    and keeps_its_gap(room.after(first), second, first)
    and (room.person == 0 or (lets_by(room, first, second) and lets_by(room, second, first)))
}

// A spot that only one of the two reaches bears just what it would if they took turns.
fn bears_both(room: Room, first: Step, second: Step) -> Bool {
  require first.cabinet < room.cabinets.size and second.cabinet < room.cabinets.size

  (one, other) = (room.cabinets[first.cabinet], room.cabinets[second.cabinet])
  room.floor.patches.all(patch => {
    spot = patch.rect
    not (first.sweep(one).overlaps(spot) and second.sweep(other).overlaps(spot))
      or not stops_both(room, patch, one, other)
  })
}

pub fn stops_both(room: Room, patch: Patch, one: Cabinet, other: Cabinet) -> Bool {
  patch.stops(room.load_with(patch.rect, one) - room.weight_on(patch.rect, other) + other.weight)
}

// Whether a step, which is marked as things stand in this room, has as much to spare wherever the
// other has got to. The other's weight may also make a weak spot into something to keep off.
pub fn keeps_its_gap(room: Room, step: Step, other: Step) -> Bool {
  require step.cabinet < room.cabinets.size and other.cabinet < room.cabinets.size

  gap = margin.squeeze(room, step)?.gap else room.margin
  if gap == 0 { return true }

  (mover, passer) = (room.cabinets[step.cabinet], room.cabinets[other.cabinet])
  (sweep, passed) = (step.sweep(mover), other.sweep(passer))
  not margin.is_nearer_to_sweep(step, sweep, passed, gap) and room.floor.patches.all(patch => {
    not (passed.overlaps(patch.rect) and margin.is_nearer(step, sweep, patch.rect, gap))
      or not stops_both(room, patch, mover, passer)
  })
}

// Wherever the push stops, a person can walk up to the other step's cabinet, before that step and,
// unless it leaves, after it.
pub spec fn leaves_a_walk(room: Room, push: Step, other: Step) -> Bool {
  require push.cabinet < room.cabinets.size and other.cabinet < room.cabinets.size

  mover = room.cabinets[other.cabinet]
  every cm in 0..=push.distance() {
    can_walk_up_to(stopped(room, push, cm), mover.footprint())
      and (room.ends_outside(other)
        or can_walk_up_to(stopped(room.after(other), push, cm), mover.footprint_at(other.to)))
  }
}

// Whether people can get to `other`'s cabinet, before and after that step, all through this one.
fn lets_by(room: Room, step: Step, other: Step) -> Bool {
  require step.cabinet < room.cabinets.size and other.cabinet < room.cabinets.size
  require step.cabinet != other.cabinet and room.person > 0

  claim step.is_turn() or result == leaves_a_walk(room, step, other)

  stays_reached(room, other.cabinet, step)
    and (room.ends_outside(other) or stays_reached(room.after(other), other.cabinet, step))
}

fn stays_reached(room: Room, index: Size, step: Step) -> Bool {
  require index < room.cabinets.size and step.cabinet < room.cabinets.size
  require index != step.cabinet and room.person > 0

  sweep = step.sweep(room.cabinets[step.cabinet])
  match sweep {
    // A walk round the circle's bounds is much quicker to find, and there usually is one.
    :circle(circle) => fenced(room, [sweep.bounds()]).is_reached(index)
      or fenced(room, circle.squares()).is_reached(index)
    :lane(_) => is_reached_between(room, index, step, 0, step.distance())
  }
}

// One walk usually keeps off the whole stretch. If not, each half may still leave one of its own.
fn is_reached_between(room: Room, index: Size, push: Step, near: Size, far: Size) -> Bool {
  require index < room.cabinets.size and push.cabinet < room.cabinets.size
  require index != push.cabinet and room.person > 0 and near <= far
  decreases far - near

  // A person can walk up to it with the push stopped anywhere from `near` to `far` cm along.
  spec goal = room.cabinets[index].footprint()
  claim result == every cm in near..=far { can_walk_up_to(stopped(room, push, cm), goal) }

  if near == far { return stopped(room, push, near).is_reached(index) }

  mover = room.cabinets[push.cabinet]
  stretch = mover.footprint_at(stop(push, near)).joined(mover.footprint_at(stop(push, far)))
  walled = fenced(stopped(room, push, near), [stretch])
  if walled.is_reached(index) {
    prove every cm in near..=far { can_walk_up_to(stopped(room, push, cm), goal) } by {
      walking.it_is_still_reached(walled, stopped(room, push, cm), goal)
    }

    return true
  }

  middle = (near + far) / 2
  is_reached_between(room, index, push, near, middle)
    and is_reached_between(room, index, push, middle + 1, far)
}

// The room once a push has gone this far.
pub fn stopped(room: Room, push: Step, cm: Size) -> Room {
  require push.cabinet < room.cabinets.size

  room.after(Step { ..push, to: stop(push, cm) })
}

pub fn stop(push: Step, cm: Size) -> Pose {
  // It's on the way, just that far from the start, and faces as it did.
  claim if cm <= push.distance() and push.is_push() {
    Step { ..push, to: result }.distance() == cm
      and Step { ..push, from: result }.distance() == push.distance() - cm
      and result.is_turned == push.from.is_turned
  }

  (from, to) = (push.from, push.to)
  Pose { ..from, x: to.x.clamp(from.x - cm, from.x + cm), y: to.y.clamp(from.y - cm, from.y + cm) }
}

// The same room, with people kept off these parts of it.
fn fenced(take room: Room, parts: [Rect]) -> Room {
  room.floor.patches.append(parts.map(rect => Patch { rect, ground: :wall }))
  room
}

// Pairing from the top, a step is paired with the next whenever it can be and isn't yet taken.
pub spec fn starts_pair(plan: Plan, at: Int) -> Bool {
  decreases at

  0 <= at < plan.steps.size - 1
    and can_pair(plan.rooms[at], plan.crew, plan.steps[at], plan.steps[at + 1])
    and not starts_pair(plan, at - 1)
}

// The step that this one is paired with, among the first `count`.
pub spec fn partner(plan: Plan, at: Int, count: Int) -> Int? {
  if at + 1 < count and starts_pair(plan, at) { return at + 1 }
  if at < count and starts_pair(plan, at - 1) { at - 1 } else { none }
}

// For each of the plan's steps, the one that it's paired with.
pub fn partners(plan: Plan) -> List<Int?> {
  claim result.size == plan.steps.size
  claim every index, it in result { it == partner(plan, index, plan.steps.size) }

  var found = List.filled<Int?>(plan.steps.size, none)
  for at in 1..plan.steps.size {
    invariant found.size == plan.steps.size
    invariant every index, it in found { it == partner(plan, index, at) }

    if found[at - 1] is none
        and can_pair(plan.rooms[at - 1], plan.crew, plan.steps[at - 1], plan.steps[at]) {
      found[at - 1] = at
      found[at] = at - 1
    }
  }

  found
}
