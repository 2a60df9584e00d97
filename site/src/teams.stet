// Which steps two teams can make at once. Each team goes at its own pace, so a step has to keep the
// rules wherever the other's cabinet has got to.
import ./cabinet { Crew, Pose }
import ./floor { Patch }
import ./geometry { Rect }
import ./plan { Plan }
import ./room { Room, Step }

// Of two steps that are allowed one after the other, starting from this room.
fn can_pair(room: Room, crew: Crew, first: Step, second: Step) -> Bool {
  require first.cabinet < room.cabinets.size and second.cabinet < room.cabinets.size

  (one, other) = (room.cabinets[first.cabinet], room.cabinets[second.cabinet])
  first.cabinet != second.cabinet
    and crew.needed_for(one) + crew.needed_for(other) <= crew.helpers
    and not first.sweep(one).meets(second.sweep(other))
    and bears_both(room, first, second)
    and (room.person == 0 or (lets_by(room, first, second) and lets_by(room, second, first)))
}

// A spot that only one of the two reaches bears just what it would if they took turns.
fn bears_both(room: Room, first: Step, second: Step) -> Bool {
  require first.cabinet < room.cabinets.size and second.cabinet < room.cabinets.size

  (one, other) = (room.cabinets[first.cabinet], room.cabinets[second.cabinet])
  room.floor.patches.all(patch => {
    spot = patch.rect
    not (first.sweep(one).overlaps(spot) and second.sweep(other).overlaps(spot))
      or not patch.stops(room.load_with(spot, one) - room.weight_on(spot, other) + other.weight)
  })
}

// Whether people can get to `other`'s cabinet, before and after that step, all through this one.
fn lets_by(room: Room, step: Step, other: Step) -> Bool {
  require step.cabinet < room.cabinets.size and other.cabinet < room.cabinets.size

  stays_reached(room, other.cabinet, step)
    and (room.ends_outside(other) or stays_reached(room.after(other), other.cabinet, step))
}

fn stays_reached(room: Room, index: Size, step: Step) -> Bool {
  require index < room.cabinets.size and step.cabinet < room.cabinets.size

  sweep = step.sweep(room.cabinets[step.cabinet])
  match sweep {
    // A walk round the circle's bounds is much quicker to find, and there usually is one.
    :circle(circle) => fenced(room, [sweep.bounds()]).is_reached(index)
      or fenced(room, circle.squares()).is_reached(index)
    :lane(_) => is_reached_between(room, index, step, 0, step.distance())
  }
}

// Whether the cabinet is reached with the push stopped anywhere from `near` to `far` cm along. One
// walk usually keeps off that whole stretch. If not, each half may still leave a walk of its own.
fn is_reached_between(room: Room, index: Size, push: Step, near: Size, far: Size) -> Bool {
  require index < room.cabinets.size and push.cabinet < room.cabinets.size and near <= far

  stopped = room.after(Step { ..push, to: stop(push, near) })
  if near == far { return stopped.is_reached(index) }

  mover = stopped.cabinets[push.cabinet]
  stretch = mover.footprint().joined(mover.footprint_at(stop(push, far)))
  middle = (near + far) / 2
  fenced(stopped, [stretch]).is_reached(index)
    or (is_reached_between(room, index, push, near, middle)
      and is_reached_between(room, index, push, middle + 1, far))
}

// Where a push has got to after this far.
fn stop(push: Step, cm: Size) -> Pose {
  (from, to) = (push.from, push.to)
  Pose { ..from, x: to.x.clamp(from.x - cm, from.x + cm), y: to.y.clamp(from.y - cm, from.y + cm) }
}

// The same room, with people kept off these parts of it.
fn fenced(take room: Room, parts: [Rect]) -> Room {
  room.floor.patches.append(parts.map(rect => Patch { rect, ground: :wall }))
  room
}

// Pairing from the top, a step is paired with the next whenever it can be and isn't yet taken.
pub spec fn starts_pair(plan: Plan, at: Int) -> Bool {
  decreases at

  0 <= at < plan.steps.size - 1
    and can_pair(plan.rooms[at], plan.crew, plan.steps[at], plan.steps[at + 1])
    and not starts_pair(plan, at - 1)
}

// The step that this one is paired with, among the first `count`.
pub spec fn partner(plan: Plan, at: Int, count: Int) -> Int? {
  if at + 1 < count and starts_pair(plan, at) { return at + 1 }
  if at < count and starts_pair(plan, at - 1) { at - 1 } else { none }
}

// For each of the plan's steps, the one that it's paired with.
pub fn partners(plan: Plan) -> List<Int?> {
  claim result.size == plan.steps.size
  claim every index, it in result { it == partner(plan, index, plan.steps.size) }

  var found = List.filled<Int?>(plan.steps.size, none)
  for at in 1..plan.steps.size {
    invariant found.size == plan.steps.size
    invariant every index, it in found { it == partner(plan, index, at) }

    if found[at - 1] is none
        and can_pair(plan.rooms[at - 1], plan.crew, plan.steps[at - 1], plan.steps[at]) {
      found[at - 1] = at
      found[at] = at - 1
    }
  }

  found
}
