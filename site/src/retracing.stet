// Why undoing the steps, newest first, puts everything back. Nothing here is built into the page.
import ./cabinet { Crew }
import ./geometry { Rect, Sweep }
import ./plan { Plan, followed }
import ./room { Room, Step }
import ./walking

// Whether the rules allow these steps, apart from those of a cabinet that has left, and they end
// with every other cabinet at home.
pub spec fn leads_home(room: Room, crew: Crew, steps: [Step]) -> Bool {
  decreases steps.size

  step = steps.first() else return room.is_tidy()
  if step.cabinet >= room.cabinets.size { return false }
  if room.is_out(room.cabinets[step.cabinet]) { return leads_home(room, crew, steps[1..]) }
  room.is_lawful(step, crew)
    and not room.ends_outside(step)
    and leads_home(room.after(step), crew, steps[1..])
}

pub spec fn backward(steps: [Step]) -> [Step] { steps.reversed().map(step => step.reversed()) }

// With no steps done, this says that no cabinet is out of its place.
pub spec fn can_retrace(room: Room, crew: Crew, done: [Step]) -> Bool {
  leads_home(room, crew, backward(done))
}

// A job that began with everything in its place can be retraced from any point in its plan.
pub proof fn a_tidy_start_can_be_retraced(plan: Plan, count: Size) {
  require count <= plan.steps.size and plan.rooms[0].is_tidy()

  claim can_retrace(plan.rooms[count], plan.crew, plan.steps[..count])

  no_plan_shuts_the_way_back(plan, [], count)
}

// A job that can be retraced still can be after any steps that the rules allow.
pub proof fn no_plan_shuts_the_way_back(plan: Plan, done: [Step], count: Size) {
  require count <= plan.steps.size and can_retrace(plan.rooms[0], plan.crew, done)

  claim can_retrace(plan.rooms[count], plan.crew, done + plan.steps[..count])

  if count > 0 {
    no_plan_shuts_the_way_back(plan, done, count - 1)
    step = plan.steps[count - 1]
    so_far = done + plan.steps[..count - 1]
    a_step_can_be_retraced(plan.rooms[count - 1], plan.crew, so_far, step)
  }
}

pub proof fn a_step_can_be_retraced(room: Room, crew: Crew, done: [Step], step: Step) {
  require step.cabinet < room.cabinets.size and room.is_lawful(step, crew)
  require can_retrace(room, crew, done)

  claim can_retrace(room.after(step), crew, done + [step])

  prove backward(done + [step]) == [step.reversed()] + backward(done)

  next = room.after(step)
  if room.ends_outside(step) {
    leaving_only_makes_room(room, next, step.cabinet, crew, backward(done))
  } else {
    a_step_works_in_reverse(room, crew, step)
  }
}

proof fn a_step_works_in_reverse(room: Room, crew: Crew, step: Step) {
  require step.cabinet < room.cabinets.size and room.is_lawful(step, crew)
  require not room.ends_outside(step)

  spec next = room.after(step)
  claim next.is_lawful(step.reversed(), crew)
  claim not next.ends_outside(step.reversed())
  claim next.after(step.reversed()) == room

  // It passes over the same floor either way.
  prove step.reversed().sweep(next.cabinets[step.cabinet])
    == step.sweep(room.cabinets[step.cabinet])
}

// Whether the two rooms are the same, except that one cabinet is outside in the second.
spec fn has_left(room: Room, emptier: Room, gone: Size) -> Bool {
  emptier.floor == room.floor
    and emptier.person == room.person
    and emptier.cabinets.size == room.cabinets.size
    and every index, cabinet in emptier.cabinets {
      if index == gone { emptier.is_out(cabinet) } else { cabinet == room.cabinets[index] }
    }
}

proof fn leaving_only_makes_room(room: Room, emptier: Room, gone: Size, crew: Crew, steps: [Step]) {
  require has_left(room, emptier, gone) and leads_home(room, crew, steps)
  decreases steps.size

  claim leads_home(emptier, crew, steps)

  step = steps.first() else return
  if room.is_out(room.cabinets[step.cabinet]) {
    leaving_only_makes_room(room, emptier, gone, crew, steps[1..])
  } else if step.cabinet == gone {
    leaving_only_makes_room(room.after(step), emptier, gone, crew, steps[1..])
  } else {
    a_step_is_still_allowed(room, emptier, gone, crew, step)
    leaving_only_makes_room(room.after(step), emptier.after(step), gone, crew, steps[1..])
  }
}

proof fn a_step_is_still_allowed(room: Room, emptier: Room, gone: Size, crew: Crew, step: Step) {
  require has_left(room, emptier, gone) and step.cabinet != gone
  require step.cabinet < room.cabinets.size
    and room.is_lawful(step, crew)
    and not room.ends_outside(step)

  claim emptier.is_lawful(step, crew) and not emptier.ends_outside(step)

  walking.it_is_still_reached(room, emptier, room.cabinets[step.cabinet].footprint())
  walking.it_is_still_reached(
    room.after(step),
    emptier.after(step),
    room.cabinets[step.cabinet].footprint_at(step.to),
  )
  sweep = step.sweep(room.cabinets[step.cabinet])
  if gone < room.cabinets.size {
    inside_misses_outside(sweep, room.floor.area(), emptier.cabinets[gone].footprint())
  }
}

proof fn inside_misses_outside(sweep: Sweep, area: Rect, outside: Rect) {
  require sweep.is_inside(area) and not outside.overlaps(area)

  claim not sweep.overlaps(outside)
}

// The next two take one cabinet's run of steps off the front of those that lead home.
pub proof fn a_trip_is_skipped(room: Room, crew: Crew, index: Size, trip: [Step], rest: [Step]) {
  require index < room.cabinets.size and room.is_out(room.cabinets[index])
  require (every step in trip { step.cabinet == index }) and leads_home(room, crew, trip + rest)

  claim leads_home(room, crew, rest)

  if trip.size > 0 { a_trip_is_skipped(room, crew, index, trip[1..], rest) }
}

pub proof fn a_trip_is_made(room: Room, crew: Crew, index: Size, trip: [Step], rest: [Step]) {
  require index < room.cabinets.size and not room.is_out(room.cabinets[index])
  require (every step in trip { step.cabinet == index }) and leads_home(room, crew, trip + rest)
  decreases trip.size

  spec end = followed(room, trip)
  claim leads_home(end, crew, rest) and not end.is_out(end.cabinets[index])
  claim end.is_wanted_out() == room.is_wanted_out()
  claim every at, step in trip { followed(room, trip[..at]).is_lawful(step, crew) }

  if trip.last() is some(last) {
    so_far = trip[..trip.size - 1]
    a_trip_is_made(room, crew, index, so_far, [last] + rest)
    prove ([last] + rest)[1..] == rest
    prove followed(room, so_far).is_lawful(last, crew)
  }
}
