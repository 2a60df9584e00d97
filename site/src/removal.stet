// What becomes of the ticked steps when a cabinet is taken off the drawing, and the proof that the
// others can still be put back by undoing theirs.
import ./cabinet { Crew }
import ./geometry { Rect }
import ./retracing { backward, can_retrace, leads_home }
import ./room { Room, Step }
import ./walking

// Each cabinet after the one that has gone moves up the list.
pub fn renumbered(index: Size, gone: Size) -> Size {
  if index > gone { index - 1 } else { index }
}

pub fn steps_without(steps: [Step], gone: Size) -> List<Step> {
  steps
    .filter(step => step.cabinet != gone)
    .map(step => Step { ..step, cabinet: renumbered(step.cabinet, gone) })
}

// Whether the two rooms are the same, except that the second lacks one cabinet and may want any. If
// `gone` is past the end of the list, it lacks none.
pub spec fn lacks(room: Room, emptier: Room, gone: Size) -> Bool {
  emptier.floor == room.floor
    and emptier.person == room.person
    and emptier.cabinets.size == renumbered(room.cabinets.size, gone)
    and every index, cabinet in emptier.cabinets {
      cabinet == room.cabinets[if index < gone { index } else { index + 1 }]
    }
}

pub proof fn the_way_back_stays_open(
  room: Room,
  emptier: Room,
  gone: Size,
  crew: Crew,
  done: [Step],
) {
  require lacks(room, emptier, gone) and can_retrace(room, crew, done)

  claim can_retrace(emptier, crew, steps_without(done, gone))

  either_order(done, gone)
  still_leads_home(room, emptier, gone, crew, backward(done))
}

proof fn either_order(steps: [Step], gone: Size) {
  decreases steps.size

  claim backward(steps_without(steps, gone)) == steps_without(backward(steps), gone)

  if steps.size > 0 {
    either_order(steps[1..], gone)
    (first, rest) = (steps[..1], steps[1..])
    prove backward(steps) == backward(rest) + backward(first)
    prove steps_without(steps, gone) == steps_without(first, gone) + steps_without(rest, gone)
    prove backward(steps_without(first, gone)) == steps_without(backward(first), gone)
    prove backward(steps_without(steps, gone))
      == backward(steps_without(rest, gone)) + backward(steps_without(first, gone))
    prove steps_without(backward(steps), gone)
      == steps_without(backward(rest), gone) + steps_without(backward(first), gone)
  }
}

proof fn still_leads_home(room: Room, emptier: Room, gone: Size, crew: Crew, steps: [Step]) {
  require lacks(room, emptier, gone) and leads_home(room, crew, steps)
  decreases steps.size

  claim leads_home(emptier, crew, steps_without(steps, gone))

  step = steps.first() else return
  if room.is_out(room.cabinets[step.cabinet]) {
    still_leads_home(room, emptier, gone, crew, steps[1..])
  } else if step.cabinet == gone {
    still_leads_home(room.after(step), emptier, gone, crew, steps[1..])
  } else {
    same = Step { ..step, cabinet: renumbered(step.cabinet, gone) }
    a_step_is_still_allowed(room, emptier, gone, crew, step)
    still_leads_home(room.after(step), emptier.after(same), gone, crew, steps[1..])
  }
}

proof fn a_step_is_still_allowed(room: Room, emptier: Room, gone: Size, crew: Crew, step: Step) {
  require lacks(room, emptier, gone) and step.cabinet != gone and step.cabinet < room.cabinets.size
  require room.is_lawful(step, crew) and not room.ends_outside(step)

  spec same = Step { ..step, cabinet: renumbered(step.cabinet, gone) }
  claim emptier.is_lawful(same, crew) and not emptier.ends_outside(same)

  walking.it_is_still_reached(room, emptier, room.cabinets[step.cabinet].footprint())
  walking.it_is_still_reached(
    room.after(step),
    emptier.after(same),
    room.cabinets[step.cabinet].footprint_at(step.to),
  )
  prove every patch in room.floor.patches {
    emptier.load_on(patch.rect) <= room.load_on(patch.rect)
  } by {
    no_spot_bears_more(room, emptier, gone, patch.rect)
  }
}

proof fn no_spot_bears_more(room: Room, emptier: Room, gone: Size, spot: Rect) {
  require lacks(room, emptier, gone)

  claim emptier.load_on(spot) <= room.load_on(spot)

  if gone < room.cabinets.size { prove emptier.cabinets == room.cabinets.without(gone) }
}
