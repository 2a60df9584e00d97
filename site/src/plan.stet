// A list of steps that's known to keep the rules. The search may propose anything, but the page
// shows only what gets into a Plan.
import ./cabinet { Crew }
import ./room { Room, Step }

// `rooms[i]` is how things stand before `steps[i]`, and the last is how they end up.
pub type Plan {
  pub readonly crew: Crew,
  pub readonly steps: List<Step>,
  pub readonly rooms: List<Room>,
}
  claim @rooms.size == @steps.size + 1
  // Each step is allowed in the room that the steps before it have left.
  claim every i, step in @steps {
    step.cabinet < @rooms[i].cabinets.size
      and @rooms[i].allows(step, @crew)
      and @rooms[i + 1] == @rooms[i].after(step)
  }

pub fn Plan.empty(room: Room, crew: Crew) -> Plan {
  claim result.rooms == [room] and result.crew == crew

  Plan { crew, steps: [], rooms: [room] }
}

pub fn Plan.end(self) -> read Room { @rooms[@steps.size] }

// Adds the step if the rules allow it.
fn Plan.add(edit self, step: Step) -> Bool {
  claim result == (old self).end().allows(step, old @crew)
  claim @steps == if result { old @steps + [step] } else { old @steps }
  claim @rooms[0] == (old @rooms)[0] and @crew == old @crew

  if not @end().allows(step, @crew) { return false }
  next = @end().after(step)
  @rooms.push(next)
  @steps.push(step)
  true
}

// How these steps would leave the room, whether or not they're allowed.
pub spec fn followed(room: Room, steps: [Step]) -> Room {
  claim result.cabinets.size == room.cabinets.size and result.wanted == room.wanted

  last = steps.last() else return room
  before = followed(room, steps[..steps.size - 1])
  if last.cabinet < before.cabinets.size { before.after(last) } else { before }
}

// Keeps the steps up to the first that breaks a rule.
pub fn Plan.checked(room: Room, crew: Crew, steps: [Step]) -> Plan {
  claim result.rooms[0] == room and result.crew == crew
  claim result.steps.size <= steps.size and result.steps == steps[..result.steps.size]
  claim result.steps.size == steps.size or not result.end().allows(steps[result.steps.size], crew)
  claim result.steps.size == steps.size
    or not result.end().is_lawful(steps[result.steps.size], crew)
  claim result.end() == followed(room, result.steps)

  var plan = Plan.empty(room, crew)
  for done, step in steps {
    invariant plan.steps == steps[..done] and plan.rooms[0] == room and plan.crew == crew
    invariant plan.end() == followed(room, plan.steps)

    if not plan.add(step) { return plan }
  }

  plan
}
