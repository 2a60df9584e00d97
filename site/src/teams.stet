// Which steps two teams can make at once. Each team goes at its own pace, so a step has to keep the
// rules wherever the other's cabinet has got to.
import ./cabinet { Crew }
import ./plan { Plan }
import ./room { Room, Step }

// Of two steps that are allowed one after the other, starting from this room.
fn can_pair(room: Room, crew: Crew, first: Step, second: Step) -> Bool {
  require first.cabinet < room.cabinets.size and second.cabinet < room.cabinets.size

  (one, other) = (room.cabinets[first.cabinet], room.cabinets[second.cabinet])
  first.cabinet != second.cabinet
    and crew.needed_for(one) + crew.needed_for(other) <= crew.helpers
    and not first.sweep(one).meets(second.sweep(other))
    and bears_both(room, first, second)
}

// A spot that only one of the two reaches bears just what it would if they took turns.
fn bears_both(room: Room, first: Step, second: Step) -> Bool {
  require first.cabinet < room.cabinets.size and second.cabinet < room.cabinets.size

  (one, other) = (room.cabinets[first.cabinet], room.cabinets[second.cabinet])
  room.floor.patches.all(patch => {
    spot = patch.rect
    not (first.sweep(one).overlaps(spot) and second.sweep(other).overlaps(spot))
      or not patch.stops(room.load_with(spot, one) - room.weight_on(spot, other) + other.weight)
  })
}

// For each of the plan's steps, the one that it's paired with.
pub fn partners(plan: Plan) -> List<Size?> {
  var found = List.filled<Size?>(plan.steps.size, none)
  for at in 1..plan.steps.size {
    if found[at - 1] is none
        and can_pair(plan.rooms[at - 1], plan.crew, plan.steps[at - 1], plan.steps[at]) {
      found[at - 1] = at
      found[at] = at - 1
    }
  }

  found
}
