// Plans for the tests to share.
import random { Rng }
import ./cabinet { Crew, Pose }
import ./plan { Plan }
import ./room { Room, Step }

// The plan of just these steps, all of which the rules have to allow.
pub fn allowed(start: Room, crew: Crew, steps: [Step]) -> Plan {
  checked = Plan.checked(start, crew, steps)
  if checked.steps != steps { panic("a step is refused") }
  checked
}

// Tries steps at random, and makes those that the rules allow. No push is longer than `farthest`,
// and most are much shorter. Any cabinet may move, unless `only` lists those that may.
pub fn wandering(
  start: Room,
  crew: Crew,
  edit rng: Rng,
  tries: Int = 60,
  farthest: Int = 300,
  only: List<Size>? = none,
) -> Plan {
  movers: List<Size> = only else List.filled_by(start.cabinets.size, index => index)
  var steps = List<Step>(), now = start
  for _ in 0..tries {
    index = rng.choice(movers) else break
    from = now.cabinets[index].pose
    cm = rng.between(-farthest, farthest) / (1 + rng.below(6))
    to = match rng.below(5) {
      0 => Pose { ..from, is_turned: not from.is_turned }
      1 | 2 => Pose { ..from, x: from.x + cm }
      else => Pose { ..from, y: from.y + cm }
    }

    made = Step { cabinet: index, from, to }
    if now.allows(made, crew) {
      steps.push(made)
      now = now.after(made)
    }
  }

  allowed(start, crew, steps)
}
