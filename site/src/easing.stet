// The last touch to a plan. The search only knows whether a step is tight, so each that still is
// gets shifted sideways a centimetre at a time: clear of the margin, or else to the middle of its
// gap.
import ./cabinet { Crew, Pose }
import ./draft { Draft }
import ./margin
import ./people
import ./plan { Plan }
import ./ranking
import ./room { Room, Step }
import ./route { Meter }

// Moving one cabinet this far east or south, which may be negative, for as long as it keeps to the
// line that it's on.
data Shift { cabinet: Size, east: Int = 0, south: Int = 0 }

fn Shift.of(self, pose: Pose) -> Pose { Pose { ..pose, x: pose.x + @east, y: pose.y + @south } }

fn Shift.is_ended_by(self, step: Step) -> Bool {
  step.cabinet == @cabinet
    and if @east == 0 { step.from.y != step.to.y } else { step.from.x != step.to.x }
}

// Shifts the cabinet as it is at step `at`. The pushes onto that line and off it are made longer or
// shorter, and where there's none, one is added.
fn shifted(room: Room, steps: [Step], at: Size, shift: Shift) -> List<Step> {
  onto = steps[..at].find_last_where(it => shift.is_ended_by(it)) else -1
  off = at + (steps[at..].find_where(it => shift.is_ended_by(it)) else steps.size - at)
  var made = List<Step>(), pose = room.cabinets[shift.cabinet].pose
  last = steps.find_last_where(it => it.cabinet == shift.cabinet)
  for i, step in steps {
    if step.cabinet != shift.cabinet {
      made.push(step)
      continue
    }

    if onto < i < off {
      push_to(edit made, shift.cabinet, edit pose, shift.of(step.from))
    }

    push_to(
      edit made,
      shift.cabinet,
      edit pose,
      if onto <= i < off { shift.of(step.to) } else { step.to },
    )
    if i == last and not room.ends_outside(step) {
      push_to(edit made, shift.cabinet, edit pose, step.to)
    }
  }

  made
}

// Adds a step, unless it goes nowhere or only carries on from the last one.
fn push_to(edit steps: List<Step>, cabinet: Size, edit pose: Pose, to: Pose) {
  var step = Step { cabinet, from: pose, to }
  pose = to
  if steps.last() is some(last) and last.cabinet == cabinet and last.is_push() and step.is_push() {
    if (last.from.x == last.to.x) == (step.from.x == step.to.x) {
      step.from = last.from
      _ = steps.pop()
    }
  }

  if step.from != step.to { steps.push(step) }
}

// The shifts that might ease a step: of its own cabinet, or of the one that it's too near.
fn shifts_for(room: Room, step: Step) -> List<Shift> {
  squeeze = margin.squeeze(room, step) else return []
  var cabinets: List<Size> = [step.cabinet], found = List<Shift>()
  if squeeze.hazard is :cabinet(other) { cabinets.push(other) }
  for cabinet in cabinets {
    for cm in 1..=room.margin - squeeze.gap {
      for signed in [cm, -cm] {
        if step.from.x == step.to.x { found.push(Shift { cabinet, east: signed }) }
        if step.from.y == step.to.y { found.push(Shift { cabinet, south: signed }) }
      }
    }
  }

  found
}

// Makes shifts until none helps, or the meter passes `limit`.
pub fn eased(start: Room, take draft: Draft, crew: Crew, limit: Int) -> Draft {
  claim if (old draft).comes_from(start) { result.comes_from(start) }
  claim if (old draft).is_complete() { result.is_complete() }

  if start.margin == 0 { return draft }

  var meter = Meter {}, at = 0, tried = 0
  while tried < draft.steps.size and meter.work < limit {
    (at, tried) = ((at + 1) % draft.steps.size, tried + 1)
    var before = Draft { room: start }
    before.follow(draft.steps[..at])
    steps = copy draft.steps
    for shift in shifts_for(before.room, steps[at]) {
      var other = Draft { room: start }
      other.follow(shifted(start, steps, at, shift))
      meter.work += steps.size * (start.cabinets.size + 20)
      if not ranking.is_easier(other, draft) or other.is_finished() != draft.is_finished() {
        continue
      }

      meter.work += 2 * steps.size * people.work(start)
      if Plan.checked(start, crew, other.steps).steps == other.steps { (draft, tried) = (other, 0) }
    }
  }

  draft
}
