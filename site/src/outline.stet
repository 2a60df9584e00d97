// The job as the page lists it: the steps that are done and those still to do, in their phases.
import ./draft { others_moved }
import ./job { Job }
import ./margin { Squeeze }
import ./plan { Plan }
import ./room { Room, Step }
import ./safety
import ./teams

pub table Phase | title: Str {
  so_far        | "Done so far"
  clearing      | "Clear the way"
  leaving       | "Take it out"
  back          | "Put things back"
}

// `number` counts from 1 over the whole job, so a step keeps its number once it's ticked. Only a
// tight step that's still to do has a `squeeze`. `partner` is the number of the step that a second
// team can make at the same time.
pub data Line {
  key number: Int,
  step: Step,
  phase: Phase,
  is_done: Bool,
  helpers: Int,
  squeeze: Squeeze?,
  partner: Int?,
}

pub data Outline {
  lines: List<Line>,
  // The cabinets, other than the wanted one, that move at any point in the job.
  shifted: List<Size>,
  // The most people that any step still to do needs.
  most_helpers: Int,
  // The cabinets that the plan can't put back.
  left_out: List<Size>,
}

spec fn is_line_of(job: Job, plan: Plan, index: Size, line: Line) -> Bool {
  (job.done + plan.steps).get(index) == line.step
    and line.number == index + 1
    and line.is_done == (index < job.done.size)
    and job.room.cabinets.get(line.step.cabinet) is some(mover)
    and line.helpers == job.crew.needed_for(mover)
    and line.squeeze
      == if line.is_done {
        none
      } else {
        margin.squeeze(plan.rooms[index - job.done.size], line.step)
      }
    and line.partner
      == if teams.starts_pair(plan, index - job.done.size) {
        some(line.number + 1)
      } else if teams.starts_pair(plan, index - job.done.size - 1) {
        some(line.number - 1)
      } else {
        none
      }
}

// Two marked steps are next to each other, still to do, and name each other. They move different
// cabinets, and there are helpers for both.
pub proof fn no_pair_is_short_of_helpers(job: Job, index: Size, partner: Int) {
  spec lines = of(job, job.plan()).lines

  require index < lines.size and lines[index].partner == partner

  spec line = lines[index]
  claim (partner - line.number).abs() == 1
    and lines.get(partner - 1) is some(other)
    and other.partner == line.number
    and not line.is_done
    and not other.is_done
    and line.step.cabinet != other.step.cabinet
    and line.helpers + other.helpers <= job.crew.helpers

  safety.pinned_machines_never_move(job.plan(), min(index, partner - 1) - job.done.size)
}

pub fn of(job: Job, plan: Plan) -> Outline {
  // The list is the ticked steps and then the checked ones, in order, with none added or left out.
  claim result.lines.size == job.done.size + plan.steps.size
  claim every index, line in result.lines { is_line_of(job, plan, index, line) }

  // Each cabinet ends up at home or outside, or else it's named, and no other is.
  claim if job.outlook == :planned {
    every index, cabinet in plan.rooms[plan.steps.size].cabinets {
      result.left_out.has(index)
        == (cabinet.pose != cabinet.home and not plan.end().is_out(cabinet))
    }
  }

  steps = job.done + plan.steps
  exit = exit_run(job.room, steps)
  partners = teams.partners(plan)
  var lines = List<Line>()
  for index, step in steps {
    is_done = index < job.done.size
    phase: Phase = match exit {
      some((first, _)) if index < first => :clearing
      some((_, last)) if index <= last => :leaving
      none if is_done => :so_far
      else => :back
    }

    helpers = job.crew.needed_for(job.room.cabinets[step.cabinet])
    squeeze = if is_done { none } else { margin.squeeze(plan.rooms[index - job.done.size], step) }
    paired = if is_done { none } else { partners[index - job.done.size] }
    partner = paired.map(at => job.done.size + at + 1)
    lines.push(Line { number: index + 1, step, phase, is_done, helpers, squeeze, partner })
  }

  Outline {
    shifted: others_moved(job.room, steps),
    most_helpers: lines.filter(line => not line.is_done).map(line => line.helpers).max() else 0,
    left_out: if job.outlook == :planned { plan.end().strays() } else { [] },
    lines,
  }
}

// The first and last of the wanted cabinet's unbroken run of steps to the door.
fn exit_run(room: Room, steps: [Step]) -> (Size, Size)? {
  last = try steps.find_last_where(step => room.ends_outside(step))
  before = steps[..last].find_last_where(step => step.cabinet != steps[last].cabinet)
  ((before else -1) + 1, last)
}
