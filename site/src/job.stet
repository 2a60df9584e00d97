// Everything that's saved: the drawing, the helpers, the steps that are done and those still to do.
// This file has the ticks and the search's answers, and job_edits.stet has the edits.
import json { Json }
import ./cabinet { Crew, Pose }
import ./moves { Move, steps_in }
import ./plan { Plan }
import ./room { Room, Step }

part job_edits, job_proofs, parking

pub type Outlook = unsearched | planned | stuck
pub Outlook is Json

// `room` is how things stand now, after the `earlier` moves and then the `done` steps. `ahead` is
// only what the search last proposed, so the page gets its steps from `plan`, which checks them.
pub type Job {
  pub readonly room: Room,
  pub readonly crew: Crew = Crew {},
  pub readonly earlier: List<Move> = [],
  pub readonly done: List<Step> = [],
  // See parking.stet.
  pub readonly parked_at_home: List<Size> = [],
  pub ahead: List<Step> = [],
  pub outlook: Outlook = :unsearched,
}
  where done.all(step => step.cabinet < room.cabinets.size)
    and earlier.all(move => move.step.cabinet < room.cabinets.size)
  // Each ticked step ends where its cabinet's next one starts, or else where that cabinet is now.
  // allow(slow-guard): each look stops at that cabinet's next step, so it's one pass per cabinet.
  claim every index, step in @done {
    step.to == pose_before(@done[index + 1..], @room, step.cabinet)
  }

pub Job is Json { is_saved = true }

// Where a cabinet stood before these steps, which led to this room.
fn pose_before(steps: [Step], room: Room, cabinet: Size) -> Pose {
  steps.first_where(step => step.cabinet == cabinet)?.from else room.cabinets[cabinet].pose
}

pub fn Job.new(room: Room) -> Job { Job { room } }

// Every move that's remembered, whether it was ticked or drawn.
pub fn Job.history(self) -> List<Step> { steps_in(@earlier) + @done }

pub fn Job.plan(self) -> Plan {
  claim result.rooms[0] == @room and result.crew == @crew
  claim if @outlook != :planned { result.steps.is_empty() }

  Plan.checked(@room, @crew, if @outlook == :planned { @ahead[..] } else { @ahead[..0] })
}

// Whether the rules allow all of these steps, and they get the wanted cabinet out.
fn Job.is_sound(self, steps: [Step]) -> Bool {
  checked = Plan.checked(@room, @crew, steps)
  checked.steps == steps and (@room.wanted is none or checked.end().is_wanted_out())
}

pub fn Job.needs_search(self) -> Bool {
  // When the page says that there's a way out, the steps that it lists do end outside.
  claim result or @outlook == :stuck or @room.wanted is none or @plan().end().is_wanted_out()

  @outlook == :unsearched or (@outlook == :planned and not @is_sound(@ahead))
}

pub fn Job.settle(edit self, found: List<Step>?) {
  // A search's answer never moves a cabinet, changes a tick or leaves the page searching.
  claim @room == old @room and @crew == old @crew and @done == old @done
  claim not @needs_search()

  // It's shown whole if it's sound, and otherwise not at all.
  claim if found is some(steps) and @is_sound(steps) {
    @outlook == :planned and @plan().steps == steps
  } else {
    @outlook == :stuck and @plan().steps.is_empty()
  }

  @outlook = if found is some(steps) and @is_sound(steps) { :planned } else { :stuck }
  if found is some(steps) { @ahead = steps }
}

// Ticks off the next step, if there is one.
pub fn Job.tick(edit self) {
  spec before = old self
  spec steps = before.plan().steps
  claim if steps.is_empty() { self == before }
  claim if not steps.is_empty() {
    before.room.allows(steps[0], @crew)
      and @room == before.room.after(steps[0])
      and @done == before.done + [steps[0]]
      and before.ahead == [steps[0]] + @ahead
  }

  claim @crew == before.crew and @outlook == before.outlook

  // The step's cabinet is then parked, unless the step has put it back.
  claim if steps.first() is some(made) {
    @is_parked(made.cabinet) == (made.to != before.room.cabinets[made.cabinet].home)
  }

  // Only that step is checked, since ticking a whole plan would check the rest again for each.
  if @outlook != :planned { return }
  step = @ahead.first() else return
  if not @room.allows(step, @crew) { return }
  @room.cabinets[step.cabinet].pose = step.to
  @done.push(step)
  @ahead.remove(0)
}

// Takes back the last tick, as when a step was ticked that hadn't been made.
pub fn Job.untick(edit self) {
  spec before = old self
  claim if before.done.is_empty() { self == before }

  // Just that step's cabinet goes back, from where the step left it to where it began.
  claim if before.done.last() is some(last) {
    before.room.cabinets[last.cabinet].pose == last.to
      and @room.cabinets[last.cabinet].pose == last.from
      and before.room == @room.after(last)
      and before.done == @done + [last]
      and @ahead == [last] + before.ahead
      and @crew == before.crew
  }

  // There may be a way out from there, even if there was none from here.
  claim before.done.is_empty() or @outlook != :stuck
  claim (@outlook == :planned) == (before.outlook == :planned)

  step = @done.pop() else return
  @room.cabinets[step.cabinet].pose = step.from
  @ahead.insert(0, step)
  if @outlook == :stuck { @outlook = :unsearched }
}

pub fn Job.set_crew(edit self, crew: Crew) {
  claim @crew == crew and @room == old @room and @done == old @done and @ahead == old @ahead

  // Neither a plan nor a "no way" is carried over to other helpers without a new search.
  claim if crew == old @crew {
    self == old self
  } else {
    @needs_search() and @plan().steps.is_empty()
  }

  if crew != @crew { self = Job { ..self, crew, outlook: :unsearched } }
}
