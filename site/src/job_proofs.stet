// What's proved of a job across several calls, and the lemmas that job_edits.stet needs. Nothing
// here is built into the page.
part of job

import ./floor { DoorWidth, Patch, Side }
import ./removal { lacks }
import ./retracing { can_retrace }
import ./room { Margin, Person }

// Whether undoing the ticked steps would put everything back. If so, every plan does.
spec fn Job.has_way_back(self) -> Bool { can_retrace(@room, @crew, @done) }

// The same, for undoing the corrections and the ticks that they cleared too.
spec fn Job.has_long_way_back(self) -> Bool { can_retrace(@room, @crew, @history()) }

pub proof fn unticking_undoes_a_tick(job: Job) {
  claim if not job.plan().steps.is_empty() { after_tick_and_untick(job) == job }
}

// No ticks are lost by drawing, changing or removing a wall or a weak spot, by moving the door, by
// adding a cabinet, or by changing the room for a person or the margin.
pub proof fn drawing_keeps_the_ticks(
  job: Job,
  patch: Patch,
  index: Size,
  side: Side,
  start: i32,
  width: DoorWidth,
  person: Person,
  margin: Margin,
) {
  claim keeps_ticks(job, Room { ..job.room, person, margin })
  claim keeps_ticks(job, sketch.with_new_patch(job.room, patch.rect, patch.ground).0)
  claim if index < job.room.floor.patches.size {
    keeps_ticks(job, sketch.with_patch(job.room, index, patch))
      and keeps_ticks(job, sketch.without(job.room, :patch(index)))
  }

  claim keeps_ticks(job, sketch.with_door(job.room, side, start, width))
  claim if sketch.with_new_cabinet(job.room, patch.rect) is some((fuller, _)) {
    keeps_ticks(job, fuller)
  }
}

spec fn keeps_ticks(job: Job, drawing: Room) -> Bool { after_redraw(job, drawing).done == job.done }

// Drawing a parked cabinet one push or one turn from where it was never loses the way back, even if
// the drawing takes its home along.
pub proof fn a_correction_keeps_the_way_back(job: Job, step: Step, home: Pose) {
  require job.has_long_way_back() and job.is_parked(step.cabinet)
  require job.room.allows(step, job.crew)

  spec moved = Cabinet { ..job.room.cabinets[step.cabinet], pose: step.to, home }
  spec drawing = Room { ..job.room, cabinets: job.room.cabinets.with_item_at(step.cabinet, moved) }
  claim after_redraw(job, drawing).has_long_way_back()

  prove after_redraw(job, drawing).room == job.room.after(step)
  retracing.a_step_can_be_retraced(job.room, job.crew, job.history(), step)
}

// The next job is just the same whether or not the cabinet that has left is removed first.
pub proof fn the_next_job_starts_alike(job: Job, left: Size, next: Size) {
  require job.room.wanted == left and job.room.is_wanted_out()
  require next != left and next < job.room.cabinets.size

  claim after_want(after_removal(job, left), renumbered(next, left)) == after_want(job, next)
}

// A claim can't call a method that edits, so these return the edited job.
fn after_tick_and_untick(take job: Job) -> Job {
  job.tick()
  job.untick()
  job
}

fn after_redraw(take job: Job, drawing: Room) -> Job {
  job.redraw(drawing)
  job
}

fn after_want(take job: Job, index: Size) -> Job {
  require index < job.room.cabinets.size

  job.want(index)
  job
}

fn after_removal(take job: Job, index: Size) -> Job {
  require index < job.room.cabinets.size

  job.remove_cabinet(index)
  job
}

// With one cabinet fewer, each step of either way back is still allowed.
proof fn both_ways_back_stay_open(job: Job, emptier: Room, gone: Size) {
  require lacks(job.room, emptier, gone)

  claim if job.has_way_back() {
    can_retrace(emptier, job.crew, steps_without(job.done, gone))
  }

  claim if job.has_long_way_back() {
    can_retrace(emptier, job.crew, steps_without(job.history(), gone))
  }

  if job.has_way_back() {
    removal.the_way_back_stays_open(job.room, emptier, gone, job.crew, job.done)
  }

  // The same goes for the longer way.
  if job.has_long_way_back() {
    removal.the_way_back_stays_open(job.room, emptier, gone, job.crew, job.history())
  }
}

// It's like removing a cabinet that's past the end of the list.
proof fn choosing_shuts_no_way_back(job: Job, chosen: Room) {
  require lacks(job.room, chosen, job.room.cabinets.size)

  claim if job.has_way_back() { can_retrace(chosen, job.crew, job.done) }
  claim if job.has_long_way_back() { can_retrace(chosen, job.crew, job.history()) }

  both_ways_back_stay_open(job, chosen, job.room.cabinets.size)
  prove steps_without(job.done, job.room.cabinets.size) == job.done
  prove steps_without(job.history(), job.room.cabinets.size) == job.history()
}

spec fn joins_up(steps: [Step], room: Room) -> Bool {
  every index, step in steps {
    step.cabinet < room.cabinets.size
      and step.to == pose_before(steps[index + 1..], room, step.cabinet)
  }
}

// The ticks that a removal leaves still join up.
proof fn the_rest_join_up(steps: [Step], room: Room, emptier: Room, gone: Size) {
  require lacks(room, emptier, gone) and joins_up(steps, room)
  decreases steps.size

  claim joins_up(steps_without(steps, gone), emptier)

  first = steps.first() else return
  the_rest_join_up(steps[1..], room, emptier, gone)
  if first.cabinet != gone {
    it_stood_where_it_did(steps[1..], room, emptier, gone, first.cabinet)
    same = Step { ..first, cabinet: renumbered(first.cabinet, gone) }
    rest = steps_without(steps[1..], gone)
    prove steps_without(steps, gone) == [same] + rest
  }
}

proof fn it_stood_where_it_did(steps: [Step], room: Room, emptier: Room, gone: Size, index: Size) {
  require lacks(room, emptier, gone) and index != gone and index < room.cabinets.size
  decreases steps.size

  claim pose_before(steps_without(steps, gone), emptier, renumbered(index, gone))
    == pose_before(steps, room, index)

  if steps.size > 0 {
    it_stood_where_it_did(steps[1..], room, emptier, gone, index)
  }
}
