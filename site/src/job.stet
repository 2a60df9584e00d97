// Everything that's saved: the drawing, the helpers, the steps that are done and those still to do.
import json { Json }
import ./cabinet { Cabinet, Crew, Pose }
import ./floor { DoorWidth, Patch, Side, Span }
import ./moves { Move, as_moves, moves_without, steps_in }
import ./plan { Plan }
import ./removal { lacks, renumbered, steps_without }
import ./retracing { can_retrace }
import ./room { Margin, Person, Room, Step }
import ./sketch

pub type Outlook = unsearched | planned | stuck
pub Outlook is Json

// `room` is how things stand now, after the `earlier` moves and then the `done` steps. `ahead` is
// only what the search last proposed, so the page gets its steps from `plan`, which checks them.
pub type Job {
  pub readonly room: Room,
  pub readonly crew: Crew = Crew {},
  pub readonly earlier: List<Move> = [],
  pub readonly done: List<Step> = [],
  // The parked cabinets that corrections had left on their homes, when the ticks were last cleared.
  pub readonly parked_at_home: List<Size> = [],
  pub ahead: List<Step> = [],
  pub outlook: Outlook = :unsearched,
}
  where done.all(step => step.cabinet < room.cabinets.size)
    and earlier.all(move => move.step.cabinet < room.cabinets.size)
  // Each ticked step ends where its cabinet's next one starts, or else where that cabinet is now.
  // allow(slow-guard): each look stops at that cabinet's next step, so it's one pass per cabinet.
  claim every index, step in @done {
    step.to == pose_before(@done[index + 1..], @room, step.cabinet)
  }

pub Job is Json { is_saved = true }

// Where a cabinet stood before these steps, which led to this room.
fn pose_before(steps: [Step], room: Room, cabinet: Size) -> Pose {
  steps.first_where(step => step.cabinet == cabinet)?.from else room.cabinets[cabinet].pose
}

pub fn Job.new(room: Room) -> Job { Job { room } }

// Every move that's remembered, whether it was ticked or drawn.
pub fn Job.history(self) -> List<Step> { steps_in(@earlier) + @done }

// Whether a cabinet is still to keep its home wherever it's drawn. Only a tick puts one back, so a
// correction that lands on the home doesn't.
fn Job.is_parked(self, index: Size) -> Bool {
  cabinet = @room.cabinets.get(index) else return false
  cabinet.pose != cabinet.home
    or (@parked_at_home.has(index) and not @done.any(step => step.cabinet == index))
}

pub fn Job.plan(self) -> Plan {
  claim result.rooms[0] == @room and result.crew == @crew
  claim if @outlook != :planned { result.steps.is_empty() }

  Plan.checked(@room, @crew, if @outlook == :planned { @ahead[..] } else { @ahead[..0] })
}

// Whether the rules allow all of these steps, and they get the wanted cabinet out.
fn Job.is_sound(self, steps: [Step]) -> Bool {
  checked = Plan.checked(@room, @crew, steps)
  checked.steps == steps and (@room.wanted is none or checked.end().is_wanted_out())
}

pub fn Job.needs_search(self) -> Bool {
  // When the page says that there's a way out, the steps that it lists do end outside.
  claim result or @outlook == :stuck or @room.wanted is none or @plan().end().is_wanted_out()

  @outlook == :unsearched or (@outlook == :planned and not @is_sound(@ahead))
}

pub fn Job.settle(edit self, found: List<Step>?) {
  // A search's answer never moves a cabinet, changes a tick or leaves the page searching.
  claim @room == old @room and @crew == old @crew and @done == old @done
  claim not @needs_search()

  // It's shown whole if it's sound, and otherwise not at all.
  claim if found is some(steps) and @is_sound(steps) {
    @outlook == :planned and @plan().steps == steps
  } else {
    @outlook == :stuck and @plan().steps.is_empty()
  }

  @outlook = if found is some(steps) and @is_sound(steps) { :planned } else { :stuck }
  if found is some(steps) { @ahead = steps }
}

// Ticks off the next step, if there is one.
pub fn Job.tick(edit self) {
  spec before = old self
  spec steps = before.plan().steps
  claim if steps.is_empty() { self == before }
  claim if not steps.is_empty() {
    before.room.allows(steps[0], @crew)
      and @room == before.room.after(steps[0])
      and @done == before.done + [steps[0]]
      and before.ahead == [steps[0]] + @ahead
  }

  claim @crew == before.crew and @outlook == before.outlook

  // The step's cabinet is then parked, unless the step has put it back.
  claim if steps.first() is some(made) {
    @is_parked(made.cabinet) == (made.to != before.room.cabinets[made.cabinet].home)
  }

  // Only that step is checked, since ticking a whole plan would check the rest again for each.
  if @outlook != :planned { return }
  step = @ahead.first() else return
  if not @room.allows(step, @crew) { return }
  @room.cabinets[step.cabinet].pose = step.to
  @done.push(step)
  @ahead.remove(0)
}

// Takes back the last tick, as when a step was ticked that hadn't been made.
pub fn Job.untick(edit self) {
  spec before = old self
  claim if before.done.is_empty() { self == before }

  // Just that step's cabinet goes back, from where the step left it to where it began.
  claim if before.done.last() is some(last) {
    before.room.cabinets[last.cabinet].pose == last.to
      and @room.cabinets[last.cabinet].pose == last.from
      and before.room == @room.after(last)
      and before.done == @done + [last]
      and @ahead == [last] + before.ahead
      and @crew == before.crew
  }

  // There may be a way out from there, even if there was none from here.
  claim before.done.is_empty() or @outlook != :stuck
  claim (@outlook == :planned) == (before.outlook == :planned)

  step = @done.pop() else return
  @room.cabinets[step.cabinet].pose = step.from
  @ahead.insert(0, step)
  if @outlook == :stuck { @outlook = :unsearched }
}

fn ticked_and_unticked(take job: Job) -> Job {
  job.tick()
  job.untick()
  job
}

pub proof fn unticking_undoes_a_tick(job: Job) {
  claim if not job.plan().steps.is_empty() { ticked_and_unticked(job) == job }
}

pub fn Job.set_crew(edit self, crew: Crew) {
  claim @crew == crew and @room == old @room and @done == old @done and @ahead == old @ahead

  // Neither a plan nor a "no way" is carried over to other helpers without a new search.
  claim if crew == old @crew {
    self == old self
  } else {
    @needs_search() and @plan().steps.is_empty()
  }

  if crew != @crew { self = Job { ..self, crew, outlook: :unsearched } }
}

// The ticks are kept unless the room is resized or a cabinet is moved. Then they no longer lead to
// what's drawn, and are cleared, though they're remembered for the way back.
pub fn Job.redraw(edit self, drawing: Room) {
  spec before = old self
  spec is_unmoved = every index, cabinet in before.room.cabinets {
    index < drawing.cabinets.size and drawing.cabinets[index].pose == cabinet.pose
  }

  claim if is_unmoved and drawing.floor.area() == before.room.floor.area() {
    @done == before.done and @earlier == before.earlier
  } else {
    @done.is_empty()
  }

  // No move is forgotten while a cabinet is out of its place, or parked on it.
  spec has_all = drawing.cabinets.size >= before.room.cabinets.size
  claim if has_all and not (@room.is_tidy() and @parked_at_home.is_empty()) {
    @history() == before.history() + moves.corrections(before.room, @room, before.history())
  }

  // A parked cabinet keeps its home, and is still parked, unless it's kept where it stands.
  claim every index, was in before.room.cabinets {
    if has_all
        and before.is_parked(index)
        and (drawing.cabinets[index].pose != was.pose or drawing.cabinets[index].home == was.home) {
      @room.cabinets[index].home == was.home and @is_parked(index)
    }
  }

  // All else is just as it's drawn.
  claim @room == Room { ..drawing, cabinets: @room.cabinets }
  claim @room.cabinets.size == drawing.cabinets.size
  claim every index, drawn in drawing.cabinets {
    @room.cabinets[index] == Cabinet {
      ..drawn,
      home: if before.is_parked(index) { @room.cabinets[index].home } else { drawn.home },
    }
  }

  claim if is_unmoved { @room == drawing }
  claim @crew == before.crew and @ahead == before.ahead
  claim if drawing == before.room {
    self == before
  } else {
    @needs_search() and @plan().steps.is_empty()
  }

  if drawing == @room { return }

  room = @with_homes_kept(drawing)
  if is_still_in_place(@room, room) {
    parked_at_home =
      @parked_at_home.filter(it => room.cabinets.get(it)?.home == @room.cabinets.get(it)?.home)
    self = Job { ..self, room, parked_at_home, outlook: :unsearched }
  } else {
    (earlier, parked_at_home) = (@moves_to(room), @parked_at_home_in(room))
    self = Job { ..self, room, earlier, done: [], parked_at_home, outlook: :unsearched }
  }
}

// A drawing takes along the home of any cabinet that's moved from it, but only the job knows which
// of those are parked.
fn Job.with_homes_kept(self, drawing: Room) -> Room {
  if drawing.cabinets.size < @room.cabinets.size { return drawing }

  cabinets = List.filled_by(drawing.cabinets.size, index => {
    drawn = drawing.cabinets[index]
    if @is_parked(index) and drawn.pose != @room.cabinets[index].pose {
      Cabinet { ..drawn, home: @room.cabinets[index].home }
    } else {
      drawn
    }
  })

  Room { ..drawing, cabinets }
}

fn Job.parked_at_home_in(self, room: Room) -> List<Size> {
  var found = List<Size>()
  if room.cabinets.size < @room.cabinets.size { return found }
  for index, was in @room.cabinets {
    if @is_parked(index) and room.cabinets[index].pose == was.home { found.push(index) }
  }

  found
}

// There's nothing to remember once none is parked, and no telling which cabinet is which in a
// drawing that has lost some.
fn Job.moves_to(self, room: Room) -> List<Move> {
  if room.cabinets.size < @room.cabinets.size { return [] }
  if room.strays().is_empty() and @parked_at_home_in(room).is_empty() { return [] }
  corrections = moves.corrections(@room, room, @history())
  @earlier + as_moves(@done) + as_moves(corrections, is_correction: true)
}

pub fn Job.resize(edit self, width: Span, depth: Span) {
  drawing = sketch.resized(@room, width, depth)

  // The room may have grown over the cabinet that has left.
  if drawing.cabinets.size < @room.cabinets.size and @room.wanted is some(left) {
    @remove_cabinet(left)
  }

  @redraw(drawing)
}

// Replaces a cabinet with an edited one.
pub fn Job.change_cabinet(edit self, index: Size, cabinet: Cabinet) {
  require index < @room.cabinets.size

  // Changing its name, weight, wheels, pin or home keeps the ticks, and moves nothing. So does a
  // new size, if that's inside the outer walls.
  spec before = old @room
  spec was = before.cabinets[index]
  spec fits = (cabinet.width == was.width and cabinet.depth == was.depth)
    or before.floor.area().holds(cabinet.footprint())
  claim if cabinet.pose == was.pose and fits {
    @done == old @done and @room.cabinets == before.cabinets.with_item_at(index, cabinet)
  }

  claim @room.floor == before.floor and @room.wanted == before.wanted

  @redraw(sketch.with_cabinet(@room, index, cabinet))
}

// Whether undoing the ticked steps would put everything back. If so, every plan does.
spec fn Job.has_way_back(self) -> Bool { can_retrace(@room, @crew, @done) }

// The same, for undoing the corrections and the ticks that they cleared too.
spec fn Job.has_long_way_back(self) -> Bool { can_retrace(@room, @crew, @history()) }

fn redrawn(take job: Job, drawing: Room) -> Job {
  job.redraw(drawing)
  job
}

// Drawing a parked cabinet one push or one turn from where it was never loses the way back, even if
// the drawing takes its home along.
pub proof fn a_correction_keeps_the_way_back(job: Job, step: Step, home: Pose) {
  require job.has_long_way_back() and job.is_parked(step.cabinet)
  require job.room.allows(step, job.crew)

  spec moved = Cabinet { ..job.room.cabinets[step.cabinet], pose: step.to, home }
  spec drawing = Room { ..job.room, cabinets: job.room.cabinets.with_item_at(step.cabinet, moved) }
  claim redrawn(job, drawing).has_long_way_back()

  prove redrawn(job, drawing).room == job.room.after(step)
  retracing.a_step_can_be_retraced(job.room, job.crew, job.history(), step)
}

// The other cabinets keep their ticks, since those may be the only record of how to put them back.
// They keep their steps in the last plan too, which the next search has to better.
pub fn Job.remove_cabinet(edit self, index: Size) {
  require index < @room.cabinets.size

  claim @room == sketch.without(old @room, :cabinet(index)) and @crew == old @crew
  claim @done == steps_without(old @done, index) and @ahead == steps_without(old @ahead, index)
  claim @outlook
    == if (old @room).wanted == index and (old @room).is_wanted_out() {
      old @outlook
    } else {
      :unsearched
    }

  claim if (old self).has_way_back() { @has_way_back() }
  claim if (old self).has_long_way_back() { @has_long_way_back() }

  room = sketch.without(@room, :cabinet(index))
  proof the_rest_join_up(@done, @room, room, index)

  // With one cabinet fewer, each step of either way back is still allowed.
  proof if @has_way_back() {
    removal.the_way_back_stays_open(@room, room, index, @crew, @done)
  }

  proof if @has_long_way_back() {
    removal.the_way_back_stays_open(@room, room, index, @crew, @history())
  }

  (earlier, done) = (moves_without(@earlier, index), steps_without(@done, index))
  parked_at_home = @parked_at_home.filter(it => it != index).map(it => renumbered(it, index))
  prove steps_in(earlier) + done == steps_without(@history(), index)
  ahead = steps_without(@ahead, index)

  // One that has left was in nobody's way, so the plan stands, and the next job will build on it.
  has_left = @room.wanted == index and @room.is_wanted_out()
  outlook: Outlook = if has_left { @outlook } else { :unsearched }
  self = Job { ..self, room, earlier, done, parked_at_home, ahead, outlook }
}

// Chooses the cabinet to get out. If the last one has left, it's first taken off the drawing.
pub fn Job.want(edit self, index: Size) {
  require index < @room.cabinets.size

  claim @room.wanted is some(wanted) and @room.cabinets[wanted] == (old @room).cabinets[index]
  claim if (old self).has_way_back() { @has_way_back() }
  claim if (old self).has_long_way_back() { @has_long_way_back() }

  if @room.wanted is some(left) and left != index and @room.is_wanted_out() {
    @remove_cabinet(left)
    @choose(renumbered(index, left))
  } else {
    @choose(index)
  }
}

// Any cabinet that's at home now counts as back. If all are, and no other was waiting to come out,
// the ticks are cleared for a new job.
fn Job.choose(edit self, index: Size) {
  require index < @room.cabinets.size

  claim @room == Room { ..old @room, wanted: index }
  claim if (old self).has_way_back() { @has_way_back() }
  claim if (old self).has_long_way_back() { @has_long_way_back() }
  claim if (old @room).wanted is none and (old @room).is_tidy() { @history().is_empty() }

  is_new_job = @room.wanted is none
  chosen = Room { ..@room, wanted: index }
  proof if @has_way_back() {
    removal.the_way_back_stays_open(@room, chosen, @room.cabinets.size, @crew, @done)
    prove steps_without(@done, @room.cabinets.size) == @done
  }

  proof if @has_long_way_back() {
    removal.the_way_back_stays_open(@room, chosen, @room.cabinets.size, @crew, @history())
    prove steps_without(@history(), @room.cabinets.size) == @history()
  }

  @redraw(chosen)
  strays = @room.strays()
  @parked_at_home.retain(it => strays.has(it))
  if is_new_job and strays.is_empty() { (@earlier, @done) = ([], []) }
}

fn wanting(take job: Job, index: Size) -> Job {
  require index < job.room.cabinets.size

  job.want(index)
  job
}

fn lacking(take job: Job, index: Size) -> Job {
  require index < job.room.cabinets.size

  job.remove_cabinet(index)
  job
}

// The next job is just the same whether or not the cabinet that has left is removed first.
pub proof fn the_next_job_starts_alike(job: Job, left: Size, next: Size) {
  require job.room.wanted == left and job.room.is_wanted_out()
  require next != left and next < job.room.cabinets.size

  claim wanting(lacking(job, left), renumbered(next, left)) == wanting(job, next)
}

spec fn joins_up(steps: [Step], room: Room) -> Bool {
  every index, step in steps {
    step.cabinet < room.cabinets.size
      and step.to == pose_before(steps[index + 1..], room, step.cabinet)
  }
}

proof fn the_rest_join_up(steps: [Step], room: Room, emptier: Room, gone: Size) {
  require lacks(room, emptier, gone) and joins_up(steps, room)
  decreases steps.size

  claim joins_up(steps_without(steps, gone), emptier)

  first = steps.first() else return
  the_rest_join_up(steps[1..], room, emptier, gone)
  if first.cabinet != gone {
    it_stood_where_it_did(steps[1..], room, emptier, gone, first.cabinet)
    same = Step { ..first, cabinet: renumbered(first.cabinet, gone) }
    rest = steps_without(steps[1..], gone)
    prove steps_without(steps, gone) == [same] + rest
  }
}

proof fn it_stood_where_it_did(steps: [Step], room: Room, emptier: Room, gone: Size, index: Size) {
  require lacks(room, emptier, gone) and index != gone and index < room.cabinets.size
  decreases steps.size

  claim pose_before(steps_without(steps, gone), emptier, renumbered(index, gone))
    == pose_before(steps, room, index)

  if steps.size > 0 {
    it_stood_where_it_did(steps[1..], room, emptier, gone, index)
  }
}

fn is_still_in_place(before: Room, after: Room) -> Bool {
  if after.floor.area() != before.floor.area() { return false }
  if after.cabinets.size < before.cabinets.size { return false }
  for index, cabinet in before.cabinets {
    if after.cabinets[index].pose != cabinet.pose { return false }
  }

  true
}

fn keeps_ticks(take job: Job, drawing: Room) -> Bool {
  ticks = copy job.done
  job.redraw(drawing)
  job.done == ticks
}

// No ticks are lost by drawing, changing or removing a wall or a weak spot, by moving the door, by
// adding a cabinet, or by changing the room for a person or the margin.
pub proof fn drawing_keeps_the_ticks(
  job: Job,
  patch: Patch,
  index: Size,
  side: Side,
  start: i32,
  width: DoorWidth,
  person: Person,
  margin: Margin,
) {
  claim keeps_ticks(job, Room { ..job.room, person, margin })
  claim keeps_ticks(job, sketch.with_new_patch(job.room, patch.rect, patch.ground).0)
  claim if index < job.room.floor.patches.size {
    keeps_ticks(job, sketch.with_patch(job.room, index, patch))
      and keeps_ticks(job, sketch.without(job.room, :patch(index)))
  }

  claim keeps_ticks(job, sketch.with_door(job.room, side, start, width))
  claim if sketch.with_new_cabinet(job.room, patch.rect) is some((fuller, _)) {
    keeps_ticks(job, fuller)
  }
}
