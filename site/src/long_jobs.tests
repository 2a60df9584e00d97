// Whole jobs, in which ticks and edits take turns with the search, as they do on the page.
import json
import random { Rng }
import ./cabinet { Cabinet, Crew }
import ./examples { Example }
import ./floor { Ground, Side }
import ./job { Job }
import ./margin
import ./outline
import ./plan { Plan }
import ./plan_helpers { wandering }
import ./planner
import ./request { Request }
import ./room { Margin, Person, Room, Step }
import ./sample_rooms { packed, strewn }
import ./sketch

type Few = Int where 0 <= it < 5

type Event =
  | tick(Few)
  | untick
  | helpers(Few)
  | pin(Few)
  | drag(Few, i8, i8)
  | remove(Few)
  | want(Few)
  | resize(Few)
  | add_cabinet(u8, u8)
  | set_size(Few, u8, u8)
  | set_weight(Few, u8)
  | swap_wheels(Few)
  | keep_here(Few)
  | turn(Few)
  | draw_wall(u8, u8)
  | draw_weak(u8, u8)
  | drag_patch(Few, i8, i8)
  | remove_patch(Few)
  | move_door(Side, u8)
  | set_allowances(Person, Margin)

fn change(edit job: Job, index: Size, make_change: fn(edit Cabinet)) {
  var edited = copy job.room.cabinets.get(index) else return
  make_change(edit edited)
  job.change_cabinet(index, edited)
}

fn draw(edit job: Job, x: Int, y: Int, ground: Ground) {
  rect = sketch.fitted(job.room.floor, x, y, 20, 20)
  job.redraw(sketch.with_new_patch(job.room, rect, ground).0)
}

fn happen(edit job: Job, event: Event) {
  (count, patches) = (job.room.cabinets.size, job.room.floor.patches.size)
  match event {
    :tick(times) => for _ in 0..=times { job.tick() }
    :untick => job.untick()
    :helpers(helpers) => job.set_crew(Crew { helpers })
    :pin(index) => change(edit job, index, it => it.is_pinned = not it.is_pinned)
    :drag(index, dx, dy) if index < count =>
      job.redraw(sketch.shifted(job.room, :cabinet(index), dx, dy))
    :remove(index) if index < count => job.remove_cabinet(index)
    :want(index) if index < count => job.want(index)
    :resize(size) => job.resize(200 + 50 * size, 300)
    :add_cabinet(x, y) => {
      added = sketch.with_new_cabinet(job.room, sketch.fitted(job.room.floor, x, y, 40, 40))
      job.redraw(added?.0 else panic("the room isn't full"))
    }
    :set_size(index, width, depth) => change(edit job, index, it => {
      (it.width, it.depth) = (30 + Int(width) / 3, 30 + Int(depth) / 3)
    })
    :set_weight(index, weight) => change(edit job, index, it => it.weight = 1 + 3 * Int(weight))
    :swap_wheels(index) => change(edit job, index, it => it.has_wheels = not it.has_wheels)
    :keep_here(index) => change(edit job, index, it => it.home = it.pose)
    :turn(index) if index < count => job.redraw(sketch.turned(job.room, index))
    :draw_wall(x, y) => draw(edit job, x, y, :wall)
    :draw_weak(x, y) => draw(edit job, x, y, :weak(150))
    :drag_patch(index, dx, dy) if index < patches =>
      job.redraw(sketch.shifted(job.room, :patch(index), dx, dy))
    :remove_patch(index) if index < patches => job.redraw(sketch.without(job.room, :patch(index)))
    :move_door(side, along) => job.redraw(sketch.with_door(job.room, side, along, 90))
    :set_allowances(person, margin) => job.redraw(Room { ..job.room, person, margin })
    else => {}
  }
}

// Searches if the page would, and returns false if the job refused what was found.
fn replan(edit job: Job, effort: Int = 60_000) -> Bool {
  if not job.needs_search() { return true }
  found = planner.best_steps(Request {
    room: job.room,
    crew: job.crew,
    earlier: job.earlier,
    done: job.done,
    ahead: job.ahead,
    effort,
  })

  job.settle(found)
  (job.outlook == :planned) == (found is not none)
}

// Most events are edits, so some steps are ticked before each, or few would meet a job under way.
test "whatever happens during a job, the ticks join up and every plan found is sound" (
  seed: u8,
  person: Person,
  margin: Margin,
  events: [(Few, Event); 8],
) {
  set_time_limit(120s)
  var job = Job(Room { ..strewn(seed, 5), person, margin })
  for (ticks, event) in events {
    expect replan(edit job)
    for _ in 0..ticks { job.tick() }

    before = copy job
    happen(edit job, event)
    if event is not :tick(_)
        | :untick
        | :drag(_, _, _)
        | :turn(_)
        | :remove(_)
        | :want(_)
        | :resize(_)
        | :set_size(_, _, _) {
      expect job.done == before.done
    }

    if event is :set_size(_, _, _) {
      expect job.room.is_wanted_out() == before.room.is_wanted_out()
    }

    var poses = job.room.cabinets.map(it => it.pose)
    for ticked in job.done.reversed() {
      expect poses[ticked.cabinet] == ticked.to
      poses[ticked.cabinet] = ticked.from
    }

    // Ticking off the rest leaves just the named cabinets out of place, and those already are.
    expect replan(edit job)
    if job.outlook == :stuck { continue }
    named = outline.of(job, job.plan()).left_out
    var finished = copy job
    for _ in job.ahead { finished.tick() }
    expect named.all(index => job.room.strays().has(index))
    for index, left in finished.room.cabinets {
      expect finished.room.is_out(left) == (job.room.wanted == index)
      expect named.has(index) == (job.room.wanted != index and left.pose != left.home)
    }
  }
}

// The steps that were shown before a change, less those of any cabinet that it removed. Cabinets
// are told apart by their names.
fn shown_before(before: Job, job: Job) -> List<Step> {
  before.plan().steps.filter_map(shown => {
    name = before.room.cabinets[shown.cabinet].name
    Step { ..shown, cabinet: try job.room.cabinets.find_where(it => it.name == name) }
  })
}

fn others_in(steps: [Step], room: Room) -> Set<Size> {
  Set.of(steps.map(it => it.cabinet).filter(index => room.wanted != index))
}

// A cabinet is worth twelve steps. A tight step is worth two, but never another cabinet.
fn cost(plan: Plan, rival: Plan) -> Int {
  moved = others_in(plan.steps, plan.end()).size
  tight = List
    .filled_by(plan.steps.size, at => margin.squeeze(plan.rooms[at], plan.steps[at]))
    .count(it => it is not none)
  is_level = moved == others_in(rival.steps, rival.end()).size
  12 * moved + plan.steps.size + if is_level { 2 * tight } else { 0 }
}

// A search with no effort finds next to nothing, as in a room that's too hard for it.
test "no change loses a way out that's still allowed, or makes a plan worse that still works" (
  seed: u8,
  person: Person,
  events: [(Few, Event, Margin); 4],
) {
  set_time_limit(3m)
  var room = Room { ..strewn(seed, 5), person }
  for index, edit it in room.cabinets { it.name = "Rack {index}" }
  var job = Job(room)
  for (ticks, event, margin) in events {
    expect replan(edit job)
    for _ in 0..ticks { job.tick() }

    for change in [Event.set_allowances(person, margin), :remove(4 - ticks), event] {
      var changed = copy job
      happen(edit changed, change)
      if not changed.needs_search() or not changed.room.clashes().is_empty() { continue }
      shown = shown_before(job, changed)
      still = Plan.checked(changed.room, changed.crew, shown)
      expect replan(edit changed, effort: [0, 60_000][seed % 2])
      if still.end().is_wanted_out() { expect has_way_out(changed) }
      if still.steps == shown and finishes(still) {
        expect finishes(changed.plan())
        expect cost(changed.plan(), still) <= cost(still, changed.plan())
      }
    }

    happen(edit job, event)
  }
}

// Whether its plan gets the cabinet out, and leaves out of place only some that are so already.
fn has_way_out(job: Job) -> Bool {
  end = job.plan().end()
  job.outlook == :planned
    and end.is_wanted_out()
    and end.strays().all(index => job.room.strays().has(index))
}

fn finishes(plan: Plan) -> Bool {
  (plan.end().wanted is none or plan.end().is_wanted_out()) and plan.end().strays() == []
}

// Jobs in which cabinets are parked in one another's places, so that the order back matters.
fn tangled(number: Int) -> Job {
  var job =
    Job(if number == 0 { Example.cellar.room() } else { packed([1, 13, 21][number - 1], 65) })
  job.settle(planner.best_steps(Request { room: job.room, crew: job.crew, effort: 600_000 }))
  if job.outlook != :planned { panic("each of them has a way out") }
  job
}

test "however the way back is shut, no plan leaves out a cabinet that's in its place now" {
  set_time_limit(3m)
  var job = tangled(each(0..4))
  while not job.ahead.is_empty() {
    for _ in 0..3 { job.tick() }
    for parked in job.room.strays() {
      for shut_by in 0..3 {
        var changed = copy job
        home = job.room.cabinets[parked].home
        match shut_by {
          0 => change(edit changed, parked, it => it.home = it.pose)
          1 => change(edit changed, parked, it => it.is_pinned = true)
          else => draw(edit changed, home.x, home.y, :wall)
        }

        expect replan(edit changed)
        named = outline.of(changed, changed.plan()).left_out
        expect named.all(index => changed.room.strays().has(index))
      }
    }
  }
}

test "however the way back is shut, a way out that's still allowed needs no search to find again" {
  set_time_limit(3m)
  var job = tangled(each(0..4)), still_open = 0
  while not job.room.is_wanted_out() {
    for parked in job.room.strays() {
      home = job.room.cabinets[parked].home
      for shut_by in 0..4 {
        var changed = copy job
        match shut_by {
          0 => change(edit changed, parked, it => it.is_pinned = true)
          1 => change(edit changed, parked, it => it.weight = 999)
          2 => change(edit changed, parked, it => it.pose.x += 1)
          else => draw(edit changed, home.x, home.y, :wall)
        }

        still = Plan.checked(changed.room, changed.crew, job.ahead)
        if not still.end().is_wanted_out() or not changed.room.clashes().is_empty() { continue }
        still_open += 1
        expect replan(edit changed, effort: 0) and has_way_out(changed)
      }
    }

    for _ in 0..2 { job.tick() }
  }

  expect still_open > 3
}

test "the next job moves only what's in its way, and what the last one still had to" {
  set_time_limit(3m)
  var job = tangled(each(0..4))
  while not job.room.is_wanted_out() { job.tick() }
  while not job.ahead.is_empty() {
    for _ in 0..2 { job.tick() }
    for chosen in 1..job.room.cabinets.size by 3 {
      var next = copy job
      next.want(chosen)
      expect replan(edit next, effort: 20_000)
      exit = next.plan().steps.find_where(it => next.room.ends_outside(it)) else continue
      needed = next.ahead[..=exit].map(it => it.cabinet) + job.ahead.map(it => it.cabinet - 1)
      expect finishes(next.plan()) and next.ahead.all(it => needed.has(it.cabinet))
    }
  }
}

// The page searches after each change, and the helpers may go on ticking before the next.
test "the next job is listed alike whenever the cabinet that has left is removed, if it ever is" {
  set_time_limit(3m)
  var job = tangled(each(0..4))
  ticks_after = each(0, 3)
  while not job.room.is_wanted_out() { job.tick() }
  for stage in 0..=job.ahead.size.ceil_div(3) {
    var kept = copy job, removed = copy job
    removed.remove_cabinet(0)
    expect replan(edit removed)
    for _ in 0..ticks_after {
      kept.tick()
      removed.tick()
    }

    chosen = stage % removed.room.cabinets.size
    kept.want(chosen + 1)
    removed.want(chosen)
    expect replan(edit kept) and replan(edit removed)
    expect outline.of(removed, removed.plan()) == outline.of(kept, kept.plan())
    for _ in 0..3 { job.tick() }
  }
}

// Pushes and turns the parked cabinets at random, by the rules, so that they could all be pushed
// back. With none wanted, none can leave.
fn scattered(job: Job, edit rng: Rng) -> Room {
  shut_in = Room { ..job.room, wanted: none }
  wandering(shut_in, job.crew, edit rng, farthest: 60, only: shut_in.strays()).end()
}

test "however parked cabinets are corrected, all are put back if those could be pushed back" {
  set_time_limit(3m)
  (number, seed, keeps_plan) = (each(0..4), each(0..8), each(true, false))
  var job = tangled(number), rng = random.new(seed)
  for _ in 0..4 {
    for _ in 0..rng.below(job.ahead.size / 2 + 1) { job.tick() }

    // Only where they ended up is drawn, one at a time, so they may overlap in between.
    var order = job.room.strays()
    real = scattered(job, edit rng)
    rng.shuffle(edit order)
    for index in order {
      var drawing = copy job.room
      drawing.cabinets[index].pose = real.cabinets[index].pose
      job.redraw(drawing)
      job = json.decode<Job>(json.encode(job))

      // The last plan is often a way back in itself, which would hide a fault in the others.
      if not keeps_plan and job.room.is_wanted_out() { job.ahead = [] }
      expect replan(edit job, effort: 600_000)
    }

    expect job.outlook == :planned and job.plan().end().strays() == []
  }
}
