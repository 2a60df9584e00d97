// Small tests of a job, with steps that are written by hand. Those that run the search are in
// long_jobs.tests.
import ./sample_rooms { at, rack, step, storeroom }
import ./sketch

const start = storeroom([rack(50, 100), rack(50, 300, weight: 500)])
const aside = step(1, at(50, 300), at(200, 300))
const out = step(0, at(50, 100), at(50, 460))

fn planned() -> Job {
  var job = Job { room: start }
  job.settle([aside, out, aside.reversed()])
  job
}

test "a tick moves a step from the plan to the floor, and unticking undoes it" {
  var job = planned()
  job.tick()
  expect job.room.cabinets[1].pose == at(200, 300) and job.done == [aside]
  expect job.plan().steps == [out, aside.reversed()] and not job.needs_search()
  job.untick()
  job.untick()
  expect job == planned()
}

test "no step is shown or ticked between a change and the next search" {
  var job = planned()
  job.set_crew(Crew { helpers: 2 })
  job.tick()
  expect job.needs_search() and job.plan().steps == [] and job.done == []
}

test "an unticked step that now needs too many helpers isn't offered again" {
  var job = planned()
  job.tick()
  job.set_crew(Crew { helpers: 2 })
  job.settle([out])
  job.untick()
  expect job.needs_search() and job.plan().steps == []
}

test "a search that proposes a bad step counts as stuck" {
  var job = Job { room: start }
  job.settle([aside, aside])
  expect job.outlook == :stuck and job.plan().steps == [] and not job.needs_search()
}

test "ticks outlast a pin, but not a cabinet that's moved by hand" {
  var job = planned()
  job.tick()
  var drawing = copy job.room
  drawing.cabinets[1].is_pinned = true
  job.redraw(drawing)
  expect job.done == [aside] and job.needs_search()
  drawing.cabinets[1].pose = at(300, 300)
  job.redraw(drawing)
  expect job.done == [] and job.room.strays() == [1]
}

test "a job reads back as it was saved, unless it names a cabinet that isn't there" {
  var job = planned()
  job.tick()
  saved = json.encode(job)
  expect json.try_decode<Job>(saved) == job
  expect json.try_decode<Job>(saved.replace(`"cabinet":1`, `"cabinet":2`)) is none
  expect json.try_decode<Job>(saved.replace(`"wanted":0`, `"wanted":2`)) is none
}

test "a saved job is refused if its ticks don't join up with each other, or with the room" {
  var job = planned()
  for _ in 0..3 { job.tick() }
  saved = json.encode(job)
  expect json.try_decode<Job>(saved) == job
  for ticked in job.done {
    astray = json.encode(Step { ..ticked, to: at(210, 300) })
    expect json.try_decode<Job>(saved.replace(json.encode(ticked), astray)) is none
  }
}

test "ticks don't outlast a change in the room's size, since they may have gone outside it" {
  var job = planned()
  job.tick()
  job.resize(390, 400)
  expect job.done == []
}

test "a cabinet that has left goes from the drawing when the room covers it" {
  (width, depth, count) = each((500, 400, 2), (400, 500, 1))
  var job = planned()
  for _ in 0..2 { job.tick() }
  job.resize(width, depth)
  expect job.room.cabinets.size == count and job.room.is_wanted_out() == (count == 2)
}

test "a drawing that has lost a cabinet is taken as it is, and nothing is remembered" {
  var job = planned()
  job.tick()
  drawing = sketch.without(job.room, :cabinet(0))
  job.redraw(drawing)
  expect job.room == drawing and job.history() == [] and job.needs_search()
}

test "cleared ticks are remembered through a removal, and forgotten once none is parked" {
  var job = planned()
  job.tick()
  job.tick()
  job.redraw(sketch.with_corner(job.room, :cabinet(1), 175, 260))
  slip = step(1, at(200, 300), at(205, 300))
  expect job.done == [] and job.history() == [aside, out, slip]
  expect json.try_decode<Job>(json.encode(job).replace(`"cabinet":0`, `"cabinet":2`)) is none
  job.resize(400, 500)
  expect job.history() == [aside, slip].map(it => Step { ..it, cabinet: 0 })
  job.redraw(sketch.with_corner(job.room, :cabinet(0), 20, 260))
  expect job.room.strays() == [] and job.history().size == 3
  job.redraw(sketch.with_corner(job.room, :cabinet(0), 30, 260))
  job.settle([step(0, at(60, 300), at(50, 300))])
  job.tick()
  job.redraw(sketch.with_corner(job.room, :cabinet(0), 30, 260))
  expect job.history() == []
}

test "choosing the next cabinet drops the one that has left, and the ticks once all are back" {
  (ticks, kept) = each((2, 1), (3, 0))
  var job = planned()
  for _ in 0..ticks { job.tick() }
  job.want(1)
  expect job.room.cabinets.size == 1 and job.room.wanted == 0
  expect job.done == [Step { ..aside, cabinet: 0 }][..kept]
}

test "a plan that leaves the wanted cabinet inside counts as stuck" {
  var job = Job { room: start }
  job.settle([aside])
  expect job.outlook == :stuck
}
