// Where each cabinet is to be put back, whatever is ticked, drawn and chosen.
import json
import random { Rng }
import ./cabinet { Cabinet, Pose }
import ./sample_rooms { at, rack, step, storeroom }
import ./sketch

// Each cabinet keeps to a row of its own, with so few places that it often comes upon its home.
const rows = storeroom(List.filled_by(3, row => rack(100, 60 + 120 * row)), depth: 500)
const columns = [100, 200, 370]

// What a volunteer would say of one cabinet.
data Belonging { home: Pose, is_parked: Bool = false }

fn tick_to(edit job: Job, index: Size, x: Int) {
  from = job.room.cabinets[index].pose
  (job.ahead, job.outlook) = ([step(index, from, Pose { ..from, x })], :planned)
  job.tick()
}

// Each of the page's ways to move a cabinet in the drawing.
fn correct(edit job: Job, index: Size, edit rng: Rng) {
  cabinet = job.room.cabinets[index]
  (x, y) = (columns[rng.below(3)], cabinet.pose.y)
  match rng.below(6) {
    0 => job.redraw(sketch.turned(job.room, index))
    1 => job.resize([230, 400][rng.below(2)], 500)
    2 => job.change_cabinet(index, Cabinet { ..cabinet, width: [60, 80][rng.below(2)] })
    3 => job.redraw(sketch.with_corner(job.room, :cabinet(index), x - 30, y - 40))
    else => job.redraw(sketch.shifted(job.room, :cabinet(index), x - cabinet.pose.x, 0))
  }
}

test "a dragged cabinet takes its home along, unless it's parked" {
  var job = Job(rows)
  tick_to(edit job, 2, 200)
  for index in [1, 2] { job.redraw(sketch.shifted(job.room, :cabinet(index), 20, 0)) }
  expect job.room.cabinets.map(it => it.pose) == [at(100, 60), at(120, 180), at(220, 300)]
  expect job.room.cabinets.map(it => it.home) == [at(100, 60), at(120, 180), at(100, 300)]
}

test "a parked cabinet keeps its home until it's put back or kept, and any other takes it along" (
  seed: u16,
) {
  var job = Job(rows), rng = random.new(seed)
  var model = rows.cabinets.map(it => Belonging { home: it.home })
  for _ in 0..60 {
    (index, x) = (rng.below(model.size), columns[rng.below(3)])
    before = copy job.room.cabinets[index]
    ticks = job.done.size
    match rng.below(20) {
      0..=3 => {
        tick_to(edit job, index, x)
        if job.done.size > ticks {
          model[index].is_parked = job.room.cabinets[index].pose != model[index].home
        }
      }
      4 | 5 => {
        tick_to(edit job, index, x)
        if job.done.size > ticks { job.untick() }
      }
      6 if before.pose != before.home => {
        job.change_cabinet(index, Cabinet { ..before, home: before.pose })
        model[index] = Belonging { home: before.pose }
      }
      7 if job.room.wanted != index => {
        job.want(index)
        for other, edit it in model {
          if job.room.cabinets[other].pose == it.home { it.is_parked = false }
        }
      }
      8 if model.size > 2 => {
        job.remove_cabinet(index)
        model.remove(index)
      }
      9 => job.change_cabinet(index, Cabinet { ..before, weight: 100 + rng.below(100) })
      else => {
        correct(edit job, index, edit rng)
        for other, edit it in model {
          if not it.is_parked { it.home = job.room.cabinets[other].pose }
        }
      }
    }

    job = json.decode<Job>(json.encode(job))
    expect job.room.cabinets.map(it => it.home) == model.map(it => it.home)
  }
}
