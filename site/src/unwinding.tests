import ./cabinet { Crew }
import ./moves { as_moves }
import ./plan_helpers { allowed }
import ./sample_rooms { at, rack, step, storeroom, wall }

fn poses_after(moved: [Step], start: Room) -> List<(Int, Int)> {
  var shuffler = Shuffler(Crew {}, 1_000_000)
  steps = to_start_of(moved, start, edit shuffler)
  allowed(start, Crew {}, steps).end().cabinets.map(it => (it.pose.x, it.pose.y))
}

// The two were drawn the other way round, in a bay that's only as wide as they are.
const bay = storeroom([rack(30, 40), rack(30, 120)], patches: [wall(60, 0, 400, 160)])
const swap = [step(0, at(30, 120), at(30, 40)), step(1, at(30, 40), at(30, 120))]

test "two cabinets change places again, though each is in the other's way" {
  expect poses_after(swap, bay) == [(30, 120), (30, 40)]
}

test "a pinned cabinet isn't pushed back, nor is another pushed to where that one is" {
  var start = copy bay
  start.cabinets[1].is_pinned = true
  expect poses_after(swap, start) == [(30, 40), (30, 120)]
}

test "a cabinet isn't pushed back to a place that's now outside the room" {
  expect poses_after([step(1, at(30, 460), at(30, 120))], bay) == [(30, 40), (30, 120)]
}

test "moves from before everything was last in its place aren't undone" {
  start = storeroom([rack(200, 200)]).after(step(0, at(200, 200), at(100, 210)))
  earlier = as_moves([step(0, at(300, 300), at(300, 200))])
    + as_moves([step(0, at(300, 200), at(200, 200))], is_correction: true)
    + as_moves([step(0, at(200, 200), at(100, 200))])
    + as_moves([step(0, at(100, 200), at(100, 210))], is_correction: true)
  var shuffler = Shuffler(Crew {}, 1_000_000)
  expect undone(Draft { room: Room { ..start, wanted: none } }, earlier, edit shuffler).steps
    == [step(0, at(100, 210), at(100, 200)), step(0, at(100, 200), at(200, 200))]
}
