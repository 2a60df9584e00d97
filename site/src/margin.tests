// The gap that one step has. A test that opens the page goes in page_margin.tests.
import random
import ./cabinet { Crew, Pose }
import ./model
import ./plan_helpers { wandering }
import ./sample_rooms { at, laden, rack, step, storeroom, wall, weak }

fn gap_of(start: Room, made: Step, margin: Margin = 10) -> (Int, Hazard)? {
  squeeze(Room { ..start, margin }, made).map(it => (it.gap, it.hazard))
}

// Its strip runs from 70 to 330 across, and from 160 to 240 down.
const east = step(0, at(100, 200), at(300, 200))

test "a push is measured sideways to the nearest thing, and exactly the margin isn't tight" {
  start = storeroom([rack(100, 200), rack(200, 284), rack(200, 113)])
  expect gap_of(start, east) == (4, :cabinet(1))
    and gap_of(start, east, margin: 5) == (4, :cabinet(1))
  expect gap_of(start, east, margin: 4) is none and gap_of(start, east, margin: 0) is none
}

test "what's only ahead or behind doesn't count, but a centimetre alongside either end does" {
  ends = [wall(330, 100, 340, 300), wall(60, 100, 70, 300)]
  expect gap_of(storeroom([rack(100, 200)], patches: ends), east) is none
  for alongside in [wall(329, 243, 340, 300), wall(60, 100, 71, 157)] {
    expect gap_of(storeroom([rack(100, 200)], patches: [alongside]), east) == (3, :inner_wall)
  }
}

test "weak floor counts only if it's too weak for the cabinet, with what's on it already" {
  cabinets = [rack(100, 200), rack(200, 340, weight: 100)]
  expect gap_of(storeroom(cabinets, patches: [weak(0, 242, 400, 400, 300)]), east) is none
  expect gap_of(storeroom(cabinets, patches: [weak(0, 242, 400, 400, 299)]), east)
    == (2, :weak_floor)
}

test "the door is no wall, and the cabinet that has left is no hazard" {
  start = storeroom([rack(200, 460), rack(150, 360)], door_at: 100, door_width: 200)
  expect gap_of(start, step(1, at(150, 360), at(270, 360)), margin: 30) is none
  expect gap_of(start, step(1, at(150, 360), at(350, 360))) == (0, :outer_wall(:south))
}

test "a turn is measured from its circle, and rounded down" {
  // The circle's radius is 50, and the wall's corner is at 39 and 39, or 55.2 from its centre.
  turn = step(0, at(200, 200), at(200, 200, is_turned: true))
  start = storeroom([rack(200, 200)], patches: [wall(239, 239, 300, 300)])
  expect gap_of(start, turn, margin: 6) == (5, :inner_wall)
    and gap_of(start, turn, margin: 5) is none
}

test "each allowed step has the gap that's found by looking at every centimetre" {
  set_time_limit(120s)
  seed = each(0..150)
  var rng = random.new(seed)
  found = wandering(
    Room { ..laden(seed, 5), margin: 1 + seed % 30 },
    Crew { helpers: 9 },
    edit rng,
    tries: 40,
  )
  for i, made in found.steps {
    expect squeeze(found.rooms[i], made)?.gap == model.smallest_gap(found.rooms[i], made)
  }
}
