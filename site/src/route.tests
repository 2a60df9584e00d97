import ./cabinet { Crew }
import ./margin
import ./model
import ./plan { Plan }
import ./sample_rooms { at, cramped, laden, rack, step, storeroom, strewn, uneven, wall, weak }

fn way_out(start: Room) -> List<Step>? {
  var meter = Meter {}
  open(start, 0, :out, edit meter)
}

test "a cabinet that's in line with the door leaves in one push" {
  expect way_out(storeroom([rack(50, 100)])) == some([step(0, at(50, 100), at(50, 460))])
}

test "a wide cabinet is turned to fit the door" {
  steps = way_out(storeroom([rack(200, 200, width: 120)])) else panic("there's a way out")
  expect steps.size == 3 and steps.count(it => it.is_turn()) == 1
}

test "there's no route if it has no room to turn" {
  expect way_out(storeroom([rack(70, 200, width: 120)], width: 140)) is none
  expect way_out(storeroom([rack(70, 200, width: 120)], width: 160)) is not none
}

test "a cabinet turns at the one spot where its circle is clear, and not if there's none" {
  // Its corners are 65 cm from its centre, and the walls leave it 130 by 130 or a little less.
  (east, turns_at) = each((133, some(at(68, 72))), (132, none))
  patches = [
    wall(0, 0, 3, 200),
    wall(east, 0, 200, 200),
    wall(0, 0, 200, 7),
    wall(0, 137, 200, 200),
  ]
  start = storeroom([rack(60, 70, width: 50, depth: 120)], patches: patches, width: 200, depth: 200)
  var meter = Meter {}
  steps = open(start, 0, :at(at(65, 50, is_turned: true)), edit meter) else []
  expect steps.first_where(it => it.is_turn())?.from == turns_at
}

test "a cabinet turns at the far end of a room whose size is off the grid, if it just has room" {
  // Its corners are 65 cm from its centre.
  (size, can_turn) = each((137, true), (136, false))
  patches = [wall(0, 0, 7, 100), wall(0, 0, 100, 7)]
  start =
    storeroom([rack(60, 70, width: 50, depth: 120)], patches: patches, width: size, depth: size)
  var meter = Meter {}
  expect (open(start, 0, :at(at(70, 50, is_turned: true)), edit meter) is not none) == can_turn
}

test "a route goes round weak floor, and a cabinet that stands on it stays put" {
  expect way_out(storeroom([rack(50, 100)], patches: [weak(0, 200, 340, 250, 100)]))?.size == 4
  expect way_out(storeroom([rack(50, 100)], patches: [weak(0, 200, 350, 250, 100)])) is none
  expect way_out(storeroom([rack(50, 100)], patches: [weak(40, 90, 50, 100, 100)])) is none
}

test "a route goes through the cabinet with the lower toll" {
  cabinets = [rack(150, 50), rack(50, 200, width: 100), rack(250, 200, width: 100)]
  gates = storeroom(cabinets, patches: [wall(100, 150, 200, 250)], width: 300)
  var meter = Meter {}
  expect way_out(gates) is none
  for (west, east, column) in [(5000, 9000, 70), (9000, 5000, 230)] {
    steps = cheapest(gates, 0, :out, [0, west, east], edit meter) else panic("both gates lead out")
    expect steps[0].to == at(column, 50)
  }
}

test "a route is found just when whole centimetres allow one, and it keeps the rules" {
  set_time_limit(120s)
  seed = each(0..1400)
  start = match seed {
    0..=149 => strewn(seed, 4)
    150..=749 => cramped(seed)
    750..=899 => laden(seed, 4)
    else => uneven(seed)
  }

  found = way_out(start)
  expect (found is not none) == model.can_leave(start)
  if found is some(steps) {
    expect Plan.checked(start, Crew {}, steps).end().is_wanted_out()
  }
}

test "a cabinet doesn't stop where nobody could get at it" {
  // It's narrower than a person, and the short way has a bend in a passage of just its width.
  patches = [
    wall(0, 100, 100, 250), wall(130, 100, 300, 170), wall(100, 200, 200, 250),
    wall(230, 170, 300, 250),
  ]
  small = rack(115, 50, width: 30, depth: 30)
  start = storeroom([small], patches: patches, width: 400, door_at: 200, door_width: 40)
  expect way_out(start)?.size == 3
  steps = way_out(Room { ..start, person: 40 }) else panic("there's a way round")
  expect steps.size == 4 and steps[0].to.x > 300
}

test "a cabinet that nobody can walk up to has no route, unless it needn't move" {
  start = Room { ..storeroom([rack(50, 100)], door_width: 60), person: 61 }
  var meter = Meter {}
  expect way_out(start) is none and open(start, 0, :at(at(50, 100)), edit meter) == some([])
}

test "every route keeps within the reach of people, and few are lost by that" {
  set_time_limit(120s)
  var lost = 0
  for seed in 0..300 {
    start = Room {
      ..if seed < 200 { strewn(seed, 4) } else { cramped(seed) },
      person: 20 + seed % 50,
    }

    if way_out(start) is some(steps) {
      expect Plan.checked(start, Crew {}, steps).end().is_wanted_out()
    } else if start.is_reached(0) and way_out(start.on_rails()) is not none {
      lost += 1
    }
  }

  expect lost == 0
}

fn tight_steps(start: Room, steps: [Step]) -> Int {
  checked = Plan.checked(start, Crew {}, steps)
  List
    .filled_by(steps.size, i => margin.squeeze(checked.rooms[i], steps[i]))
    .count(it => it is not none)
}

test "a tight step is avoided for two more steps, however long they are, but not for three" {
  // The way round a gap of just its width is far to the east. It takes four steps, and the way
  // through takes two, or one if the cabinet starts in line.
  (x, steps_and_tight) = each((170, (4, 0)), (70, (1, 1)))
  patches = [wall(0, 200, 40, 220), wall(100, 200, 700, 220)]
  start = Room { ..storeroom([rack(x, 60)], patches: patches, width: 800, door_at: 20), margin: 5 }
  steps = way_out(start) else []
  expect (steps.size, tight_steps(start, steps)) == steps_and_tight
}

test "the margin loses no route, and never leaves one tighter for its steps" {
  set_time_limit(120s)
  seed = each(0..300)
  start = Room { ..if seed < 200 { strewn(seed, 4) } else { cramped(seed) }, margin: 1 + seed % 30 }
  (careful, careless) = (way_out(start), way_out(start.on_rails()))
  expect (careful is none) == (careless is none)
  (some(steps), some(others)) = (careful, careless) else return
  expect Plan.checked(start, Crew {}, steps).end().is_wanted_out()
  expect steps.size + 2 * tight_steps(start, steps) <= others.size + 2 * tight_steps(start, others)
}
