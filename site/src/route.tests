import ./cabinet { Crew }
import ./fixtures { at, rack, step, store, strewn, wall, weak }
import ./plan { Plan }

fn way_out(start: Room) -> List<Step>? {
  var meter = Meter {}
  open(start, 0, :out, edit meter)
}

test "a cabinet that's in line with the door leaves in one push" {
  expect way_out(store([rack(50, 100)])) == some([step(0, at(50, 100), at(50, 460))])
}

test "a wide cabinet is turned to fit the door" {
  steps = way_out(store([rack(200, 200, width: 120)])) else panic("there's a way out")
  expect steps.size == 3 and steps.count(it => it.is_turn()) == 1
}

test "there's no route if it has no room to turn" {
  expect way_out(store([rack(70, 200, width: 120)], width: 140)) is none
  expect way_out(store([rack(70, 200, width: 120)], width: 160)) is not none
}

test "a route goes round weak floor, and a cabinet that stands on it stays put" {
  expect way_out(store([rack(50, 100)], patches: [weak(0, 200, 340, 250, 100)]))?.size == 4
  expect way_out(store([rack(50, 100)], patches: [weak(0, 200, 350, 250, 100)])) is none
  expect way_out(store([rack(50, 100)], patches: [weak(40, 90, 50, 100, 100)])) is none
}

test "a route goes through the cabinet with the lower toll" {
  cabinets = [rack(150, 50), rack(50, 200, width: 100), rack(250, 200, width: 100)]
  gates = store(cabinets, patches: [wall(100, 150, 200, 250)], width: 300)
  var meter = Meter {}
  expect way_out(gates) is none
  for (west, east, column) in [(500, 900, 70), (900, 500, 230)] {
    steps = cheapest(gates, 0, :out, [0, west, east], edit meter) else panic("both gates lead out")
    expect steps[0].to == at(column, 50)
  }
}

// Whether the rules themselves let the first cabinet out, by trying every smallest step.
fn can_leave(start: Room, crew: Crew) -> Bool {
  var seen = Set.of([start.cabinets[0].pose]), waiting: List<Pose> = [start.cabinets[0].pose]
  var here = start
  while waiting.pop() is some(from) {
    here.cabinets[0].pose = from
    var tries: List<Pose> = [Pose { ..from, is_turned: not from.is_turned }]
    for by in [-10, 10, -150, 150] {
      tries.extend([Pose { ..from, x: from.x + by }, Pose { ..from, y: from.y + by }])
    }

    for to in tries {
      if seen.has(to) or not here.allows(step(0, from, to), crew) { continue }
      if here.after(step(0, from, to)).is_wanted_out() { return true }
      seen.add(to)
      waiting.push(to)
    }
  }

  false
}

test "a route is found just when the rules allow one, and it keeps them" {
  seed = each(0..150)
  (start, crew) = (strewn(seed, 4), Crew {})
  found = way_out(start)
  expect (found is not none) == can_leave(start, crew)
  if found is some(steps) {
    expect Plan.checked(start, crew, steps).end().is_wanted_out()
  }
}
