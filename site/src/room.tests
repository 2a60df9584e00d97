import ./sample_rooms { at, rack, step, storeroom, wall, weak }

const crew = Crew {}
const east = step(0, at(50, 50), at(350, 50))

test "a push is stopped by what's halfway along it, but may brush past" {
  expect not storeroom([rack(50, 50), rack(200, 120)]).allows(east, crew)
  expect storeroom([rack(50, 50), rack(200, 130)]).allows(east, crew)
  expect not storeroom([rack(50, 50)], patches: [wall(200, 89, 210, 200)]).allows(east, crew)
  expect storeroom([rack(50, 50)], patches: [wall(200, 90, 210, 200)]).allows(east, crew)
}

test "weak floor bears a cabinet of just its limit" {
  expect storeroom([rack(50, 50)], patches: [weak(200, 0, 210, 400, 200)]).allows(east, crew)
  expect not storeroom([rack(50, 50)], patches: [weak(200, 0, 210, 400, 199)]).allows(east, crew)
}

test "each weak spot bears all that's on it, and is judged by itself" {
  (limit, is_allowed) = each((300, true), (299, false))
  cabinets = [rack(50, 50), rack(200, 200, weight: 100), rack(200, 300, weight: 900)]
  spots = [weak(200, 0, 210, 161, limit), weak(200, 90, 210, 400, 1), weak(0, 0, 400, 160, 200)]
  expect storeroom(cabinets, patches: spots).allows(east, crew) == is_allowed
}

test "a turn counts on a spot that only its circle reaches" {
  (limit, is_allowed) = each((400, true), (399, false))
  room = storeroom([rack(200, 200), rack(350, 200)], patches: [weak(249, 0, 400, 400, limit)])
  expect room.allows(step(0, at(200, 200), at(200, 200, is_turned: true)), crew) == is_allowed
}

test "a turn needs room for the corners, though the cabinet would fit before and after" {
  turn = step(0, at(200, 200), at(200, 200, is_turned: true))
  expect not storeroom([rack(200, 200), rack(270, 200)]).allows(turn, crew)
  expect storeroom([rack(200, 200), rack(280, 200)]).allows(turn, crew)
  expect not storeroom([rack(40, 200)])
    .allows(step(0, at(40, 200), at(40, 200, is_turned: true)), crew)
}

test "a step starts where its cabinet is, and is one push or one turn" {
  room = storeroom([rack(200, 200)])
  expect room.allows(step(0, at(200, 200), at(200, 100)), crew)
  expect not room.allows(step(0, at(200, 210), at(200, 100)), crew)
  expect not room.allows(step(1, at(200, 200), at(200, 100)), crew)
  for to in [at(200, 200), at(100, 100), at(200, 100, is_turned: true)] {
    expect not room.allows(step(0, at(200, 200), to), crew)
  }
}

test "a cabinet with no wheels takes more people, and a pinned one can't be moved by any" {
  rolling = rack(50, 50, weight: 211)
  stuck = Cabinet { ..rolling, has_wheels: false }
  expect (crew.needed_for(rolling), crew.needed_for(stuck)) == (2, 4)
  expect not storeroom([stuck]).allows(east, Crew { helpers: 3 })
  expect storeroom([stuck]).allows(east, Crew { helpers: 4 })
  expect not storeroom([Cabinet { ..rolling, is_pinned: true }]).allows(east, Crew { helpers: 20 })
}

test "only the wanted cabinet leaves, all the way through a door that it fits" {
  out = step(0, at(50, 300), at(50, 460))
  room = storeroom([rack(50, 300)])
  expect room.allows(out, crew) and room.after(out).is_wanted_out()
  expect not room.allows(step(0, at(50, 300), at(50, 450)), crew)
  expect not Room { ..room, wanted: none }.allows(out, crew)
  expect not storeroom([rack(50, 300)], door_width: 70).allows(out, crew)
}

test "a cabinet that's out isn't a stray" {
  room = storeroom([rack(50, 300), rack(200, 200), rack(300, 300)])
  moved = room.after(step(0, at(50, 300), at(50, 460))).after(step(1, at(200, 200), at(200, 100)))
  expect moved.strays() == [1]
}

test "a step's cabinet has to be reached both before and after it, or just before if it leaves" {
  // A person of 61 can't follow it through the gap, to the far side of the wall.
  gap = storeroom([rack(30, 300)], patches: [wall(60, 100, 400, 200)])
  (inward, out) = (step(0, at(30, 300), at(30, 40)), step(0, at(30, 300), at(30, 460)))
  (person, can_follow) = each((0, true), (60, true), (61, false))
  room = Room { ..gap, person }
  expect room.allows(inward, crew) == can_follow and room.allows(out, crew)
  expect room.after(inward).allows(inward.reversed(), crew) == can_follow
  expect room.after(inward).allows(step(0, at(30, 40), at(30, 460)), crew) == can_follow
}
