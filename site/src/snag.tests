import ./cabinet { Cabinet }
import ./floor { Patch }
import ./model
import ./sample_rooms { cramped, laden, rack, storeroom, wall, weak }

const crew = Crew {}

test "a cabinet that can be moved is no snag" {
  expect find(storeroom([rack(50, 40), rack(50, 200)], width: 100), crew) is none
  expect find(Room { ..storeroom([rack(50, 40)]), wanted: none }, crew) is none
}

test "the drawing has to make sense first" {
  cabinets = [rack(50, 40), rack(200, 200), rack(250, 200), rack(380, 40), rack(200, 40)]
  expect find(storeroom(cabinets, patches: [wall(220, 0, 240, 20)]), crew) == :clashes([1, 2, 3, 4])
}

test "the wanted cabinet may be the trouble" {
  expect find(storeroom([Cabinet { ..rack(50, 40), is_pinned: true }]), crew) == :pinned
  expect find(storeroom([rack(50, 40, weight: 601)]), crew) == :too_heavy(4)
  expect find(storeroom([rack(50, 40)], patches: [weak(0, 0, 30, 30, 199)]), crew)
    == :weak_underfoot(0)
  expect find(storeroom([rack(50, 40)], door_width: 50), crew) == :narrow_door
}

test "walls are told from weak floor" {
  expect find(storeroom([rack(50, 40)], patches: [wall(0, 200, 350, 210)]), crew) == :walls
  expect find(storeroom([rack(50, 40)], patches: [weak(0, 200, 350, 210, 199)]), crew)
    == :weak_floor
}

test "only the cabinets that can't be moved are blamed" {
  cabinets = [
    rack(50, 40),
    Cabinet { ..rack(50, 130), is_pinned: true },
    rack(50, 220),
    rack(50, 310, weight: 700),
  ]
  expect find(storeroom(cabinets, width: 100), crew) == :held_by([1, 3])
  expect find(storeroom(cabinets, width: 100), Crew { helpers: 4 }) == :held_by([1])
  expect find(storeroom(cabinets, width: 200, door_at: 100), crew) is none
}

test "a cabinet that can't be moved isn't blamed if there's a way round it, however long" {
  // It shuts the aisle along the west wall, and the other way winds to and fro between shelves.
  shelves = each(1, 16, 32, 48)
  var patches: List<Patch> = [wall(40, 40, 50, 1930)]
  for i in 0..shelves {
    (left, right) = if i % 2 == 0 { (50, 1970) } else { (80, 2000) }
    patches.push(wall(left, 40 + 40 * i, right, 50 + 40 * i))
  }

  stuck = Cabinet { ..rack(20, 1000, width: 30, depth: 30), is_pinned: true }
  cabinets = [rack(20, 20, width: 30, depth: 30), stuck]
  winding = storeroom(cabinets, patches: patches, width: 2000, depth: 2000)
  expect model.can_leave(winding) and find(winding, crew) is none
}

test "only the load that can't be moved off weak floor is blamed" {
  cabinets = [rack(50, 40), rack(200, 200, weight: 700), rack(300, 200)]
  strip = storeroom(cabinets, patches: [weak(0, 150, 400, 250, 900)])
  expect find(strip, crew) is none
  var weaker = copy strip
  weaker.floor.patches = [weak(0, 150, 400, 250, 899)]
  expect find(weaker, Crew { helpers: 4 }) == :weighed_down([1, 2], [])
  weaker.cabinets.remove(2)
  expect find(weaker, crew) == :weighed_down([1], [])
  expect find(weaker, Crew { helpers: 4 }) is none
}

// Two of the others are pinned, and two can be moved.
fn half_pinned(seed: Int) -> Room {
  var start = laden(seed, 5)
  start.floor.door.width = 90
  for index, edit it in start.cabinets { (it.is_pinned, it.has_wheels) = (index % 2 == 1, true) }
  start
}

// Whether it could leave if the pinned cabinets were the only others, and some of those were gone.
fn can_pass_pinned(start: Room, gone: [Size]) -> Bool {
  var rest = Room { ..start, cabinets: [start.cabinets[0]] }
  for index, it in start.cabinets {
    if it.is_pinned and not gone.has(index) { rest.cabinets.push(it) }
  }

  model.can_leave(rest)
}

test "something is blamed just when it shuts every way" {
  set_time_limit(120s)
  seed = each(800..1400)
  start = if seed < 1000 { half_pinned(seed) } else { cramped(seed) }
  alone = Room { ..start, cabinets: [start.cabinets[0]] }
  var sound = copy alone
  sound.floor.patches.retain(it => it.ground is :wall)

  found = find(start, crew)
  if can_pass_pinned(start, []) {
    expect found is none
  } else if model.can_leave(alone) {
    named = match found {
      some(:held_by(standing)) => standing
      some(:weighed_down(load, standing)) => load + standing
      else => []
    }

    expect named.all(it => start.cabinets[it].is_pinned) and can_pass_pinned(start, named)
  } else {
    expect found == if model.can_leave(sound) { :weak_floor } else { :walls }
  }
}
