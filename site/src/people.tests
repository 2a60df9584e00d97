import ./model
import ./sample_rooms { at, measured, rack, storeroom, strewn, wall, weak }

fn reached(start: Room, person: Person) -> List<Bool> {
  start.cabinets.map(it => can_reach(Room { ..start, person }, it))
}

test "a person fits a gap or a door of just their size, odd or even, and no narrower" {
  size = each(20, 40, 41, 99)
  gap = storeroom([rack(300, 50)], patches: [wall(200, 0, 220, 400 - size)])
  expect reached(gap, size) == [true] and reached(gap, size + 1) == [false]
  door = storeroom([rack(300, 50)], door_width: max(size, 40))
  expect reached(door, max(size, 40)) == [true] and reached(door, max(size, 40) + 1) == [false]
}

test "a cabinet is reached from the doorway if 20 cm of it can be touched" {
  (left, is_reached) = each((130, true), (131, false))
  cabinets = [measured("A", 40, 40, 100, (left, 260))]
  expect reached(storeroom(cabinets, width: 300, depth: 300, door_at: 100, door_width: 50), 40)
    == [is_reached]
}

test "a person doesn't slip between two corners that are less than their size apart each way" {
  (apart, is_reached) = each((40, true), (39, false))
  patches = [wall(0, 100, 200, 150), wall(200 + apart, 150 + apart, 400, 250)]
  expect reached(storeroom([rack(50, 40)], patches: patches), 40) == [is_reached]
}

test "a cabinet in the way stops a person, but weak floor doesn't, nor the cabinet that has left" {
  cabinets = [rack(50, 200), rack(50, 40)]
  var corridor =
    storeroom(cabinets, patches: [weak(0, 90, 100, 390, 200)], width: 100, door_width: 60)
  expect reached(corridor, 40) == [true, false]
  corridor.cabinets[0].pose = at(30, 460)
  expect reached(corridor, 40)[1]
}

test "a cabinet is reached just when a walk of whole centimetres gets to it" {
  set_time_limit(120s)
  seed = each(0..160)
  start = Room { ..strewn(seed, 3 + seed % 7), person: 20 + seed * 7 % 61 }
  expect reached(start, start.person) == model.reached(start)
}
