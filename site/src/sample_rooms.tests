// The rooms that the tests share, and the pieces to build others from.
import random
import ./cabinet { Cabinet, Length, Pose, Spot }
import ./floor { Door, DoorWidth, Floor, Kg, Offset, Patch, Side, Span }
import ./geometry { Cm, Rect }
import ./room { Room, Step }

pub fn at(x: Spot, y: Spot, is_turned: Bool = false) -> Pose { Pose { x, y, is_turned } }

pub fn rack(x: Spot, y: Spot, width: Length = 60, depth: Length = 80, weight: Kg = 200) -> Cabinet {
  Cabinet { name: "Rack", width, depth, weight, pose: at(x, y), home: at(x, y) }
}

// It's placed by its west and north sides, as the page's fields have it.
pub fn measured(name: Str, width: Length, depth: Length, weight: Kg, at: (Int, Int)) -> Cabinet {
  (x, y) = (at.0 + width.ceil_div(2), at.1 + depth.ceil_div(2))
  Cabinet { ..rack(x, y, width: width, depth: depth, weight: weight), name }
}

pub fn wall(left: Cm, top: Cm, right: Cm, bottom: Cm) -> Patch {
  Patch { rect: Rect { left, top, right, bottom }, ground: :wall }
}

pub fn weak(left: Cm, top: Cm, right: Cm, bottom: Cm, limit: Kg) -> Patch {
  Patch { rect: Rect { left, top, right, bottom }, ground: :weak(limit) }
}

// The door is in the south wall, and the first cabinet is the wanted one.
pub fn storeroom(
  cabinets: List<Cabinet>,
  patches: List<Patch> = [],
  width: Span = 400,
  depth: Span = 400,
  door_at: Offset = 0,
  door_width: DoorWidth = 100,
) -> Room {
  door = Door { side: :south, start: door_at, width: door_width }
  Room { floor: Floor { width, depth, door, patches }, cabinets, wanted: 0 }
}

pub fn step(cabinet: Size, from: Pose, to: Pose) -> Step { Step { cabinet, from, to } }

// A corridor with one alcove. The only plan is to push the tape drive into the alcove, take the
// PDP-11 out, and push the tape drive back. They need 3 helpers and 2.
pub fn corridor() -> Room {
  cabinets: List<Cabinet> = [
    Cabinet { ..rack(30, 40, weight: 350), name: "PDP-11" },
    Cabinet { ..rack(30, 200, weight: 150), name: "Tape drive", has_wheels: false },
  ]
  storeroom(
    cabinets,
    patches: [wall(60, 0, 120, 160), wall(60, 240, 120, 400)],
    width: 120,
    door_width: 60,
  )
}

pub const into_alcove = step(1, at(30, 200), at(90, 200))
pub const out_of_corridor = step(0, at(30, 40), at(30, 460))

// B stands in front of the door. The plan rolls it 70 cm west, takes A out, and rolls B back.
pub fn small_room(a: Kg = 300, b: Kg = 120) -> Room {
  cabinets = [measured("A", 76, 76, a, (162, 20)), measured("B", 60, 60, b, (170, 340))]
  storeroom(cabinets, door_at: 160, door_width: 80)
}

// A room of 2 to 3.5 metres each way, with things strewn about it. Some sizes are odd, so that
// edges fall between the lines of the grid.
pub fn strewn(seed: Int, cabinets: Int) -> Room {
  var rng = random.new(seed)
  (width, depth) = (200 + 10 * rng.below(16), 200 + 10 * rng.below(16))
  door = Door {
    side: Side.all[rng.below(4)],
    start: 10 * rng.below(10),
    width: 70 + 10 * rng.below(4),
  }

  var floor = Floor { width, depth, door }
  for _ in 0..rng.below(3) {
    (left, top) = (rng.below(width), rng.below(depth))
    (right, bottom) = (left + 1 + rng.below(40), top + 1 + rng.below(40))
    floor.patches.push(
      if rng.chance(0.5) {
        wall(left, top, right, bottom)
      } else {
        weak(left, top, right, bottom, 250)
      }
    )
  }

  var placed = List<Cabinet>()
  for _ in 0..200 {
    (x, y) = (10 * rng.below(width / 10), 10 * rng.below(depth / 10))
    next = Cabinet {
      ..rack(
        x,
        y,
        width: 45 + rng.below(40),
        depth: 45 + rng.below(40),
        weight: 50 + rng.below(300),
      ),
      has_wheels: placed.is_empty() or rng.chance(0.8),
      is_pinned: not placed.is_empty() and rng.chance(0.1),
    }

    rect = next.footprint()
    is_free = not placed.any(it => it.footprint().overlaps(rect))
      and not floor.patches.any(it => it.rect.overlaps(rect))
    if placed.size < cabinets and is_free and floor.area().holds(rect) { placed.push(next) }
  }

  Room { floor, cabinets: placed, wanted: 0 }
}

// A strewn room with three large weak spots, which may overlap. Each can bear what stands on it,
// and often not one cabinet more.
pub fn laden(seed: Int, cabinets: Int) -> Room {
  var room = strewn(seed, cabinets), rng = random.new(seed + 1)
  for _ in 0..3 {
    (left, top) = (rng.below(room.floor.width - 50), rng.below(room.floor.depth - 50))
    right = min(left + 50 + rng.below(200), room.floor.width)
    bottom = min(top + 50 + rng.below(200), room.floor.depth)
    spot = Rect { left, top, right, bottom }
    load = room.cabinets.filter(it => it.footprint().overlaps(spot)).sum(it => it.weight)
    room.floor.patches.push(weak(left, top, right, bottom, max(load + rng.below(200), 350)))
  }

  room
}

// A small room in which the first cabinet only just fits the door, and may have to turn for it.
// Pinned machines, and thin walls and weak spots, leave it gaps of any size.
pub fn cramped(seed: Int) -> Room {
  var rng = random.new(seed)
  (width, depth) = (120 + 10 * rng.below(9), 120 + 10 * rng.below(9))
  mover = rack(
    40 + 10 * rng.below(width / 10 - 7),
    40 + 10 * rng.below(depth / 10 - 7),
    width: 31 + rng.below(45),
    depth: 31 + rng.below(45),
  )
  opening = min(mover.width, mover.depth).round_up(10)
  start = 10 * rng.below((min(width, depth) - opening) / 10 + 1)
  door = Door { side: Side.all[rng.below(4)], start, width: opening }

  var room = Room { floor: Floor { width, depth, door }, cabinets: [mover], wanted: 0 }
  for _ in 0..2 + rng.below(5) {
    (x, y) = (rng.below(width), rng.below(depth))
    (right, bottom) = (x + 1 + rng.below(12), y + 1 + rng.below(12))
    pinned = rack(x.round_down(10), y.round_down(10), width: 30 + rng.below(12), depth: 30)
    var next = room
    match rng.below(3) {
      0 => next.floor.patches.push(wall(x, y, right, bottom))
      1 => next.floor.patches.push(weak(x, y, right, bottom, 199 + rng.below(2)))
      else => next.cabinets.push(Cabinet { ..pinned, is_pinned: true })
    }

    if next.clashes().is_empty() and not next.is_on_weak_floor(mover) { room = next }
  }

  room
}

// A cramped room whose size and door are off the grid too.
pub fn uneven(seed: Int) -> Room {
  var room = cramped(seed), rng = random.new(seed + 1)
  (room.floor.width, room.floor.depth) =
    (room.floor.width + rng.below(10), room.floor.depth + rng.below(10))
  room.floor.door.start = max(room.floor.door.start - rng.below(10), 0)
  mover = room.cabinets[0]
  tight = max(min(mover.width, mover.depth).round_up(2) + rng.below(3), 40)
  room.floor.door.width = min(tight, room.floor.door.width)
  room
}

// Rows of cabinets in a room of 5 by 4 metres, with about `percent` of the places filled.
pub fn packed(seed: Int, percent: Int) -> Room {
  var rng = random.new(seed)
  var cabinets: List<Cabinet> = [rack(460, 40)]
  for y in 40..400 by 80 {
    for x in 40..500 by 70 {
      if (x, y) != (460, 40) and rng.below(100) < percent {
        cabinets.push(Cabinet {
          ..rack(x, y, depth: 60 + 10 * rng.below(3)),
          is_pinned: rng.chance(0.08),
        })
      }
    }
  }

  storeroom(cabinets, width: 500, door_width: 90)
}

// The same room, full of like cabinets wherever these rows have a letter. The wanted one is in the
// north-east corner, and the others follow in reading order.
pub fn in_rows(rows: [Str]) -> Room {
  var cabinets: List<Cabinet> = [measured("A", 60, 70, 150, (430, 5))]
  for row, letters in rows {
    for column, letter in letters.split(' ').list() {
      if letter != "." and letter != "A" {
        cabinets.push(measured(letter, 60, 70, 150, (10 + 70 * column, 5 + 80 * row)))
      }
    }
  }

  Room { ..storeroom(cabinets, width: 500, door_width: 90), person: 40, margin: 5 }
}

// People can get to the east half only through a gap of 80 cm at the south end of a wall, and C
// stands in that. A can't cross the weak floor until B, in the east half, is off it.
pub fn partitioned() -> Room {
  cabinets = [
    measured("A", 60, 76, 300, (20, 20)),
    measured("B", 60, 60, 120, (300, 170)),
    measured("C", 76, 76, 200, (172, 322)),
  ]
  Room {
    ..storeroom(cabinets, patches: [weak(0, 150, 400, 250, 419), wall(200, 0, 220, 320)]),
    person: 40,
  }
}
