// Slow, plain answers to whether a cabinet can get out, whether a person can get to it, and how
// tight a step is. They try every whole centimetre, and do their own geometry, so that they share
// no mistake with the search or the rules.
import ./cabinet { Cabinet }
import ./floor { Side }
import ./geometry { Rect }
import ./room { Room, Step }

// An odd size counts as the next even one.
fn half_sizes(cabinet: Cabinet, is_turned: Bool) -> (Int, Int) {
  (a, b) = (cabinet.width.ceil_div(2), cabinet.depth.ceil_div(2))
  if is_turned { (b, a) } else { (a, b) }
}

fn floor_under(cabinet: Cabinet) -> Rect {
  (x, y) = (cabinet.pose.x, cabinet.pose.y)
  (a, b) = half_sizes(cabinet, cabinet.pose.is_turned)
  Rect { left: x - a, top: y - b, right: x + a, bottom: y + b }
}

// What a spot would bear with the first cabinet on it too.
fn load_with_first(start: Room, spot: Rect) -> Int {
  var load: Int = start.cabinets[0].weight
  for cabinet in start.cabinets[1..] {
    it = floor_under(cabinet)
    if it.left < spot.right
        and spot.left < it.right
        and it.top < spot.bottom
        and spot.top < it.bottom {
      load += cabinet.weight
    }
  }

  load
}

// Whether the first cabinet can be pushed and turned out of the door while the rest stay put.
pub fn can_leave(start: Room) -> Bool {
  mover = start.cabinets[0]
  (width, depth, door) = (start.floor.width, start.floor.depth, start.floor.door)
  solid = start.cabinets[1..].map(it => floor_under(it))
    + start.floor.patches
      .filter(it => not (it.ground is :weak(limit) and limit >= load_with_first(start, it.rect)))
      .map(it => it.rect)

  var seen = List.filled(2 * (width + 1) * (depth + 1), false)
  var waiting: List<(Int, Int, Bool)> = [(mover.pose.x, mover.pose.y, mover.pose.is_turned)]
  while waiting.pop() is some((x, y, is_turned)) {
    number = 2 * (y * (width + 1) + x) + if is_turned { 1 } else { 0 }
    if seen[number] { continue }
    seen[number] = true

    (a, b) = half_sizes(mover, is_turned)
    (left, top, right, bottom) = (x - a, y - b, x + a, y + b)
    if left < 0 or top < 0 or right > width or bottom > depth { continue }
    if solid.any(
      it => it.left < right and left < it.right and it.top < bottom and top < it.bottom
    ) {
      continue
    }

    (from, to) = (door.start, door.start + door.width)
    is_in_doorway = match door.side {
      :north => top == 0 and from <= left and right <= to
      :south => bottom == depth and from <= left and right <= to
      :west => left == 0 and from <= top and bottom <= to
      :east => right == width and from <= top and bottom <= to
    }

    if is_in_doorway { return true }
    for (dx, dy) in [(1, 0), (-1, 0), (0, 1), (0, -1)] { waiting.push((x + dx, y + dy, is_turned)) }

    to_wall = min(min(x, width - x), min(y, depth - y))
    is_circle_clear = to_wall.pow(2) >= a * a + b * b and solid.all(it => {
      (x - x.clamp(it.left, it.right)).pow(2) + (y - y.clamp(it.top, it.bottom)).pow(2)
        >= a * a + b * b
    })

    if is_circle_clear { waiting.push((x, y, not is_turned)) }
  }

  false
}

// Whether a person whose north-west corner is here is clear of every wall and cabinet.
pub fn can_stand(start: Room, x: Int, y: Int) -> Bool {
  (width, depth, door, size) =
    (start.floor.width, start.floor.depth, start.floor.door, start.person)
  is_in_line = match door.side {
    :north | :south => door.start <= x and x + size <= door.start + door.width
    :west | :east => door.start <= y and y + size <= door.start + door.width
  }

  for (side, is_past) in [
    (Side.north, y < 0),
    (Side.west, x < 0),
    (Side.south, y + size > depth),
    (Side.east, x + size > width),
  ] {
    if is_past and not (side == door.side and is_in_line) { return false }
  }

  for patch in start.floor.patches {
    if patch.ground is :wall and is_under(patch.rect, x, y, size) { return false }
  }

  for cabinet in start.cabinets {
    it = floor_under(cabinet)
    if is_under(it, x, y, size) and not has_left(start, it) { return false }
  }

  true
}

fn is_under(it: Rect, x: Int, y: Int, size: Int) -> Bool {
  it.left < x + size and x < it.right and it.top < y + size and y < it.bottom
}

fn has_left(start: Room, it: Rect) -> Bool {
  it.right < 0 or it.bottom < 0 or it.left > start.floor.width or it.top > start.floor.depth
}

// Whether a person there is flush against 20 cm of one of this cabinet's sides.
pub fn touches(start: Room, index: Size, x: Int, y: Int) -> Bool {
  (it, size) = (floor_under(start.cabinets[index]), start.person)
  across = min(x + size, it.right) - max(x, it.left)
  down = min(y + size, it.bottom) - max(y, it.top)
  (across == 0 and down >= 20) or (down == 0 and across >= 20)
}

// For each cabinet, whether a person can walk up to it from outside, a centimetre at a time.
pub fn reached(start: Room) -> List<Bool> {
  (width, depth, door) = (start.floor.width, start.floor.depth, start.floor.door)
  var waiting = List.filled_by(door.width, along => match door.side {
    :north => (door.start + along, -120)
    :south => (door.start + along, depth + 20)
    :west => (-120, door.start + along)
    :east => (width + 20, door.start + along)
  })

  var found = List.filled(start.cabinets.size, false)
  var seen = List.filled((width + 141) * (depth + 141), false)
  while waiting.pop() is some((x, y)) {
    if not (-120 <= x <= width + 20 and -120 <= y <= depth + 20) { continue }
    number = (y + 120) * (width + 141) + x + 120
    if seen[number] { continue }
    seen[number] = true
    if not can_stand(start, x, y) { continue }

    for index in 0..found.size {
      if touches(start, index, x, y) { found[index] = true }
    }

    for (dx, dy) in [(1, 0), (-1, 0), (0, 1), (0, -1)] { waiting.push((x + dx, y + dy)) }
  }

  found
}

// A step's smallest gap, if that's under the margin. It looks at each square centimetre round
// about.
pub fn smallest_gap(start: Room, made: Step) -> Int? {
  mover = start.cabinets[made.cabinet]
  (from, to) = (floor_under(mover), floor_under(Cabinet { ..mover, pose: made.to }))
  (left, right) = (min(from.left, to.left), max(from.right, to.right))
  (top, bottom) = (min(from.top, to.top), max(from.bottom, to.bottom))
  radius = F64(from.width().pow(2) + from.depth().pow(2)).sqrt() / 2.0

  // The model of loads takes the first cabinet to be the one that moves.
  var first = start
  first.cabinets.swap(0, made.cabinet)
  solid = first.cabinets[1..].map(it => floor_under(it)).filter(it => not has_left(start, it))
    + start.floor.patches
      .filter(it => not (it.ground is :weak(limit) and limit >= load_with_first(first, it.rect)))
      .map(it => it.rect)

  var smallest: Int = start.margin
  for y in top - 60..bottom + 60 {
    for x in left - 60..right + 60 {
      gap = if made.from.is_turned != made.to.is_turned {
        (dx, dy) = (made.to.x - made.to.x.clamp(x, x + 1), made.to.y - made.to.y.clamp(y, y + 1))
        (F64(dx * dx + dy * dy).sqrt() - radius).floor().to_int_clamped(-999, 999)
      } else if made.from.x == made.to.x {
        if top <= y < bottom { max(left - x - 1, x - right) } else { continue }
      } else {
        if left <= x < right { max(top - y - 1, y - bottom) } else { continue }
      }

      if gap < smallest and (is_outer_wall(start, x, y) or solid.any(it => is_under(it, x, y, 1))) {
        smallest = gap
      }
    }
  }

  if smallest < start.margin { smallest } else { none }
}

fn is_outer_wall(start: Room, x: Int, y: Int) -> Bool {
  (width, depth, door) = (start.floor.width, start.floor.depth, start.floor.door)
  (is_in_door_wall, along) = match door.side {
    :north => (y < 0, x)
    :south => (y >= depth, x)
    :west => (x < 0, y)
    :east => (x >= width, y)
  }

  -20 <= x < width + 20
    and -20 <= y < depth + 20
    and not (0 <= x < width and 0 <= y < depth)
    and not (is_in_door_wall and door.start <= along < door.start + door.width)
}
