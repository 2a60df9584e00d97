// A slow, plain answer to whether a cabinet can get out. It tries every whole centimetre, and does
// its own geometry, so that it shares no mistake with the search or the rules.
import ./cabinet { Cabinet }
import ./geometry { Rect }
import ./room { Room }

// An odd size counts as the next even one.
fn half_sizes(cabinet: Cabinet, is_turned: Bool) -> (Int, Int) {
  (a, b) = (cabinet.width.ceil_div(2), cabinet.depth.ceil_div(2))
  if is_turned { (b, a) } else { (a, b) }
}

fn floor_under(cabinet: Cabinet) -> Rect {
  (x, y) = (cabinet.pose.x, cabinet.pose.y)
  (a, b) = half_sizes(cabinet, cabinet.pose.is_turned)
  Rect { left: x - a, top: y - b, right: x + a, bottom: y + b }
}

// What a spot would bear with the first cabinet on it too.
fn load_with_first(start: Room, spot: Rect) -> Int {
  var load: Int = start.cabinets[0].weight
  for cabinet in start.cabinets[1..] {
    it = floor_under(cabinet)
    if it.left < spot.right
        and spot.left < it.right
        and it.top < spot.bottom
        and spot.top < it.bottom {
      load += cabinet.weight
    }
  }

  load
}

// Whether the first cabinet can be pushed and turned out of the door while the rest stay put.
pub fn can_leave(start: Room) -> Bool {
  mover = start.cabinets[0]
  (width, depth, door) = (start.floor.width, start.floor.depth, start.floor.door)
  solid = start.cabinets[1..].map(it => floor_under(it))
    + start.floor.patches
      .filter(it => not (it.ground is :weak(limit) and limit >= load_with_first(start, it.rect)))
      .map(it => it.rect)

  var seen = List.filled(2 * (width + 1) * (depth + 1), false)
  var waiting: List<(Int, Int, Bool)> = [(mover.pose.x, mover.pose.y, mover.pose.is_turned)]
  while waiting.pop() is some((x, y, is_turned)) {
    number = 2 * (y * (width + 1) + x) + if is_turned { 1 } else { 0 }
    if seen[number] { continue }
    seen[number] = true

    (a, b) = half_sizes(mover, is_turned)
    (left, top, right, bottom) = (x - a, y - b, x + a, y + b)
    if left < 0 or top < 0 or right > width or bottom > depth { continue }
    if solid.any(
      it => it.left < right and left < it.right and it.top < bottom and top < it.bottom
    ) {
      continue
    }

    (from, to) = (door.start, door.start + door.width)
    is_in_doorway = match door.side {
      :north => top == 0 and from <= left and right <= to
      :south => bottom == depth and from <= left and right <= to
      :west => left == 0 and from <= top and bottom <= to
      :east => right == width and from <= top and bottom <= to
    }

    if is_in_doorway { return true }
    for (dx, dy) in [(1, 0), (-1, 0), (0, 1), (0, -1)] { waiting.push((x + dx, y + dy, is_turned)) }

    to_wall = min(min(x, width - x), min(y, depth - y))
    is_circle_clear = to_wall.pow(2) >= a * a + b * b and solid.all(it => {
      (x - x.clamp(it.left, it.right)).pow(2) + (y - y.clamp(it.top, it.bottom)).pow(2)
        >= a * a + b * b
    })

    if is_circle_clear { waiting.push((x, y, not is_turned)) }
  }

  false
}
