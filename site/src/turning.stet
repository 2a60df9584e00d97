// Why a clear turning circle is enough for a turn. A turning point seldom lies on a whole
// centimetre, so these lemmas take it as (dx, dy) / scale from the centre, for any scale.
import ./geometry { Circle, Rect, Sweep }

pub spec fn is_in_circle(circle: Circle, dx: Int, dy: Int, scale: Int) -> Bool {
  dx * dx + dy * dy <= circle.radius_squared * (scale * scale)
}

// A point on a rectangle's edge isn't in it.
pub spec fn is_in_rect(rect: Rect, x: Int, y: Int, dx: Int, dy: Int, scale: Int) -> Bool {
  (rect.left - x) * scale < dx < (rect.right - x) * scale
    and (rect.top - y) * scale < dy < (rect.bottom - y) * scale
}

pub proof fn squares_keep_order(small: Int, large: Int) {
  require small.abs() <= large.abs()
  claim small * small <= large * large
  claim small.abs() == large.abs() or small * small < large * large
}

// A point of the cabinet is no further from the centre than its corners, at any angle.
pub proof fn stays_in_circle(
  circle: Circle,
  across: Int,
  down: Int,
  px: Int,
  py: Int,
  fine: Int,
  cos: Int,
  sin: Int,
  unit: Int,
) {
  require circle.radius_squared == across * across + down * down
  require px.abs() <= across * fine and py.abs() <= down * fine
  require cos * cos + sin * sin == unit * unit
  claim is_in_circle(circle, px * cos - py * sin, px * sin + py * cos, fine * unit)

  squares_keep_order(px, across * fine)
  squares_keep_order(py, down * fine)
  mul_monotonic(px * px + py * py, circle.radius_squared * (fine * fine), unit * unit)

  // Turning a point leaves it as far from the centre as it was.
  spec dx = px * cos - py * sin
  spec dy = px * sin + py * cos
  prove dx * dx + dy * dy == (px * px + py * py) * (cos * cos + sin * sin)
}

// A point that's between `low` and `high` is further off than the nearer of them.
proof fn is_past_gap(low: Int, high: Int, gap: Int, d: Int, scale: Int) {
  require scale > 0 and low * scale < d < high * scale and gap == max(0, max(low, -high))
  claim gap * gap * (scale * scale) <= d * d
  claim gap == 0 or gap * gap * (scale * scale) < d * d
}

pub proof fn misses_rect(circle: Circle, rect: Rect, dx: Int, dy: Int, scale: Int) {
  require scale > 0 and circle.radius_squared > 0 and is_in_circle(circle, dx, dy, scale)
  claim circle.overlaps(rect) or not is_in_rect(rect, circle.x, circle.y, dx, dy, scale)

  if not circle.overlaps(rect) and is_in_rect(rect, circle.x, circle.y, dx, dy, scale) {
    across = max(0, max(rect.left - circle.x, circle.x - rect.right))
    down = max(0, max(rect.top - circle.y, circle.y - rect.bottom))
    is_past_gap(rect.left - circle.x, rect.right - circle.x, across, dx, scale)
    is_past_gap(rect.top - circle.y, rect.bottom - circle.y, down, dy, scale)
  }
}

// If the circle stops short of a line that's `distance` away, so does each point in it.
pub proof fn stops_short(circle: Circle, distance: Int, dx: Int, dy: Int, scale: Int) {
  require scale > 0 and is_in_circle(circle, dx, dy, scale)
  require distance >= 0 and distance * distance >= circle.radius_squared
  claim dx.abs() <= distance * scale and dy.abs() <= distance * scale

  if dx.abs() > distance * scale { squares_keep_order(distance * scale, dx) }
  if dy.abs() > distance * scale { squares_keep_order(distance * scale, dy) }
}

// The circle covers all of a rectangle whose corners are on it.
pub proof fn holds_rect(circle: Circle, across: Int, down: Int, spot: Rect) {
  require across > 0 and down > 0 and circle.radius_squared == across * across + down * down

  spec gap_x = max(0, max(spot.left - circle.x, circle.x - spot.right))
  spec gap_y = max(0, max(spot.top - circle.y, circle.y - spot.bottom))
  claim if gap_x < across and gap_y < down { circle.overlaps(spot) }
}

// Two circles meet if a point is in one and inside the other. It's (dx, dy) / scale from the
// first's centre, and (ex, ey) / scale from the second's.
pub proof fn circles_meet(a: Circle, b: Circle, dx: Int, dy: Int, ex: Int, ey: Int, scale: Int) {
  require scale > 0 and a.radius_squared > 0
  require ex == dx + (a.x - b.x) * scale and ey == dy + (a.y - b.y) * scale
  require is_in_circle(a, dx, dy, scale) and ex * ex + ey * ey < b.radius_squared * (scale * scale)

  claim Sweep.circle(a).meets(:circle(b))

  spec unit = scale * scale
  spec apart = (a.x - b.x) * (a.x - b.x) + (a.y - b.y) * (a.y - b.y)
  spec to_a = dx * dx + dy * dy
  spec to_b = ex * ex + ey * ey
  spec dot = dx * ex + dy * ey
  spec cross = dx * ey - dy * ex

  // These are the law of cosines, and why no cosine is over 1.
  prove apart * unit == to_a + to_b - 2 * dot and dot * dot + cross * cross == to_a * to_b
  is_under_both_radii(apart, a.radius_squared, b.radius_squared, unit, to_a, to_b, dot)
}

// The triangle inequality, for lengths that are kept squared.
proof fn is_under_both_radii(
  apart: Int,
  a: Int,
  b: Int,
  unit: Int,
  to_a: Int,
  to_b: Int,
  dot: Int,
) {
  require unit > 0 and a > 0 and 0 <= to_a <= a * unit and 0 <= to_b < b * unit
  require apart * unit == to_a + to_b - 2 * dot and dot * dot <= to_a * to_b

  spec spare = apart - a - b
  claim spare < 0 or spare * spare < 4 * a * b

  if spare >= 0 {
    squares_keep_order(spare * unit, 2 * dot)
    mul_monotonic(to_a, a * unit, to_b)
  }
}
