// Rectangles and circles on the floor. Every length is a whole number of centimetres, so nothing is
// rounded. x runs east and y runs south, from the room's north-west corner. Shapes that only touch
// along an edge don't overlap.
import json { Json }

pub type Cm = Int where -10_000 <= it <= 10_000

pub data Rect { left: Cm, top: Cm, right: Cm, bottom: Cm } where left < right and top < bottom
Rect is Json

pub fn Rect.width(self) -> Int { @right - @left }
pub fn Rect.depth(self) -> Int { @bottom - @top }

// Whether the square centimetre whose north-west corner is at (x, y) is part of this.
pub fn Rect.covers(self, x: Int, y: Int) -> Bool { @left <= x < @right and @top <= y < @bottom }

pub fn Rect.overlaps(self, other: Rect) -> Bool {
  // They overlap just when some square is in both.
  spec x = max(@left, other.left)
  spec y = max(@top, other.top)
  claim if result { @covers(x, y) and other.covers(x, y) }
  claim result or every a: Int {
    every b: Int { not (@covers(a, b) and other.covers(a, b)) }
  }

  @left < other.right and other.left < @right and @top < other.bottom and other.top < @bottom
}

pub fn Rect.holds(self, other: Rect) -> Bool {
  @left <= other.left and other.right <= @right and @top <= other.top and other.bottom <= @bottom
}

// The smallest rectangle that holds both.
pub fn Rect.joined(self, other: Rect) -> Rect {
  claim result.holds(self) and result.holds(other)

  Rect {
    left: min(@left, other.left),
    top: min(@top, other.top),
    right: max(@right, other.right),
    bottom: max(@bottom, other.bottom),
  }
}

// Whether they overlap, or share some of an edge. Meeting at a corner isn't enough.
pub fn Rect.adjoins(self, other: Rect) -> Bool {
  if @bottom < other.top or other.bottom < @top or @right < other.left or other.right < @left {
    return false
  }

  (@top < other.bottom and other.top < @bottom) or (@left < other.right and other.left < @right)
}

pub spec fn any_covers(rects: [Rect], x: Int, y: Int) -> Bool {
  any rect in rects { rect.covers(x, y) }
}

// What's left of these rectangles once a hole is cut in them.
pub fn without(rects: [Rect], hole: Rect) -> List<Rect> {
  claim every x: Int {
    every y: Int {
      any_covers(result, x, y) == (any_covers(rects, x, y) and not hole.covers(x, y))
    }
  }

  var left = List<Rect>()
  for rect in rects {
    if not rect.overlaps(hole) {
      left.push(rect)
      continue
    }

    beside = Rect { ..rect, top: max(rect.top, hole.top), bottom: min(rect.bottom, hole.bottom) }
    if rect.top < hole.top { left.push(Rect { ..rect, bottom: hole.top }) }
    if hole.bottom < rect.bottom { left.push(Rect { ..rect, top: hole.bottom }) }
    if rect.left < hole.left { left.push(Rect { ..beside, right: hole.left }) }
    if hole.right < rect.right { left.push(Rect { ..beside, left: hole.right }) }
  }

  left
}

// Four walls of this thickness, which fit tightly round it.
pub fn Rect.walls(self, thickness: Cm) -> List<Rect> {
  around = Rect {
    left: @left - thickness,
    top: @top - thickness,
    right: @right + thickness,
    bottom: @bottom + thickness,
  }

  [
    Rect { ..around, bottom: @top },
    Rect { ..around, top: @bottom },
    Rect { ..around, right: @left },
    Rect { ..around, left: @right },
  ]
}

// The radius is kept squared, since that of a rectangle's corner is seldom a whole number.
pub data Circle { x: Cm, y: Cm, radius_squared: u32 }

// How far it reaches east and west of its centre, rounded up, on a line that's `down` from there.
pub fn Circle.reach(self, down: Int) -> Int {
  squared = Int(@radius_squared) - down * down
  if squared <= 0 { 0 } else { (squared - 1).isqrt() + 1 }
}

pub fn Circle.radius(self) -> Int { @reach(0) }

// Rectangles that between them cover just the square centimetres that it overlaps.
pub fn Circle.squares(self) -> List<Rect> {
  List.filled_by(@radius(), down => {
    across = @reach(down)
    Rect { left: @x - across, top: @y - down - 1, right: @x + across, bottom: @y + down + 1 }
  })
}

// How far `at` is from the nearest point between `low` and `high`.
fn gap(at: Cm, low: Cm, high: Cm) -> Int { max(0, max(low - at, at - high)) }

pub fn Circle.overlaps(self, rect: Rect) -> Bool {
  across = gap(@x, rect.left, rect.right)
  down = gap(@y, rect.top, rect.bottom)
  across * across + down * down < @radius_squared
}

// Whether the centres are nearer than the two radii. Those are all square roots, so each side is
// squared twice.
fn Circle.meets(self, other: Circle) -> Bool {
  (across, down) = (@x - other.x, @y - other.y)
  spare = i128(across * across + down * down - Int(@radius_squared) - Int(other.radius_squared))
  spare < 0 or spare * spare < 4 * i128(@radius_squared) * other.radius_squared
}

// Whether there's less than `cm` between the two. The distance from the centre and the radius are
// both square roots, so each side of `distance < radius + cm` is squared twice.
pub fn Circle.is_nearer(self, rect: Rect, cm: u8) -> Bool {
  across = gap(@x, rect.left, rect.right)
  down = gap(@y, rect.top, rect.bottom)
  spare = across * across + down * down - Int(@radius_squared) - Int(cm) * cm
  spare < 0 or spare * spare < 4 * Int(cm) * cm * @radius_squared
}

// The same for another circle. There are three roots in `distance < radius + radius + cm`, so each
// side is squared three times.
pub fn Circle.is_nearer_to_circle(self, other: Circle, cm: u8) -> Bool {
  (across, down) = (@x - other.x, @y - other.y)
  (apart, clear) = (i128(across * across + down * down), i128(cm) * cm)
  radii = i128(@radius_squared) * other.radius_squared
  spare = apart + clear - @radius_squared - other.radius_squared
  if apart < clear or spare < 0 { return true }

  rest = spare * spare - 4 * clear * apart - 4 * radii
  rest < 0 or rest * rest < 64 * clear * apart * radii
}

pub fn Circle.is_inside(self, rect: Rect) -> Bool {
  nearest_edge = min(min(@x - rect.left, rect.right - @x), min(@y - rect.top, rect.bottom - @y))
  nearest_edge >= 0 and nearest_edge * nearest_edge >= @radius_squared
}

// All the floor that a cabinet passes over in one step.
pub type Sweep = lane(Rect) | circle(Circle)

// The smallest rectangle that holds it.
pub fn Sweep.bounds(self) -> Rect {
  match self {
    :lane(lane) => lane
    :circle(circle) => {
      (x, y, radius) = (circle.x, circle.y, circle.radius())
      Rect { left: x - radius, top: y - radius, right: x + radius, bottom: y + radius }
    }
  }
}

pub fn Sweep.overlaps(self, rect: Rect) -> Bool {
  match self {
    :lane(lane) => lane.overlaps(rect)
    :circle(circle) => circle.overlaps(rect)
  }
}

// Whether some floor is in both.
pub fn Sweep.meets(self, other: Sweep) -> Bool {
  match (self, other) {
    (_, :lane(lane)) => @overlaps(lane)
    (:lane(lane), _) => other.overlaps(lane)
    (:circle(one), :circle(another)) => one.meets(another)
  }
}

pub fn Sweep.is_inside(self, rect: Rect) -> Bool {
  match self {
    :lane(lane) => rect.holds(lane)
    :circle(circle) => circle.is_inside(rect)
  }
}
