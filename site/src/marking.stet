// What a step's mark has to mean, said of each square centimetre of floor, and the proof that it
// does. Nothing here is built into the page.
import ./floor { Floor, Side }
import ./geometry { Rect, Sweep }
import ./margin { Hazard, is_nearer }
import ./room { Margin, Room, Step }
import ./safety { is_outer_wall, weight_with }
import ./turning { squares_keep_order }

pub spec fn is_beyond(floor: Floor, side: Side, x: Int, y: Int) -> Bool {
  match side {
    :north => y < 0
    :east => x >= floor.width
    :south => y >= floor.depth
    :west => x < 0
  }
}

// Whether the square at (x, y) is part of this thing, and the mover has to keep off it.
pub spec fn is_part_of(room: Room, mover: Size, hazard: Hazard, x: Int, y: Int) -> Bool {
  require mover < room.cabinets.size

  match hazard {
    :outer_wall(side) => is_outer_wall(room, x, y) and is_beyond(room.floor, side, x, y)
    :door_frame => is_outer_wall(room, x, y) and is_beyond(room.floor, room.floor.door.side, x, y)
    :inner_wall => any patch in room.floor.patches {
      patch.ground is :wall and patch.rect.covers(x, y)
    }
    :weak_floor => any patch in room.floor.patches {
      patch.ground is :weak(limit)
        and limit < weight_with(room, mover, patch.rect)
        and patch.rect.covers(x, y)
    }
    :cabinet(index) => index != mover
      and room.cabinets.get(index) is some(other)
      and not room.is_out(other)
      and other.footprint().covers(x, y)
  }
}

pub spec fn is_all_part_of(room: Room, mover: Size, hazard: Hazard, rect: Rect) -> Bool {
  require mover < room.cabinets.size

  every x: Int {
    every y: Int {
      not rect.covers(x, y) or is_part_of(room, mover, hazard, x, y)
    }
  }
}

pub spec fn is_kept_off(room: Room, mover: Size, x: Int, y: Int) -> Bool {
  require mover < room.cabinets.size

  is_outer_wall(room, x, y)
    or is_part_of(room, mover, :inner_wall, x, y)
    or is_part_of(room, mover, :weak_floor, x, y)
    or any index, other in room.cabinets {
      index != mover and not room.is_out(other) and other.footprint().covers(x, y)
    }
}

// Whether the step passes less than `cm` from the square at (x, y). For a push, that has to be
// alongside the strip that it sweeps.
pub spec fn passes_within(step: Step, sweep: Sweep, cm: Int, x: Int, y: Int) -> Bool {
  match sweep {
    :lane(lane) if step.from.x == step.to.x =>
      lane.top <= y < lane.bottom and max(lane.left - (x + 1), x - lane.right) < cm
    :lane(lane) => lane.left <= x < lane.right and max(lane.top - (y + 1), y - lane.bottom) < cm
    :circle(circle) => {
      across = max(0, max(x - circle.x, circle.x - (x + 1)))
      down = max(0, max(y - circle.y, circle.y - (y + 1)))
      is_root_within(across * across + down * down, circle.radius_squared, cm)
    }
  }
}

// Whether √far < √near + cm.
pub spec fn is_root_within(far: Int, near: Int, cm: Int) -> Bool {
  spare = far - near - cm * cm
  spare < 0 or spare * spare < 4 * cm * cm * near
}

// That's so however finely the two roots are worked out, as a / scale and b / scale, each rounded
// the way that's against the answer.
pub proof fn it_compares_the_roots(far: Int, near: Int, cm: Int, a: Int, b: Int, scale: Int) {
  require far >= 0 and near >= 0 and cm >= 0 and a >= 0 and b >= 0 and scale > 0

  spec square = scale * scale
  claim if a * a <= far * square and near * square <= b * b and a >= b + cm * scale {
    not is_root_within(far, near, cm)
  }

  claim if far * square <= a * a and b * b <= near * square and a < b + cm * scale {
    is_root_within(far, near, cm)
  }

  // Each case squares both sides, takes `near` and cm² from them, and squares them again.
  spec spare = far - near - cm * cm
  spec scaled = spare * scale
  spec cross = 2 * b * cm
  prove scaled * scaled == spare * spare * square and cross * cross == 4 * cm * cm * (b * b)
  if a * a <= far * square and near * square <= b * b and a >= b + cm * scale {
    prove a * a >= (b + cm * scale) * (b + cm * scale)
    prove scaled * scale >= cross * scale
    prove scaled >= cross >= 0
    squares_keep_order(cross, scaled)
    mul_monotonic(near * square, b * b, 4 * cm * cm)
    prove spare * spare * square >= 4 * cm * cm * near * square
  }

  if far * square <= a * a and b * b <= near * square and a < b + cm * scale and spare >= 0 {
    prove a * a < (b + cm * scale) * (b + cm * scale)
    prove scaled * scale < cross * scale
    prove 0 <= scaled < cross
    squares_keep_order(scaled, cross)
    mul_monotonic(b * b, near * square, 4 * cm * cm)
    prove spare * spare * square < 4 * cm * cm * near * square
  }
}

proof fn nearer_is_still_within(far: Int, near: Int, cm: Int, less_far: Int, more_cm: Int) {
  require near >= 0 and 0 <= cm <= more_cm and less_far <= far and is_root_within(far, near, cm)

  claim is_root_within(less_far, near, more_cm)

  (spare, less_spare) = (far - near - cm * cm, less_far - near - more_cm * more_cm)
  prove cm * cm <= more_cm * more_cm
  mul_monotonic(cm * cm, more_cm * more_cm, near)
  if less_spare >= 0 { prove less_spare * less_spare <= spare * spare }
}

proof fn no_square_is_nearer(
  step: Step,
  sweep: Sweep,
  rect: Rect,
  cm: Margin,
  least: Int,
  x: Int,
  y: Int,
) {
  require rect.covers(x, y) and 0 <= least <= cm and not is_nearer(step, sweep, rect, cm)

  claim not passes_within(step, sweep, least, x, y)

  if sweep is :circle(circle) and passes_within(step, sweep, least, x, y) {
    across = max(0, max(x - circle.x, circle.x - (x + 1)))
    down = max(0, max(y - circle.y, circle.y - (y + 1)))
    less_across = max(0, max(rect.left - circle.x, circle.x - rect.right))
    less_down = max(0, max(rect.top - circle.y, circle.y - rect.bottom))
    prove less_across * less_across <= across * across and less_down * less_down <= down * down
    nearer_is_still_within(
      across * across + down * down,
      circle.radius_squared,
      least,
      less_across * less_across + less_down * less_down,
      cm,
    )
  }
}

// Whether no square of this is nearer than `cm`, or than any less.
pub spec fn stays_off(step: Step, sweep: Sweep, rect: Rect, cm: Int) -> Bool {
  every least in 1..=cm {
    every x: Int {
      every y: Int {
        not (rect.covers(x, y) and passes_within(step, sweep, least, x, y))
      }
    }
  }
}

pub proof fn it_stays_off(step: Step, sweep: Sweep, rect: Rect, cm: Margin) {
  require cm == 0 or not is_nearer(step, sweep, rect, cm)

  claim stays_off(step, sweep, rect, cm)

  prove every least in 1..=cm {
    every x: Int {
      every y: Int {
        if rect.covers(x, y) { not passes_within(step, sweep, least, x, y) }
      }
    }
  } by {
    no_square_is_nearer(step, sweep, rect, cm, least, x, y)
  }
}

pub proof fn some_square_is_that_near(step: Step, sweep: Sweep, rect: Rect, cm: Margin) {
  require is_nearer(step, sweep, rect, cm)

  claim any x: Int {
    any y: Int { rect.covers(x, y) and passes_within(step, sweep, cm, x, y) }
  }

  (aim_x, aim_y) = match sweep {
    :lane(lane) => (Int(lane.left), Int(lane.top))
    :circle(circle) => (Int(circle.x), Int(circle.y))
  }

  (x, y) = (aim_x.clamp(rect.left, rect.right - 1), aim_y.clamp(rect.top, rect.bottom - 1))
  prove rect.covers(x, y) and passes_within(step, sweep, cm, x, y)
}
