const box = Rect { left: 0, top: 0, right: 100, bottom: 50 }

test "rectangles that only touch don't overlap" {
  expect not box.overlaps(Rect { left: 100, top: 0, right: 120, bottom: 50 })
  expect box.overlaps(Rect { left: 99, top: 49, right: 120, bottom: 60 })
}

test "a circle can pass a corner that its bounding box would hit" {
  // The corner at (100, 50) is 30 across and 40 up from the centre, which makes 50.
  expect not Circle { x: 130, y: 90, radius_squared: 2500 }.overlaps(box)
  expect Circle { x: 130, y: 90, radius_squared: 2501 }.overlaps(box)
}

test "a circle is inside a rectangle until it crosses an edge" {
  expect Circle { x: 25, y: 25, radius_squared: 625 }.is_inside(box)
  expect not Circle { x: 24, y: 25, radius_squared: 625 }.is_inside(box)
  expect not Circle { x: 50, y: 26, radius_squared: 625 }.is_inside(box)
  expect not Circle { x: -500, y: 25, radius_squared: 625 }.is_inside(box)
}

test "two circles that only touch don't meet, even if neither radius is whole" {
  // The radii are 30 and 20 times the root of 2, and the centres are 50 times that apart.
  one = Circle { x: 0, y: 0, radius_squared: 1800 }
  expect not one.meets(Circle { x: 50, y: 50, radius_squared: 800 })
  expect one.meets(Circle { x: 50, y: 50, radius_squared: 801 })
  expect one.meets(Circle { x: 1, y: 0, radius_squared: 4 }) and one.meets(one)
}

test "the gap between two circles is measured exactly, though no length is whole" {
  one = Circle { x: 0, y: 0, radius_squared: each(450, 900, 2500, 45_000) }
  other = Circle { x: 0, y: each(0, 1, 40, 77), radius_squared: each(481, 1600, 3044) }
  radii = F64(one.radius_squared).sqrt() + F64(other.radius_squared).sqrt()
  for x in 0..320 {
    gap = F64(x * x + other.y * other.y).sqrt() - radii
    for cm in 1..=30 {
      expect one.is_nearer_to_circle(Circle { ..other, x }, u8(cm)) == (gap < F64(cm))
    }
  }
}

test "a circle's squares are just those that it overlaps" {
  circle = Circle { x: 3, y: -2, radius_squared: each(1, 2, 450, 625, 626) }
  squares = circle.squares()
  for y in -30..30 {
    for x in -30..30 {
      expect squares.any(it => it.covers(x, y))
        == circle.overlaps(Rect { left: x, top: y, right: x + 1, bottom: y + 1 })
    }
  }
}
