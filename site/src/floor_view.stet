// The walls, the door and the weak spots, as parts of an SVG whose unit is the centimetre.
import ./floor { Floor, Patch, Side, wall_thickness }
import ./geometry { Rect }

pub view Box(rect: Rect, ...rect) {
  <rect x={rect.left} y={rect.top} width={rect.width()} height={rect.depth()} .../>
}

pub view Shell(floor: Floor) {
  <defs>
    <pattern id="tiles" width="50" height="50" patternUnits="userSpaceOnUse">
      <path class="tile-line" d="M50 0V50H0"/>
    </pattern>
    <pattern
      id="stripes"
      width="14"
      height="14"
      patternUnits="userSpaceOnUse"
      patternTransform="rotate(45)"
    >
      <rect class="stripe" width="7" height="14"/>
    </pattern>
  </defs>
  <Box class="outer-wall" rect={floor.outline()} rx="4"/>
  <Box class="boards" rect={floor.area()}/>
  <Box class="tiles" rect={floor.area()}/>
  <Measures floor={floor}/>
  <Doorway floor={floor}/>
}

// These are written on the walls, and slide along to leave the door clear.
view Measures(floor: Floor) {
  door = floor.door
  middle = floor.width / 2
  is_in_doorway = door.side == :north and door.start - 70 < middle < door.start + door.width + 70
  beside_door = if door.start > 130 { door.start - 70 } else { door.start + door.width + 70 }

  <text
    class="measure"
    x={if is_in_doorway { beside_door } else { middle }}
    y={-wall_thickness / 2}
  >
    "North · {F64(floor.width) / 100.0} × {F64(floor.depth) / 100.0} m"
  </text>
}

// The rotation that takes something that points east to point at this side.
pub table angle_of(side: Side) -> Int {
  :east  => 0
  :south => 90
  :west  => 180
  :north => 270
}

view Doorway(floor: Floor) {
  gap = floor.doorway()
  side = floor.door.side
  (x, y) = ((gap.left + gap.right) / 2, (gap.top + gap.bottom) / 2)

  // The label stands beside the way out, toward the middle of the wall.
  beside_x = if x < floor.width / 2 { gap.right + 26 } else { gap.left - 26 }
  beside_y = if y < floor.depth / 2 { gap.bottom + 20 } else { gap.top - 20 }
  (label_x, label_y) = match side {
    :north => (beside_x, y - 32)
    :east => (x + 38, beside_y)
    :south => (beside_x, y + 32)
    :west => (x - 38, beside_y)
  }

  <Box class="doorway" rect={gap}/>
  <path
    class="door-arrow"
    d="M-4 -9L5 0L-4 9"
    transform="translate({x} {y}) rotate({angle_of(side)})"
  />
  <text class="door-label" x={label_x} y={label_y - 8}>"Door"</text>
  <text class="door-width" x={label_x} y={label_y + 8}>"{floor.door.width} cm"</text>
}

pub view PatchShape(patch: Patch) {
  rect = patch.rect

  match patch.ground {
    :wall => <Box class="wall" rect={rect}/>
    :weak(limit) => {
      <Box class="weak" rect={rect}/>
      <text class="limit" x={(rect.left + rect.right) / 2} y={(rect.top + rect.bottom) / 2}>
        "max {limit} kg"
      </text>
    }
  }
}
