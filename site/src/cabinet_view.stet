// One cabinet, seen from above.
import ./cabinet { Cabinet, Pose }
import ./room { Step }
import ./wording

// What the cabinet has to do with the plan, which gives it its colour.
pub type Role = wanted | shifted | idle

// A pose that needn't be in whole centimetres, so that it can be partway through a step.
pub data Placing { x: F64, y: F64, angle: F64 }

pub fn Placing.of(pose: Pose) -> Placing {
  Placing { x: F64(pose.x), y: F64(pose.y), angle: if pose.is_turned { 90.0 } else { 0.0 } }
}

// Partway through a step, which starts and ends gently. `progress` runs from 0 to 1.
pub fn Placing.along(step: Step, progress: F64) -> Placing {
  (from, to) = (Placing.of(step.from), Placing.of(step.to))
  eased = progress * progress * (3.0 - 2.0 * progress)
  Placing {
    x: from.x + (to.x - from.x) * eased,
    y: from.y + (to.y - from.y) * eased,
    angle: from.angle + (to.angle - from.angle) * eased,
  }
}

pub view CabinetShape(cabinet: Cabinet, index: Size, part: Role, placing: Placing, ...g) {
  (width, depth) = (F64(cabinet.width), F64(cabinet.depth))
  is_sideways = placing.angle > 45.0

  <g class="cabinet" data-part={part} transform="translate({placing.x} {placing.y})" ...>
    <g class="case" transform="rotate({placing.angle})">
      <rect class="body" x={-width / 2.0} y={-depth / 2.0} width={width} height={depth} rx="3"/>
      <FrontPanel width={width} y={depth / 2.0 - 9.0} index={index}/>
      if cabinet.has_wheels {
        for x in [-1, 1] {
          for y in [-1, 1] {
            <circle
              class="wheel"
              cx={F64(x) * (width / 2.0 - 5.5)}
              cy={F64(y) * (depth / 2.0 - 5.5)}
              r="3"
            />
          }
        }
      }
    </g>
    <Label
      cabinet={cabinet}
      index={index}
      across={if is_sideways { cabinet.depth - 8 } else { cabinet.width }}
      down={if is_sideways { cabinet.width } else { cabinet.depth - 8 }}
      transform={if is_sideways { "translate(4 0)" } else { "translate(0 -4)" }}
    />
    if cabinet.is_pinned {
      (x, y) = if is_sideways { (depth, width) } else { (width, depth) }
      <g class="pin" transform="translate({x / 2.0 - 9.0} {9.0 - y / 2.0}) rotate(35)">
        <circle r="10"/>
        <path d="M-3.5 -6H3.5M-2.2 -6V-1L-4.5 2H4.5L2.2 -1V-6M0 2V7"/>
      </g>
    }
  </g>
}

// A row of lamps marks the front. Each cabinet has its own pattern of them lit.
view FrontPanel(width: F64, y: F64, index: Size) {
  lamps = ((width - 24.0) / 5.0).to_int_clamped(1, 18)

  <rect class="front" x={11.0 - width / 2.0} y={y} width={width - 22.0} height="7" rx="1.5"/>
  for lamp in 0..lamps {
    <circle
      class="lamp"
      class.lit={(lamp + 3) * (lamp + index + 2) % 7 < 3}
      cx={F64(2 * lamp - lamps + 1) * 2.5}
      cy={y + 3.5}
      r="1.3"
    />
  }
}

const line_height = 11

// The tag always shows, and then as much of the name and the weight as there's room for.
view Label(cabinet: Cabinet, index: Size, across: Size, down: Size, ...g) {
  all_lines = wording.wrapped(cabinet.name, max(across / 6, 2)) + ["{cabinet.weight} kg"]
  count = min(all_lines.size, max(down - 17, 0) / line_height)
  top = -count * line_height / 2

  <g class="label" ...>
    <text class="tag" y={top}>{wording.tag(index)}</text>
    for i, line in all_lines[..count] key i {
      <text class.weight={i == all_lines.size - 1} y={top + 2 + (i + 1) * line_height}>{line}</text>
    }
  </g>
}
