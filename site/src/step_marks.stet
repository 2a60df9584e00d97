// What's drawn on the floor to explain the plan.
import ./floor_view { Box }
import ./room { Room, Step }
import ./walks
import ./wording

// A dotted line along the wanted cabinet's way to the door.
pub view Trail(room: Room, steps: [Step]) {
  own = steps.filter(step => room.wanted == step.cabinet)
  first = own.first() else return
  corners = own.map(step => "{step.to.x},{step.to.y}")

  <polyline class="trail" points="{first.from.x},{first.from.y} {corners.join(" ")}"/>
}

// Outlines of the places that these cabinets have to go back to.
pub view Homes(room: Room, strays: [Size]) {
  for index in strays {
    if room.wanted == index { continue }
    cabinet = room.cabinets[index]
    <Box class="home" rect={cabinet.footprint_at(cabinet.home)} rx="3"/>
    <text class="home-tag" x={cabinet.home.x} y={cabinet.home.y}>{wording.tag(index)}</text>
  }
}

// The floor that a step passes over, and where it ends.
pub view SweptFloor(room: Room, step: Step) {
  mover = room.cabinets[step.cabinet]

  match step.sweep(mover) {
    :lane(lane) => <Box class="swept" rect={lane} rx="3"/>
    :circle(circle) => <circle
      class="swept"
      cx={circle.x}
      cy={circle.y}
      r={F64(circle.radius_squared).sqrt()}
    />
  }
  <Box class="target" rect={mover.footprint_at(step.to)} rx="3"/>
}

// A place to stand for a step, and the walk there from the door.
pub view Walk(room: Room, step: Step) {
  walk = walks.open(room, step.cabinet) else return
  last = walk.last() else return
  half = F64(room.person) / 2.0
  corners = walk.map(place => "{F64(place.x) + half},{F64(place.y) + half}")

  <polyline class="walk" points={corners.join(" ")}/>
  <Box class="stand" rect={last.square(room.person)} rx="3"/>
  <circle class="head" cx={F64(last.x) + half} cy={F64(last.y) + half} r="6"/>
}

pub view Arrow(room: Room, step: Step) {
  mover = room.cabinets[step.cabinet]
  (x, y) = (step.from.x, step.from.y)

  if step.is_turn() {
    // It's drawn clockwise, and mirrored for the other way.
    radius = F64(mover.turning_circle(step.from).radius_squared).sqrt() - 8.0
    mirror = if step.to.is_turned { 1 } else { -1 }
    <path
      class="arrow"
      transform="translate({x} {y}) scale({mirror} 1)"
      d="M0 {-radius}A{radius} {radius} 0 0 1 {radius} 0m-8 -9l8 9l7 -10"
    />
  } else {
    // It's drawn heading east from the cabinet's edge, and rotated into place.
    (across, down) = mover.reach(step.from.is_turned)
    edge = if step.from.y == step.to.y { across } else { down }
    tip = max(step.distance(), edge + 12)
    <path
      class="arrow"
      transform="translate({x} {y}) rotate({floor_view.angle_of(step.heading())})"
      d="M{edge - 6} 0H{tip}m-9 -8l9 8l-9 8"
    />
  }
}
