// What a press and a drag on the drawing do to it.
import ./floor { Patch, grid }
import ./geometry { Rect }
import ./room { Room }
import ./sketch { Thing, snap }

pub table Tool | label: Str   | hint: Str {
  select       | "Move"       | "Drag a cabinet, a wall, a weak spot or the door, or pick one to edit it."
  cabinet      | "Cabinet"    | "Drag out a cabinet, or click for a standard rack."
  wall         | "Wall"       | "Drag out a wall, a pillar or fixed shelves."
  weak         | "Weak floor" | "Drag over floor that can't take much weight."
}

// In centimetres. It may be outside the room.
pub data Point { x: Int, y: Int }

pub type Grip = carry(Thing) | stretch(patch: Size) | draw(Tool)

// `to` is none until the pointer has gone far enough that it isn't just a shaky click.
pub data Drag { grip: Grip, from: Point, to: Point? = none }

// How far from a picked patch's south-east corner a press still takes hold of that corner.
pub const handle_reach = 8

pub fn grip_at(room: Room, tool: Tool, picked: Thing?, at: Point) -> Grip? {
  if tool != :select { return :draw(tool) }
  if picked is some(:patch(index)) and room.floor.patches.get(index) is some(patch) {
    distance = max((at.x - patch.rect.right).abs(), (at.y - patch.rect.bottom).abs())
    if distance <= handle_reach { return :stretch(index) }
  }

  :carry(try sketch.thing_at(room, at.x, at.y))
}

// The room as it would be if the drag ended now, and the thing that it changed. It's none if a
// cabinet was being drawn, and the room can hold no more.
pub fn Drag.outcome(self, room: Room) -> (Room, Thing)? {
  match (@grip, @to) {
    (:carry(thing), none) => (room, thing)
    (:carry(:door), some(to)) => (sketch.with_door_near(room, to.x, to.y), :door)
    (:carry(thing), some(to)) =>
      (sketch.shifted(room, thing, to.x - @from.x, to.y - @from.y), thing)
    (:stretch(index), none) => (room, :patch(index))
    (:stretch(index), some(to)) => {
      patch = room.floor.patches[index]
      rect = between(room, Point { x: patch.rect.left, y: patch.rect.top }, to)
      (sketch.with_patch(room, index, Patch { ..patch, rect }), :patch(index))
    }
    (:draw(tool), none) => {
      (width, depth) = usual_size(tool)
      added(
        room,
        tool,
        sketch.fitted(
          room.floor,
          snap(@from.x - width / 2),
          snap(@from.y - depth / 2),
          width,
          depth,
        ),
      )
    }
    (:draw(tool), some(to)) => added(room, tool, between(room, @from, to))
  }
}

// Adds the tool's thing with no pointer, in the first place that's free.
pub fn added_anywhere(room: Room, tool: Tool) -> (Room, Thing)? {
  (width, depth) = usual_size(tool)
  added(room, tool, sketch.free_spot(room, width, depth))
}

table usual_size(tool: Tool) -> (Int, Int) {
  :wall => (40, 40)
  :weak => (100, 100)
  else  => (60, 80)
}

fn added(room: Room, tool: Tool, rect: Rect) -> (Room, Thing)? {
  match tool {
    :cabinet => sketch.with_new_cabinet(room, rect)
    :wall => sketch.with_new_patch(room, rect, :wall)
    :weak => sketch.with_new_patch(room, rect, :weak(100))
    :select => none
  }
}

// The part of the room that's between two opposite corners.
fn between(room: Room, a: Point, b: Point) -> Rect {
  floor = room.floor
  (left, right) =
    (snap(min(a.x, b.x)).clamp(0, floor.width), snap(max(a.x, b.x)).clamp(0, floor.width))
  (top, bottom) =
    (snap(min(a.y, b.y)).clamp(0, floor.depth), snap(max(a.y, b.y)).clamp(0, floor.depth))
  sketch.fitted(floor, left, top, max(right - left, grid), max(bottom - top, grid))
}
