// Edits to the drawing. Each takes a room and returns the changed one. They keep things inside the
// walls, but let them overlap, which the page points out and doesn't plan for. None moves a
// cabinet's home, since only the job knows which are parked.
import ./cabinet { Cabinet, Pose }
import ./floor { Door, DoorWidth, Floor, Ground, Patch, Side, Span, grid, wall_length }
import ./geometry { Cm, Rect }
import ./room { Room, max_cabinets }

pub type Thing = cabinet(Size) | patch(Size) | door

// What a position is rounded to. Only one that's typed in is taken to the centimetre.
type Pitch = Int where it == 1 or it == grid

pub fn snap(length: Int, pitch: Pitch = grid) -> Int {
  (length + pitch / 2).floor_div(pitch) * pitch
}

// Returns none if the thing is no longer there.
pub fn rect_of(room: Room, thing: Thing) -> Rect? {
  match thing {
    :cabinet(index) => room.cabinets.get(index)?.footprint()
    :patch(index) => room.floor.patches.get(index)?.rect
    :door => room.floor.doorway()
  }
}

// Whatever is drawn on top.
pub fn thing_at(room: Room, x: Int, y: Int) -> Thing? {
  if room.cabinets.find_last_where(it => it.footprint().covers(x, y)) is some(index) {
    return :cabinet(index)
  }

  if room.floor.patches.find_last_where(it => it.rect.covers(x, y)) is some(index) {
    return :patch(index)
  }

  if room.floor.doorway().covers(x, y) { :door } else { none }
}

// The nearest place to `at` where something of this reach is between 0 and `span`. It may be off
// the grid already, so it stays where it `was` unless it's being moved or no longer fits.
fn kept_in(at: Int, reach: Int, span: Span, was: Int, pitch: Pitch) -> Int {
  if at == was and reach <= at <= span - reach { return at }

  inset = reach.ceil_div(pitch) * pitch
  if 2 * inset > span { span / 2 } else { snap(at, pitch: pitch).clamp(inset, span - inset) }
}

fn placed(
  cabinet: Cabinet,
  floor: Floor,
  x: Int,
  y: Int,
  is_turned: Bool = false,
  pitch: Pitch = grid,
) -> Cabinet {
  // It's never put in an outer wall if the room is big enough for it.
  spec rect = result.footprint()
  claim if rect.width() <= floor.width and rect.depth() <= floor.depth { floor.area().holds(rect) }

  (across, down) = cabinet.reach(is_turned)
  pose = Pose {
    x: kept_in(x, across, floor.width, cabinet.pose.x, pitch),
    y: kept_in(y, down, floor.depth, cabinet.pose.y, pitch),
    is_turned,
  }

  Cabinet { ..cabinet, pose }
}

fn settled(cabinet: Cabinet, floor: Floor) -> Cabinet {
  placed(cabinet, floor, cabinet.pose.x, cabinet.pose.y, is_turned: cabinet.pose.is_turned)
}

// Replaces a cabinet with an edited one, which is nudged off the wall if it has grown into that.
pub fn with_cabinet(take room: Room, index: Size, cabinet: Cabinet) -> Room {
  spec before = old room
  spec stored = result.cabinets[index]
  claim result.floor == before.floor and result.wanted == before.wanted
  claim result.cabinets == before.cabinets.with_item_at(index, stored)

  // One that's inside the walls isn't shifted, wherever a step has left it. Nor is one that's clear
  // of them outside, or one that covers just the floor that it did.
  claim if before.floor.area().holds(cabinet.footprint()) { stored == cabinet }
  claim if before.is_out(before.cabinets[index]) and before.is_out(cabinet) { stored == cabinet }
  claim if cabinet.footprint() == before.cabinets[index].footprint() { stored == cabinet }

  // A cabinet that has left stays out, unless it's moved.
  claim if before.is_out(before.cabinets[index]) and cabinet.pose == before.cabinets[index].pose {
    result.is_out(stored)
  }

  was = room.cabinets[index]
  room.cabinets[index] = if room.is_out(was)
      and (cabinet.pose == was.pose or room.is_out(cabinet)) {
    kept_out(cabinet, room.floor.outline())
  } else if cabinet.footprint() == was.footprint() {
    cabinet
  } else {
    settled(cabinet, room.floor)
  }

  room
}

// A cabinet that has left and then grown into the building is moved on, away from the wall.
fn kept_out(take cabinet: Cabinet, building: Rect) -> Cabinet {
  if not cabinet.footprint().overlaps(building) { return cabinet }

  (across, down) = cabinet.reach(cabinet.pose.is_turned)
  if cabinet.pose.x < building.left {
    cabinet.pose.x = building.left - across
  } else if cabinet.pose.x > building.right {
    cabinet.pose.x = building.right + across
  } else if cabinet.pose.y < building.top {
    cabinet.pose.y = building.top - down
  } else {
    cabinet.pose.y = building.bottom + down
  }

  cabinet
}

// Every move or turn of one cabinet in the drawing goes through here.
fn with_centre(
  take room: Room,
  index: Size,
  x: Int,
  y: Int,
  is_turned: Bool = false,
  pitch: Pitch = grid,
) -> Room {
  // One that has left comes back only by being put in the room.
  if room.is_out(room.cabinets[index]) and not room.floor.area().covers(x, y) { return room }
  room.cabinets[index] =
    placed(room.cabinets[index], room.floor, x, y, is_turned: is_turned, pitch: pitch)
  room
}

pub fn turned(room: Room, index: Size) -> Room {
  claim if room.is_out(room.cabinets[index]) { result == room }

  pose = room.cabinets[index].pose
  with_centre(room, index, pose.x, pose.y, is_turned: not pose.is_turned)
}

// The rectangle nearest to this one that's inside the room.
pub fn fitted(floor: Floor, left: Int, top: Int, width: Int, depth: Int) -> Rect {
  (across, down) = (width.clamp(1, floor.width), depth.clamp(1, floor.depth))
  (x, y) = (left.clamp(0, floor.width - across), top.clamp(0, floor.depth - down))
  Rect { left: x, top: y, right: x + across, bottom: y + down }
}

pub fn with_patch(take room: Room, index: Size, patch: Patch) -> Room {
  room.floor.patches[index] = patch
  room
}

// Gives a wall or a weak spot the size that it was measured to be.
pub fn with_size(room: Room, index: Size, width: Int, depth: Int) -> Room {
  claim if 1 <= width <= room.floor.width and 1 <= depth <= room.floor.depth {
    rect_of(result, :patch(index)) is some(now) and (now.width(), now.depth()) == (width, depth)
  }

  patch = room.floor.patches[index]
  rect = fitted(room.floor, patch.rect.left, patch.rect.top, width, depth)
  with_patch(room, index, Patch { ..patch, rect })
}

// The door nearest to this one that fits in a room of this size.
fn fitted_door(
  side: Side,
  start: Int,
  width: DoorWidth,
  room_width: Span,
  room_depth: Span,
) -> Door {
  length = wall_length(side, room_width, room_depth)
  Door { side, start: start.clamp(0, length - min(width, length)), width: min(width, length) }
}

pub fn with_door(room: Room, side: Side, start: Int, width: DoorWidth) -> Room {
  // A door that fits is kept exactly.
  claim if 0 <= start <= wall_length(side, room.floor.width, room.floor.depth) - width {
    (result.floor.door.side, result.floor.door.start, result.floor.door.width)
      == (side, start, width)
  }

  door = fitted_door(side, start, width, room.floor.width, room.floor.depth)
  Room { ..room, floor: Floor { ..room.floor, door } }
}

// The door stays where it is if that wall is too short for it.
pub fn with_door_in(room: Room, side: Side, start: Int) -> Room {
  spec door = result.floor.door
  claim door.width == room.floor.door.width
  claim if 0 <= start <= wall_length(side, room.floor.width, room.floor.depth) - door.width {
    door.side == side and door.start == start
  }

  if not room.floor.can_have_door(side) { return room }
  with_door(room, side, start, room.floor.door.width)
}

// Centres the door on the nearest part of the outer wall.
pub fn with_door_near(room: Room, x: Int, y: Int) -> Room {
  claim result.floor.door.width == room.floor.door.width

  floor = room.floor
  gaps: List<(Side, Int)> = [
    (:north, y),
    (:east, floor.width - x),
    (:south, floor.depth - y),
    (:west, x),
  ]
  (side, _) = gaps.min_by(it => it.1) else panic("there are four walls")
  along = if side is :north | :south { x } else { y }
  with_door_in(room, side, snap(along - floor.door.width / 2))
}

pub fn shifted(take room: Room, thing: Thing, dx: Int, dy: Int, pitch: Pitch = grid) -> Room {
  // A cabinet that has left stays where it is, unless this puts its centre in the room.
  claim if thing is :cabinet(moved)
      and (old room).cabinets.get(moved) is some(was)
      and (old room).is_out(was)
      and not (old room).floor.area().covers(was.pose.x + dx, was.pose.y + dy) {
    result == old room
  }

  // Moving a thing never changes its size. Only a file could hold a patch that's larger than its
  // room.
  claim if rect_of(old room, thing) is some(was)
      and (thing is not :patch(_)
        or (was.width() <= (old room).floor.width and was.depth() <= (old room).floor.depth)) {
    rect_of(result, thing) is some(now) and (now.width(), now.depth()) == (was.width(), was.depth())
  }

  match thing {
    :cabinet(index) => {
      pose = room.cabinets[index].pose
      with_centre(room, index, pose.x + dx, pose.y + dy, is_turned: pose.is_turned, pitch: pitch)
    }
    :patch(index) => {
      rect = room.floor.patches[index].rect
      (left, top) = (rect.left + snap(dx, pitch: pitch), rect.top + snap(dy, pitch: pitch))
      room.floor.patches[index].rect = fitted(room.floor, left, top, rect.width(), rect.depth())
      room
    }
    :door => {
      door = room.floor.door
      with_door_in(room, door.side, door.start + if door.side is :north | :south { dx } else { dy })
    }
  }
}

// Puts a thing's north-west corner where it was measured to be.
pub fn with_corner(room: Room, thing: Thing, left: Cm, top: Cm) -> Room {
  // If it fits there, it goes exactly there.
  claim if thing != :door
      and rect_of(room, thing) is some(was)
      and 0 <= left <= room.floor.width - was.width()
      and 0 <= top <= room.floor.depth - was.depth() {
    rect_of(result, thing) is some(now)
      and (now.left, now.top, now.width(), now.depth()) == (left, top, was.width(), was.depth())
  }

  rect = rect_of(room, thing) else return room
  shifted(room, thing, left - rect.left, top - rect.top, pitch: 1)
}

// Whatever would be left outside a smaller room is brought inside it, unless it has left.
pub fn resized(room: Room, width: Span, depth: Span) -> Room {
  // It's just that size, and a door or a patch that still fits is just as it was.
  spec door = room.floor.door
  claim result.floor.width == width and result.floor.depth == depth
  claim if door.start + door.width <= wall_length(door.side, width, depth) {
    result.floor.door == door
  }

  claim result.floor.patches.size == room.floor.patches.size
  claim every index, patch in room.floor.patches {
    not result.floor.area().holds(patch.rect) or result.floor.patches[index] == patch
  }

  old_door = room.floor.door
  var floor = Floor {
    width,
    depth,
    door: fitted_door(old_door.side, old_door.start, old_door.width, width, depth),
  }

  for patch in room.floor.patches {
    rect = fitted(floor, patch.rect.left, patch.rect.top, patch.rect.width(), patch.rect.depth())
    floor.patches.push(Patch { ..patch, rect })
  }

  cabinets = room.cabinets.map(it => if room.is_out(it) { it } else { settled(it, floor) })
  Room { ..room, floor, cabinets }
}

pub fn without(take room: Room, thing: Thing) -> Room {
  match thing {
    :cabinet(index) => {
      if room.wanted is some(wanted) and wanted >= index {
        room.wanted = if wanted == index { none } else { wanted - 1 }
      }

      room.cabinets.remove(index)
    }
    :patch(index) => room.floor.patches.remove(index)
    :door => {}
  }

  room
}

// Returns none if the room can hold no more.
pub fn with_new_cabinet(take room: Room, rect: Rect) -> (Room, Thing)? {
  if room.cabinets.size == max_cabinets { return none }

  var number = room.cabinets.size + 1
  while room.cabinets.any(it => it.name == "Cabinet {number}") { number += 1 }
  origin = Pose { x: 0, y: 0 }
  cabinet = Cabinet {
    name: "Cabinet {number}",
    width: rect.width().clamp(30, 300),
    depth: rect.depth().clamp(30, 300),
    weight: 150,
    pose: origin,
    home: origin,
  }

  pose =
    placed(cabinet, room.floor, (rect.left + rect.right) / 2, (rect.top + rect.bottom) / 2).pose
  room.cabinets.push(Cabinet { ..cabinet, pose, home: pose })
  (room, :cabinet(room.cabinets.size - 1))
}

pub fn with_new_patch(take room: Room, rect: Rect, ground: Ground) -> (Room, Thing) {
  room.floor.patches.push(Patch { rect, ground })
  (room, :patch(room.floor.patches.size - 1))
}

// The first place of this size that has nothing on it, or else the corner.
pub fn free_spot(room: Room, width: Int, depth: Int) -> Rect {
  for top in 0..=room.floor.depth - depth by grid {
    for left in 0..=room.floor.width - width by grid {
      rect = fitted(room.floor, left, top, width, depth)
      is_taken = room.floor.patches.any(it => it.rect.overlaps(rect))
        or room.cabinets.any(it => it.footprint().overlaps(rect))
      if not is_taken { return rect }
    }
  }

  fitted(room.floor, 0, 0, width, depth)
}
