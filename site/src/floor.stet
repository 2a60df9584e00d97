// The parts of a storeroom that stay where they are: its walls, its door and its weak spots.
import json { Json }
import ./geometry { Rect }

// Dragging works on a grid of this many centimetres, though what's typed may fall between its
// lines.
pub const grid = 10

pub const wall_thickness = 20

pub type Span = Int where 100 <= it <= 2000, "A room is 100 to 2000 cm each way."
pub type DoorWidth = Int where 40 <= it <= 400, "A door is 40 to 400 cm wide."
pub type Offset = Int where 0 <= it <= 2000, "Give 0 to 2000 cm."
pub type Kg = Int where 1 <= it <= 9999, "Give a weight from 1 to 9999 kg."

pub type Side = north | east | south | west
pub Side is Json

// `start` is measured from the north or the west end of the door's wall.
pub data Door { side: Side, start: Offset, width: DoorWidth }
Door is Json

// A wall stands for anything built in, such as a pillar or shelves. A weak patch bears up to
// `limit`, for all that's on it at once.
pub type Ground = wall | weak(limit: Kg)
pub Ground is Json

pub data Patch { rect: Rect, ground: Ground }
Patch is Json

pub fn Patch.stops(self, load: Int) -> Bool {
  match @ground {
    :wall => true
    :weak(limit) => load > limit
  }
}

pub data Floor { width: Span, depth: Span, door: Door, patches: List<Patch> = [] }
  where door.start + door.width <= wall_length(door.side, width, depth)

Floor is Json

pub fn wall_length(side: Side, width: Span, depth: Span) -> Span {
  if side is :north | :south { width } else { depth }
}

pub fn Floor.can_have_door(self, side: Side) -> Bool {
  @door.width <= wall_length(side, @width, @depth)
}

pub fn Floor.area(self) -> Rect {
  claim result.left == 0
    and result.top == 0
    and result.width() == @width
    and result.depth() == @depth

  Rect { left: 0, top: 0, right: @width, bottom: @depth }
}

// The room together with its outer walls.
pub fn Floor.outline(self) -> Rect {
  Rect {
    left: -wall_thickness,
    top: -wall_thickness,
    right: @width + wall_thickness,
    bottom: @depth + wall_thickness,
  }
}

// The gap that the door makes in its wall.
pub fn Floor.doorway(self) -> Rect {
  claim @outline().holds(result) and not result.overlaps(@area())
  claim match @door.side {
    :north => result.bottom == 0 and result.left == @door.start and result.width() == @door.width
    :south => result.top == @depth and result.left == @door.start and result.width() == @door.width
    :west => result.right == 0 and result.top == @door.start and result.depth() == @door.width
    :east => result.left == @width and result.top == @door.start and result.depth() == @door.width
  }

  @door_strip(inward: 0, outward: wall_thickness)
}

// The outer walls, of which the door's is in two parts.
pub fn Floor.outer_walls(self) -> List<(Side, Rect)> {
  @wall(:north) + @wall(:east) + @wall(:south) + @wall(:west)
}

fn Floor.wall(self, side: Side) -> List<(Side, Rect)> {
  whole = match side {
    :north => Rect { ..@outline(), bottom: 0 }
    :east => Rect { ..@outline(), left: @width }
    :south => Rect { ..@outline(), top: @depth }
    :west => Rect { ..@outline(), right: 0 }
  }

  if side != @door.side { return [(side, whole)] }
  gap = @doorway()
  if side is :north | :south {
    [(side, Rect { ..whole, right: gap.left }), (side, Rect { ..whole, left: gap.right })]
  } else {
    [(side, Rect { ..whole, bottom: gap.top }), (side, Rect { ..whole, top: gap.bottom })]
  }
}

// The strip that runs from the far wall through the door, and on until any cabinet is clear of it.
pub fn Floor.exit_lane(self) -> Rect {
  across_room = if @door.side is :north | :south { @depth } else { @width }
  @door_strip(inward: across_room, outward: 500)
}

type Reach = Int where 0 <= it <= 2000

// A strip as wide as the door, measured from the inner face of the door's wall.
fn Floor.door_strip(self, inward: Reach = 0, outward: Reach = 0) -> Rect {
  require inward + outward > 0

  (from, to) = (@door.start, @door.start + @door.width)
  match @door.side {
    :north => Rect { left: from, top: -outward, right: to, bottom: inward }
    :south => Rect { left: from, top: @depth - inward, right: to, bottom: @depth + outward }
    :west => Rect { left: -outward, top: from, right: inward, bottom: to }
    :east => Rect { left: @width - inward, top: from, right: @width + outward, bottom: to }
  }
}
