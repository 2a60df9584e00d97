// The part of the world that the drawing shows.
import ./geometry { Rect }
import ./room { Room }

const border = 12

// The room and its walls, with space outside the door for the wanted cabinet to stand.
pub fn of(room: Room) -> Rect {
  wanted = room.cabinets.get(room.wanted else room.cabinets.size)
  porch = border + 10 + max(80, max(wanted?.width else 0, wanted?.depth else 0))
  side = room.floor.door.side
  walls = room.floor.outline()
  Rect {
    left: walls.left - if side == :west { porch } else { border },
    top: walls.top - if side == :north { porch } else { border },
    right: walls.right + if side == :east { porch } else { border },
    bottom: walls.bottom + if side == :south { porch } else { border },
  }
}
