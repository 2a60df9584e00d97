// Small rooms for the tests to share.
import ./cabinet { Cabinet, Length, Pose, Spot }
import ./floor { Door, DoorWidth, Floor, Kg, Offset, Patch, Span }
import ./geometry { Cm, Rect }
import ./room { Room, Step }

pub fn at(x: Spot, y: Spot, is_turned: Bool = false) -> Pose { Pose { x, y, is_turned } }

pub fn rack(x: Spot, y: Spot, width: Length = 60, depth: Length = 80, weight: Kg = 200) -> Cabinet {
  Cabinet { name: "Rack", width, depth, weight, pose: at(x, y), home: at(x, y) }
}

pub fn wall(left: Cm, top: Cm, right: Cm, bottom: Cm) -> Patch {
  Patch { rect: Rect { left, top, right, bottom }, ground: :wall }
}

pub fn weak(left: Cm, top: Cm, right: Cm, bottom: Cm, limit: Kg) -> Patch {
  Patch { rect: Rect { left, top, right, bottom }, ground: :weak(limit) }
}

// The door is in the south wall, and the first cabinet is the wanted one.
pub fn store(
  cabinets: List<Cabinet>,
  patches: List<Patch> = [],
  width: Span = 400,
  depth: Span = 400,
  door_at: Offset = 0,
  door_width: DoorWidth = 100,
) -> Room {
  door = Door { side: :south, start: door_at, width: door_width }
  Room { floor: Floor { width, depth, door, patches }, cabinets, wanted: 0 }
}

pub fn step(cabinet: Size, from: Pose, to: Pose) -> Step { Step { cabinet, from, to } }
