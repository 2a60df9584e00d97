// A cabinet, where it stands, and the people that it takes to move it.
import json { Json }
import ./floor { Kg }
import ./geometry { Circle, Rect }

pub type Length = Int where 30 <= it <= 300, "A cabinet is 30 to 300 cm each way."
pub type Spot = Int where -500 <= it <= 2500

// Where a cabinet's centre is. Its front faces south, or west once it has been turned a quarter
// clockwise.
pub data Pose { x: Spot, y: Spot, is_turned: Bool = false }
Pose is Json

pub data Cabinet {
  name: Text,
  width: Length,
  depth: Length,
  weight: Kg,
  has_wheels: Bool = true,
  is_pinned: Bool = false,
  pose: Pose,
  // Where it has to be put back.
  home: Pose,
}

Cabinet is Json

// An odd length is rounded up, so that the footprint is never smaller than the cabinet.
fn half(length: Length) -> Int { (length + 1) / 2 }

// How far the cabinet reaches from its centre, to the east and to the south.
pub fn Cabinet.reach(self, is_turned: Bool) -> (Int, Int) {
  if is_turned { (half(@depth), half(@width)) } else { (half(@width), half(@depth)) }
}

pub fn Cabinet.footprint_at(self, pose: Pose) -> Rect {
  claim result.width() >= if pose.is_turned { @depth } else { @width }
  claim result.depth() >= if pose.is_turned { @width } else { @depth }
  claim result.left + result.right == 2 * pose.x and result.top + result.bottom == 2 * pose.y

  (across, down) = @reach(pose.is_turned)
  Rect { left: pose.x - across, top: pose.y - down, right: pose.x + across, bottom: pose.y + down }
}

pub fn Cabinet.footprint(self) -> Rect { @footprint_at(@pose) }

// The circle that its corners follow as it turns on the spot.
pub fn Cabinet.turning_circle(self, pose: Pose) -> Circle {
  (across, down) = @reach(false)
  Circle { x: pose.x, y: pose.y, radius_squared: u32(across * across + down * down) }
}

pub const max_helpers = 20

pub type Helpers = Int where 0 <= it <= max_helpers

// The people who are there, and how much each of them can move with wheels and without.
pub data Crew { helpers: Helpers = 3, rolls: Kg = 200, drags: Kg = 70 }
Crew is Json

pub fn Crew.needed_for(self, cabinet: Cabinet) -> Int {
  // It's the fewest people who can move that weight between them.
  spec share = if cabinet.has_wheels { @rolls } else { @drags }
  claim result >= 1 and (result - 1) * share < cabinet.weight <= result * share

  cabinet.weight.ceil_div(if cabinet.has_wheels { @rolls } else { @drags })
}

pub fn Crew.can_move(self, cabinet: Cabinet) -> Bool {
  not cabinet.is_pinned and @needed_for(cabinet) <= @helpers
}
