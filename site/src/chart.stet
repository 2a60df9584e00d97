// A chart of every pose that one cabinet could take, with a toll for each way of running into
// something. It's only a guide for the search, and Room.allows has the last word.
import ./cabinet { Cabinet, Pose }
import ./floor { Floor, Side, grid }
import ./geometry { Circle, Rect }

// A toll that no route may pay.
pub const barred = 1_000_000

pub type Toll = Int where 0 <= it <= barred

pub data Obstacle { rect: Rect, toll: Toll }

// A node has a toll for a push that arrives heading toward each side, and then one for a turn.
const tolls_per_node = 5
const turn_slot = 4

// Nodes number the poses row by row, first for the cabinet unturned and then for it turned.
pub type Chart { columns: Int, rows: Int, tolls: List<i32> }

// The grid lines from `first` to `last`, including both.
data Band { first: Int, last: Int }

// Where a centre can be if the cabinet is to overlap `low..high`.
fn overlapping(low: Int, high: Int, reach: Int) -> Band {
  Band { first: (low - reach).floor_div(grid) + 1, last: (high + reach).ceil_div(grid) - 1 }
}

fn Band.has(self, line: Int) -> Bool { @first <= line <= @last }

fn Band.within(self, count: Int) -> Band {
  Band { first: max(@first, 0), last: min(@last, count - 1) }
}

pub fn Chart.new(floor: Floor, mover: Cabinet, obstacles: [Obstacle], may_turn: Bool) -> Chart {
  (columns, rows) = (floor.width / grid + 1, floor.depth / grid + 1)
  var chart = Chart {
    columns,
    rows,
    tolls: List.filled(2 * columns * rows * tolls_per_node, i32(0)),
  }

  for obstacle in outer_walls(floor) + obstacles {
    chart.charge_pushes(mover, obstacle, is_turned: false)
    chart.charge_pushes(mover, obstacle, is_turned: true)
    if may_turn { chart.charge_turns(mover, obstacle) }
  }

  chart
}

// The door isn't on the chart, since the way through it is a special case for the wanted cabinet.
fn outer_walls(floor: Floor) -> List<Obstacle> {
  around = floor.outline()
  [
    Rect { ..around, bottom: 0 },
    Rect { ..around, top: floor.depth },
    Rect { ..around, right: 0 },
    Rect { ..around, left: floor.width },
  ].map(rect => Obstacle { rect, toll: barred })
}

pub fn Chart.node_count(self) -> Int { 2 * @columns * @rows }

fn Chart.node(self, column: Int, row: Int, is_turned: Bool) -> Int {
  (row + if is_turned { @rows } else { 0 }) * @columns + column
}

pub fn Chart.node_of(self, pose: Pose) -> Int {
  @node(pose.x / grid, pose.y / grid, pose.is_turned)
}

pub fn Chart.pose_of(self, node: Int) -> Pose {
  row = node / @columns
  Pose { x: node % @columns * grid, y: row % @rows * grid, is_turned: row >= @rows }
}

// What to add to a node to go one grid line that way. The outer walls stop a push before it can
// leave the chart.
pub fn Chart.stride(self, heading: Side) -> Int {
  match heading {
    :north => -@columns
    :east => 1
    :south => @columns
    :west => -1
  }
}

pub fn Chart.turned(self, node: Int) -> Int { (node + @columns * @rows) % @node_count() }

pub fn Chart.push_toll(self, into: Int, heading: Side) -> Int {
  @tolls[into * tolls_per_node + Int(heading)]
}

pub fn Chart.turn_toll(self, node: Int) -> Int { @tolls[node * tolls_per_node + turn_slot] }

fn Chart.charge(edit self, column: Int, row: Int, is_turned: Bool, slot: Int, toll: Toll) {
  if not (0 <= column < @columns and 0 <= row < @rows) { return }
  at = @node(column, row, is_turned) * tolls_per_node + slot
  @tolls[at] = i32(min(Int(@tolls[at]) + toll, barred))
}

// A push pays once, as it first meets the obstacle, so only the rim of the overlap is charged.
fn Chart.charge_pushes(edit self, mover: Cabinet, obstacle: Obstacle, is_turned: Bool = false) {
  (across, down) = mover.reach(is_turned)
  columns = overlapping(obstacle.rect.left, obstacle.rect.right, across)
  rows = overlapping(obstacle.rect.top, obstacle.rect.bottom, down)
  for row in rows.first..=rows.last {
    @charge(columns.first, row, is_turned, Int(Side.east), obstacle.toll)
    @charge(columns.last, row, is_turned, Int(Side.west), obstacle.toll)
  }

  for column in columns.first..=columns.last {
    @charge(column, rows.first, is_turned, Int(Side.south), obstacle.toll)
    @charge(column, rows.last, is_turned, Int(Side.north), obstacle.toll)
  }
}

// A turn pays for what's in its circle, unless the cabinet has already run into that.
fn Chart.charge_turns(edit self, mover: Cabinet, obstacle: Obstacle) {
  rect = obstacle.rect
  (across, down) = mover.reach(false)
  columns = overlapping(rect.left, rect.right, across + down).within(@columns)
  rows = overlapping(rect.top, rect.bottom, across + down).within(@rows)
  circle = mover.turning_circle(mover.pose)
  for is_turned in [false, true] {
    (reach_x, reach_y) = mover.reach(is_turned)
    paid_columns = overlapping(rect.left, rect.right, reach_x)
    paid_rows = overlapping(rect.top, rect.bottom, reach_y)
    for row in rows.first..=rows.last {
      for column in columns.first..=columns.last {
        if paid_columns.has(column) and paid_rows.has(row) { continue }
        if Circle { ..circle, x: column * grid, y: row * grid }.overlaps(rect) {
          @charge(column, row, is_turned, turn_slot, obstacle.toll)
        }
      }
    }
  }
}
