// A chart of the poses that one cabinet could take where its lines cross, with a toll for each way
// of running into something. It's only a guide for the search, and Room.allows has the last word.
import ./cabinet { Cabinet, Pose }
import ./floor { Side }
import ./geometry { Circle, Rect }
import ./lines { Lines }

// A toll that no route may pay.
pub const barred = 10_000_000

pub type Toll = Int where 0 <= it <= barred

pub data Obstacle { rect: Rect, toll: Toll }

// A node has a toll for a push that arrives heading toward each side, and then one for a turn.
const tolls_per_node = 5
const turn_slot = 4

// Nodes number the poses row by row, first for the cabinet unturned and then for it turned.
pub type Chart { pub readonly lines: Lines, columns: Int, rows: Int, tolls: List<i32> }

// The numbers of the lines from `first` to `last`, including both.
data Band { first: Int, last: Int }

// The lines that a centre can be on if the cabinet is to overlap `low..high`.
fn overlapping(lines: [Int], low: Int, high: Int, reach: Int) -> Band {
  Band {
    first: lines.partition_point(line => line <= low - reach),
    last: lines.partition_point(line => line < high + reach) - 1,
  }
}

fn Band.has(self, line: Int) -> Bool { @first <= line <= @last }

// The obstacles have to include the outer walls.
pub fn Chart.new(
  take lines: Lines,
  mover: Cabinet,
  obstacles: [Obstacle],
  may_turn: Bool,
) -> Chart {
  (columns, rows) = (lines.xs.size, lines.ys.size)
  var chart = Chart {
    lines,
    columns,
    rows,
    tolls: List.filled(2 * columns * rows * tolls_per_node, i32(0)),
  }

  chart.charge_distances(is_turned: false)
  chart.charge_distances(is_turned: true)
  for obstacle in obstacles {
    chart.charge_pushes(mover, obstacle, is_turned: false)
    chart.charge_pushes(mover, obstacle, is_turned: true)
    if may_turn { chart.charge_turns(mover, obstacle) }
  }

  chart
}

// A push pays for each centimetre from the line before.
fn Chart.charge_distances(edit self, is_turned: Bool = false) {
  (across, down) = (spacings(@lines.xs), spacings(@lines.ys))
  for row in 0..@rows {
    for column in 0..@columns {
      at = @node(column, row, is_turned) * tolls_per_node
      @tolls[at + Int(Side.north)] = down[row + 1]
      @tolls[at + Int(Side.east)] = across[column]
      @tolls[at + Int(Side.south)] = down[row]
      @tolls[at + Int(Side.west)] = across[column + 1]
    }
  }
}

// The centimetres between each line and the next, with a zero before and after.
fn spacings(lines: [Int]) -> List<i32> {
  [i32(0)] + List.filled_by(lines.size - 1, i => i32(lines[i + 1] - lines[i])) + [i32(0)]
}

pub fn Chart.node_count(self) -> Int { 2 * @columns * @rows }

// About what it took to make this, which is more for each obstacle where the lines are closer.
pub fn Chart.work(self, obstacles: Size) -> Int {
  @node_count() / 8 + 100 * obstacles * @columns * @rows / @lines.grid_crossings
}

fn Chart.node(self, column: Int, row: Int, is_turned: Bool) -> Int {
  (row + if is_turned { @rows } else { 0 }) * @columns + column
}

pub fn Chart.node_of(self, pose: Pose) -> Int {
  column = @lines.xs.find(pose.x) else panic("the pose isn't on a line")
  row = @lines.ys.find(pose.y) else panic("the pose isn't on a line")
  @node(column, row, pose.is_turned)
}

// The lines from the first of these figures to the second, including both.
fn between(lines: [Int], range: (Int, Int)) -> Band { overlapping(lines, range.0, range.1, 1) }

// Sets the flag of each node whose centre is in both ranges.
pub fn Chart.flag(self, edit flags: List<Bool>, xs: (Int, Int), ys: (Int, Int), is_turned: Bool) {
  (columns, rows) = (between(@lines.xs, xs), between(@lines.ys, ys))
  if columns.first > columns.last { return }
  for row in rows.first..=rows.last {
    flags[@node(columns.first, row, is_turned)..=@node(columns.last, row, is_turned)].fill(true)
  }
}

// Visits each unturned node whose centre is in both ranges, with that centre.
pub fn Chart.each_node(self, xs: (Int, Int), ys: (Int, Int), visit: fn(Int, Int, Int)) {
  (columns, rows) = (between(@lines.xs, xs), between(@lines.ys, ys))
  for row in rows.first..=rows.last {
    for column in columns.first..=columns.last {
      visit(@node(column, row, false), @lines.xs[column], @lines.ys[row])
    }
  }
}

pub fn Chart.pose_of(self, node: Int) -> Pose {
  row = node / @columns
  Pose { x: @lines.xs[node % @columns], y: @lines.ys[row % @rows], is_turned: row >= @rows }
}

// What to add to a node to go one line that way. The outer walls stop a push before it can
// leave the chart.
pub fn Chart.stride(self, heading: Side) -> Int {
  match heading {
    :north => -@columns
    :east => 1
    :south => @columns
    :west => -1
  }
}

pub fn Chart.turned(self, node: Int) -> Int { (node + @columns * @rows) % @node_count() }

pub fn Chart.push_toll(self, into: Int, heading: Side) -> Int {
  @tolls[into * tolls_per_node + Int(heading)]
}

pub fn Chart.turn_toll(self, node: Int) -> Int { @tolls[node * tolls_per_node + turn_slot] }

fn Chart.charge(edit self, column: Int, row: Int, is_turned: Bool, slot: Int, toll: Toll) {
  if not (0 <= column < @columns and 0 <= row < @rows) { return }
  at = @node(column, row, is_turned) * tolls_per_node + slot
  @tolls[at] = i32(min(Int(@tolls[at]) + toll, barred))
}

// A push pays once, as it first meets the obstacle, so only the rim of the overlap is charged.
fn Chart.charge_pushes(edit self, mover: Cabinet, obstacle: Obstacle, is_turned: Bool = false) {
  (across, down) = mover.reach(is_turned)
  columns = overlapping(@lines.xs, obstacle.rect.left, obstacle.rect.right, across)
  rows = overlapping(@lines.ys, obstacle.rect.top, obstacle.rect.bottom, down)
  for row in rows.first..=rows.last {
    @charge(columns.first, row, is_turned, Int(Side.east), obstacle.toll)
    @charge(columns.last, row, is_turned, Int(Side.west), obstacle.toll)
  }

  for column in columns.first..=columns.last {
    @charge(column, rows.first, is_turned, Int(Side.south), obstacle.toll)
    @charge(column, rows.last, is_turned, Int(Side.north), obstacle.toll)
  }
}

// A turn pays for what's in its circle, unless the cabinet has already run into that.
fn Chart.charge_turns(edit self, mover: Cabinet, obstacle: Obstacle) {
  rect = obstacle.rect
  circle = mover.turning_circle(mover.pose)
  columns = overlapping(@lines.xs, rect.left, rect.right, circle.radius())
  rows = overlapping(@lines.ys, rect.top, rect.bottom, circle.radius())
  for is_turned in [false, true] {
    (reach_x, reach_y) = mover.reach(is_turned)
    paid_columns = overlapping(@lines.xs, rect.left, rect.right, reach_x)
    paid_rows = overlapping(@lines.ys, rect.top, rect.bottom, reach_y)
    for row in rows.first..=rows.last {
      y = @lines.ys[row]
      for column in columns.first..=columns.last {
        if paid_columns.has(column) and paid_rows.has(row) { continue }
        if Circle { ..circle, x: @lines.xs[column], y }.overlaps(rect) {
          @charge(column, row, is_turned, turn_slot, obstacle.toll)
        }
      }
    }
  }
}
