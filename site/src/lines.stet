// The lines along which the search pushes a cabinet's centre. Trying every centimetre would take a
// hundred times as long as trying the grid, so a line is added only where the grid would miss a
// way.
import ./floor { Floor, grid }
import ./geometry { Circle, Rect }

// Both lists are in order, and include the whole grid and the far walls.
pub type Lines {
  pub readonly xs: List<Int>,
  pub readonly ys: List<Int>,
  pub readonly grid_crossings: Int,
}

pub fn Lines.new(floor: Floor) -> Lines {
  xs = List.filled_by(floor.width.ceil_div(grid) + 1, i => min(i * grid, floor.width))
  ys = List.filled_by(floor.depth.ceil_div(grid) + 1, i => min(i * grid, floor.depth))
  Lines { grid_crossings: xs.size * ys.size, xs, ys }
}

fn has_line(lines: [Int], low: Int, high: Int) -> Bool {
  lines.get(lines.partition_point(line => line < low)) is some(line) and line <= high
}

// Makes sure that a line runs between `low` and `high`, unless they're outside the room. A new one
// goes down the middle, which leaves a little to spare on each side.
fn thread(edit lines: List<Int>, low: Int, high: Int) {
  at = lines.partition_point(line => line < low)
  if 0 < at < lines.size and lines[at] > high { lines.insert(at, (low + high) / 2) }
}

pub fn Lines.add_through(edit self, x: Int, y: Int) {
  thread(edit @xs, x, x)
  thread(edit @ys, y, y)
}

// Adds a line through each tight gap, for a cabinet that reaches this far from its centre.
//
// That's enough for any route of pushes. While the centre is in one square of the grid, it's hemmed
// in on each side by the square's edge or by a rectangle. So there's a line that it could use
// instead, so long as each two rectangles that it can touch from one square have a line between
// them.
pub fn Lines.add_gaps(edit self, rects: [Rect], across: Int, down: Int) {
  thread_gaps(edit @xs, rects, across, down)
  flipped = rects.map(it => Rect { left: it.top, top: it.left, right: it.bottom, bottom: it.right })
  thread_gaps(edit @ys, flipped, down, across)
}

fn thread_gaps(edit xs: List<Int>, rects: [Rect], across: Int, down: Int) {
  by_left = rects.sorted_by(it => it.left)
  for west in rects {
    low = west.right + across
    for east in by_left[by_left.partition_point(it => it.left - across < low)..] {
      high = east.left - across
      if high >= low.round_up(grid) { break }

      apart = max(west.top - east.bottom, east.top - west.bottom)
      if apart <= 2 * down + grid { thread(edit xs, low, high) }
    }
  }
}

// Centres from `first` to `last` along one row, at each of which there's room to turn. It's served
// if it's known to join up with such a centre where two lines cross.
data Run { first: Int, last: Int, is_served: Bool = false }

fn Run.touches(self, other: Run) -> Bool { @first <= other.last and other.first <= @last }

// Makes two lines cross in each pocket of floor where this circle would be clear, however small it
// is. One crossing is enough, since a cabinet can be pushed all over a pocket whichever way it
// faces.
pub fn Lines.add_turning_places(edit self, rects: [Rect], circle: Circle) {
  (width, depth, radius) = (@xs[@xs.size - 1], @ys[@ys.size - 1], circle.radius())
  reaches = List.filled_by(radius, down => circle.reach(down))
  var above = List<Run>()
  for y in radius..=depth - radius + 1 {
    var runs = clear_runs(rects, reaches, y, width)
    for edit run in runs {
      run.is_served = above.any(it => it.is_served and it.touches(run))
        or (has_line(@ys, y, y) and has_line(@xs, run.first, run.last))
    }

    for run in above {
      if run.is_served or runs.any(it => it.touches(run)) { continue }
      thread(edit @xs, run.first, run.last)
      thread(edit @ys, y - 1, y - 1)
    }

    above = runs
  }
}

// `reaches` has the circle's reach at each distance from its centre.
fn clear_runs(rects: [Rect], reaches: [Int], y: Int, width: Int) -> List<Run> {
  var shut = List<(Int, Int)>()
  for rect in rects {
    reach = reaches.get(max(0, max(rect.top - y, y - rect.bottom))) else continue
    shut.push((rect.left - reach, rect.right + reach))
  }

  shut.sort_by(it => it.0)
  var runs = List<Run>(), first = 0
  for (from, to) in shut {
    if first <= min(from, width) { runs.push(Run { first, last: min(from, width) }) }
    first = max(first, to)
  }

  runs
}
