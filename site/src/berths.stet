// Where on a chart a cabinet would be too close for the margin. Like the chart, it's only a guide
// for the search.
import ./cabinet { Cabinet }
import ./chart { Chart }
import ./floor { Side }
import ./geometry { Circle, Rect }
import ./room { Margin }

// Each list has a flag for each node, or is empty if there's no margin.
pub type Berths {
  north_south: List<Bool> = [],
  east_west: List<Bool> = [],
  turning: List<Bool> = [],
}

pub fn Berths.new(chart: Chart, mover: Cabinet, hazards: [Rect], margin: Margin) -> Berths {
  if margin == 0 { return Berths {} }

  var berths = Berths {
    north_south: List.filled(chart.node_count(), false),
    east_west: List.filled(chart.node_count(), false),
    turning: List.filled(chart.node_count(), false),
  }

  for rect in hazards {
    for is_turned in [false, true] {
      // These are the centres at which it would touch each side.
      (across, down) = mover.reach(is_turned)
      (west, east) = (rect.left - across, rect.right + across)
      (north, south) = (rect.top - down, rect.bottom + down)
      for xs in [(west - margin + 1, west), (east, east + margin - 1)] {
        chart.flag(edit berths.north_south, xs, (north + 1, south - 1), is_turned)
      }

      for ys in [(north - margin + 1, north), (south, south + margin - 1)] {
        chart.flag(edit berths.east_west, (west + 1, east - 1), ys, is_turned)
      }
    }

    berths.flag_turns(chart, mover.turning_circle(mover.pose), rect, margin)
  }

  berths
}

fn Berths.flag_turns(edit self, chart: Chart, circle: Circle, rect: Rect, margin: Margin) {
  reach = circle.radius() + margin
  xs = (rect.left - reach, rect.right + reach)
  ys = (rect.top - reach, rect.bottom + reach)
  chart.each_node(xs, ys, (node, x, y) => {
    if Circle { ..circle, x, y }.is_nearer(rect, u8(margin)) {
      (@turning[node], @turning[chart.turned(node)]) = (true, true)
    }
  })
}

pub fn Berths.is_tight_push(self, node: Int, heading: Side) -> Bool {
  if heading is :north | :south {
    @north_south.get(node) == true
  } else {
    @east_west.get(node) == true
  }
}

pub fn Berths.is_tight_turn(self, node: Int) -> Bool { @turning.get(node) == true }
