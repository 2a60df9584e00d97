// The cheapest way for one cabinet to reach a goal, by Dijkstra's method. A route may go through
// other cabinets at a toll, or over weak floor that they'd have to leave, which is how the search
// learns which of them are in the way.
import ./berths { Berths }
import ./cabinet { Cabinet, Pose }
import ./chart { Chart, Obstacle, Toll, barred }
import ./floor { Floor, Patch, Side, grid, wall_thickness }
import ./geometry { Rect, Sweep }
import ./lines { Lines }
import ./margin { widened }
import ./room { Margin, Room, Step }
import ./stops { Stops }

// Costs are in centimetres of travel. `tight` is added for a tight step, and tolls are multiplied
// by `per_toll`.
data Prices { push: Int, turn: Int, tight: Int, per_toll: Int }

// With no margin, one more push is as bad as two more metres. With one, distance counts for less,
// so that it doesn't decide whether a tight step is avoided. That's worth two more steps, but not
// three.
fn prices_for(margin: Margin) -> Prices {
  if margin == 0 {
    Prices { push: 200, turn: 300, tight: 0, per_toll: 1 }
  } else {
    Prices { push: 4000, turn: 4100, tight: 10_000, per_toll: 10 }
  }
}

pub type Goal = out | at(Pose) | clear_of(List<Sweep>)

// Counts the work that has been done, so that a search takes as long on every run.
pub data Meter { work: Int = 0 }

// `tolls` has the cost of going through each cabinet. The route has no steps if the cabinet is
// already at its goal.
pub fn cheapest(
  room: Room,
  index: Size,
  goal: Goal,
  tolls: [Toll],
  edit meter: Meter,
) -> List<Step>? {
  mover = room.cabinets[index]
  obstacles = obstacles_for(room, index, tolls)
  if not room.floor.area().holds(mover.footprint()) { return none }
  if obstacles.any(it => it.toll == barred and it.rect.overlaps(mover.footprint())) { return none }

  var search = Search.new(room.floor, room.margin, mover, goal, obstacles)
  var poses = search.run_within(Stops.new(room, index, tolls))
  meter.work += search.work()

  // An awkward turn takes a while to find and leaves little to spare, so it's a last resort.
  if poses is none and search.may_turn {
    meter.work += room.floor.depth * obstacles.size / 4
    var finer = try search.with_turning_places()
    poses = finer.run_within(Stops.new(room, index, tolls))
    meter.work += finer.work()
  }

  path = try poses
  List.filled_by(path.size - 1, i => Step { cabinet: index, from: path[i], to: path[i + 1] })
}

// The cheapest route that needs nothing else to be moved.
pub fn open(room: Room, index: Size, goal: Goal, edit meter: Meter) -> List<Step>? {
  cheapest(room, index, goal, List.filled(room.cabinets.size, barred), edit meter)
}

// The cabinets that have to leave a patch before this one may cross it, or none if that wouldn't be
// enough. It takes those that shed the weight most cheaply.
pub fn to_move_off(room: Room, index: Size, patch: Patch, tolls: [Toll]) -> List<Size>? {
  :weak(limit) = patch.ground else return none
  var excess = room.load_with(patch.rect, room.cabinets[index]) - limit, found = List<Size>()
  if excess <= 0 { return found }

  var movable = room.weighing_on([patch]).filter(it => it != index and tolls[it] < barred)
  movable.sort_by(it => 1000 * tolls[it] / min(room.cabinets[it].weight, excess))
  for other in movable {
    found.push(other)
    excess -= room.cabinets[other].weight
    if excess <= 0 { return found }
  }

  none
}

fn obstacles_for(room: Room, index: Size, tolls: [Toll]) -> List<Obstacle> {
  per_toll = prices_for(room.margin).per_toll
  var found = List<Obstacle>()
  for patch in room.floor.patches {
    toll = to_move_off(room, index, patch, tolls)?.sum(it => tolls[it]) else barred
    if toll > 0 {
      found.push(Obstacle { rect: patch.rect, toll: min(per_toll * toll, barred) })
    }
  }

  for other, cabinet in room.cabinets {
    if other != index {
      found.push(Obstacle { rect: cabinet.footprint(), toll: min(per_toll * tolls[other], barred) })
    }
  }

  found
}

const unreached = 1_000_000_000

// `costs` and `parents` have an entry for each node of the chart, and a last one for being outside.
// `can_stop` has one for each node too, or is empty if the cabinet may stop anywhere.
type Search {
  floor: Floor,
  margin: Margin,
  prices: Prices,
  mover: Cabinet,
  goal: Goal,
  obstacles: List<Obstacle>,
  may_turn: Bool,
  chart: Chart,
  berths: Berths,
  costs: List<i32>,
  parents: List<i32>,
  can_stop: List<Bool> = [],
  queue: Heap<Int> = Heap(),
  visits: Int = 0,
}

// The door isn't on the chart, since the way through it is a special case for the wanted cabinet.
fn outer_walls(floor: Floor) -> List<Obstacle> {
  floor.area().walls(wall_thickness).map(rect => Obstacle { rect, toll: barred })
}

// It works out its own lines, unless it's given some.
fn Search.new(
  floor: Floor,
  margin: Margin,
  mover: Cabinet,
  goal: Goal,
  obstacles: List<Obstacle>,
  take lines: Lines? = none,
) -> Search {
  // A square cabinet gains nothing by turning, unless it has to face another way.
  may_turn =
    mover.width != mover.depth or (goal is :at(pose) and pose.is_turned != mover.pose.is_turned)
  walled = outer_walls(floor) + obstacles
  chart = Chart(
    lines else lines_for(floor, margin, mover, goal, walled, may_turn),
    mover,
    walled,
    may_turn,
  )
  size = chart.node_count() + 1
  Search {
    floor,
    margin,
    prices: prices_for(margin),
    berths: Berths(chart, mover, hazards(floor, margin, obstacles), margin),
    mover,
    goal,
    obstacles,
    may_turn,
    chart,
    costs: List.filled(size, i32(unreached)),
    parents: List.filled(size, i32(0)),
  }
}

// What a step may be tight to, which is nothing if there's no margin.
fn hazards(floor: Floor, margin: Margin, obstacles: [Obstacle]) -> List<Rect> {
  if margin == 0 {
    []
  } else {
    floor.outer_walls().map(it => it.1) + obstacles.map(it => it.rect)
  }
}

fn lines_for(
  floor: Floor,
  margin: Margin,
  mover: Cabinet,
  goal: Goal,
  obstacles: [Obstacle],
  may_turn: Bool,
) -> Lines {
  var lines = Lines(floor)
  lines.add_through(mover.pose.x, mover.pose.y)

  // The goal may hem the cabinet in too.
  var rects = obstacles.map(it => it.rect)
  match goal {
    :out => rects.append(floor.exit_lane().walls(wall_thickness))
    :at(pose) => lines.add_through(pose.x, pose.y)
    :clear_of(sweeps) => rects.append(sweeps.map(it => it.bounds()))
  }

  (across, down) = mover.reach(mover.pose.is_turned)
  lines.add_gaps(rects, across, down)
  if may_turn { lines.add_gaps(rects, down, across) }
  if margin > 0 {
    lines.add_gaps(rects, across + margin, down + margin)
    if may_turn { lines.add_gaps(rects, down + margin, across + margin) }
  }

  lines
}

// A new search that can also turn wherever this one couldn't, or none if this one missed nowhere.
fn Search.with_turning_places(self) -> Search? {
  solid = (outer_walls(@floor) + @obstacles).filter(it => it.toll == barred).map(it => it.rect)
  var lines = copy @chart.lines
  lines.add_turning_places(solid, @mover.turning_circle(@mover.pose))
  if lines == @chart.lines {
    none
  } else {
    Search.new(@floor, @margin, @mover, @goal, @obstacles, lines: lines)
  }
}

// Finding the berths takes about as long again as making the chart.
fn Search.work(self) -> Int {
  @visits + @chart.work(@obstacles.size) * if @margin == 0 { 1 } else { 2 }
}

fn Search.surcharge(self, is_tight: Bool) -> Int {
  if is_tight { @prices.tight } else { 0 }
}

fn Search.outside(self) -> Int { @chart.node_count() }

// Finds the best route whose every stop people can get to.
fn Search.run_within(edit self, take limits: Stops?) -> List<Pose>? {
  var stops = limits else return @run()
  if @is_goal(@chart.node_of(@mover.pose)) { return @run() }

  var found: List<Pose>? = none
  if stops.has(@mover.pose) {
    @can_stop = stops.likely(@chart)
    while @run() is some(path) {
      inside = if @goal is :out { path[1..path.size - 1] } else { path[1..] }
      if inside.first_where(pose => not stops.has(pose)) is some(missed) {
        stops.correct(edit @can_stop, @chart, missed)
        @costs.fill(unreached)
        @queue = Heap()
      } else {
        found = path
        break
      }
    }
  }

  @visits += stops.work
  found
}

// Returns the poses at which the cabinet stops, from the first to the last.
fn Search.run(edit self) -> List<Pose>? {
  start = @chart.node_of(@mover.pose)
  @reach(start, start, 0)
  loop {
    entry = try @queue.pop((a, b) => a < b)
    (cost, node) = (entry / @costs.size, entry % @costs.size)
    if cost > @costs[node] { continue }
    if @is_goal(node) { return @path_to(node) }

    @visits += 1
    if @margin == 0 {
      for heading in Side.all { @push_from(node, heading, has_margin: false) }
    } else {
      for heading in Side.all { @push_from(node, heading, has_margin: true) }
    }

    toll = @chart.turn_toll(node)
    if @may_turn and toll < barred {
      price = @prices.turn + @surcharge(@berths.is_tight_turn(node))
      @reach(@chart.turned(node), node, cost + price + toll)
    }
  }
}

inline fn Search.reach(edit self, node: Int, parent: Int, cost: Int) {
  if cost >= @costs[node] or @can_stop.get(node) == false { return }
  @costs[node] = i32(cost)
  @parents[node] = i32(parent)

  // One number holds both, and sorts by the cost.
  @queue.push(cost * @costs.size + node, (a, b) => a < b)
}

// Reaches each node at which one push could stop. It's inlined so that a search with no margin
// doesn't pay for one.
inline fn Search.push_from(edit self, start: Int, heading: Side, has_margin: Bool = false) {
  stride = @chart.stride(heading)
  var node = start, cost = Int(@costs[start]) + @prices.push
  var is_tight = has_margin and @berths.is_tight_push(start, heading)
  loop {
    toll = @chart.push_toll(node + stride, heading)
    if toll == barred { break }
    node += stride
    cost += toll

    // A fresh push from this node would do as well as carrying on.
    if Int(@costs[node]) + @prices.push <= cost { return }
    is_tight = is_tight or (has_margin and @berths.is_tight_push(node, heading))
    @reach(node, start, cost + @surcharge(is_tight))
  }

  if @goal is :out and heading == @floor.door.side and @exit_toll(node) is some(toll) {
    @reach(@outside(), start, cost + toll + @surcharge(is_tight or @is_tight_exit(node)))
  }
}

fn Search.is_tight_exit(self, node: Int) -> Bool {
  from = @chart.pose_of(node)
  step = Step { cabinet: 0, from, to: @beyond_door(from) }
  lane = step.sweep(@mover).bounds()
  hazards(@floor, @margin, @obstacles).any(it => {
    widened(step, lane, @margin).overlaps(it) and not lane.overlaps(it)
  })
}

// The toll for pushing on through the door, or none if that can't be done.
fn Search.exit_toll(self, node: Int) -> Int? {
  pose = @chart.pose_of(node)
  here = @mover.footprint_at(pose)
  if not @floor.exit_lane().holds(here) { return none }

  lane = here.joined(@mover.footprint_at(@beyond_door(pose)))
  toll = @obstacles
    .filter(it => lane.overlaps(it.rect) and not here.overlaps(it.rect))
    .sum(it => it.toll)
  if toll < barred { toll } else { none }
}

// The first pose in line with this one that's clear of the door's wall.
fn Search.beyond_door(self, pose: Pose) -> Pose {
  (across, down) = @mover.reach(pose.is_turned)
  past_x = wall_thickness + across.ceil_div(grid) * grid
  past_y = wall_thickness + down.ceil_div(grid) * grid
  match @floor.door.side {
    :north => Pose { ..pose, y: -past_y }
    :east => Pose { ..pose, x: @floor.width + past_x }
    :south => Pose { ..pose, y: @floor.depth + past_y }
    :west => Pose { ..pose, x: -past_x }
  }
}

fn Search.is_goal(self, node: Int) -> Bool {
  match @goal {
    :out => node == @outside()
    :at(pose) => @chart.pose_of(node) == pose
    :clear_of(sweeps) => {
      footprint = @mover.footprint_at(@chart.pose_of(node))
      not sweeps.any(sweep => sweep.overlaps(footprint))
    }
  }
}

fn Search.path_to(self, node: Int) -> List<Pose> {
  parent = Int(@parents[node])
  if parent == node { return [@chart.pose_of(node)] }

  pose = if node == @outside() {
    @beyond_door(@chart.pose_of(parent))
  } else {
    @chart.pose_of(node)
  }

  @path_to(parent) + [pose]
}
