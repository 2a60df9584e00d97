// A person's cheapest walk from the door to a cabinet, by Dijkstra's method. As with a route, it
// may go through other cabinets at a toll, which is how the search learns which are in people's
// way.
import ./chart { Toll, barred }
import ./geometry { Cm, Rect, Sweep }
import ./people { places_at, places_on }
import ./room { Person, Room }
import ./route { Meter }

// Where a person's north-west corner is.
pub data Place { x: Cm, y: Cm }

pub fn Place.square(self, person: Person) -> Rect {
  Rect { left: @x, top: @y, right: @x + person, bottom: @y + person }
}

fn Place.nearest_in(self, places: Rect) -> Place {
  Place { x: @x.clamp(places.left, places.right - 1), y: @y.clamp(places.top, places.bottom - 1) }
}

fn Place.distance_to(self, other: Place) -> Int { (@x - other.x).abs() + (@y - other.y).abs() }

// The floor that a walk passes over.
pub fn sweeps(walk: [Place], person: Person) -> List<Sweep> {
  List.filled_by(
    walk.size - 1,
    i => :lane(walk[i].square(person).joined(walk[i + 1].square(person))),
  )
}

// The places, cut along every edge of these rectangles into cells that are alike all over.
type Cells { xs: List<Int>, ys: List<Int>, columns: Int }

fn Cells.new(rects: [Rect]) -> Cells {
  var across = Set<Int>(), down = Set<Int>()
  for rect in rects {
    for x in [rect.left, rect.right] { across.add(x) }
    for y in [rect.top, rect.bottom] { down.add(y) }
  }

  Cells { xs: across.keys().sorted(), ys: down.keys().sorted(), columns: across.size - 1 }
}

fn Cells.count(self) -> Int { @columns * (@ys.size - 1) }

fn Cells.rect_of(self, cell: Int) -> Rect {
  (column, row) = (cell % @columns, cell / @columns)
  Rect { left: @xs[column], top: @ys[row], right: @xs[column + 1], bottom: @ys[row + 1] }
}

fn Cells.each_in(self, rect: Rect, visit: fn(Int)) {
  (first, end) = (@xs.partition_point(x => x < rect.left), @xs.partition_point(x => x < rect.right))
  for row in @ys.partition_point(y => y < rect.top)..@ys.partition_point(y => y < rect.bottom) {
    for column in first..end { visit(row * @columns + column) }
  }
}

fn Cells.each_beside(self, cell: Int, visit: fn(Int)) {
  if cell % @columns > 0 { visit(cell - 1) }
  if cell % @columns < @columns - 1 { visit(cell + 1) }
  if cell >= @columns { visit(cell - @columns) }
  if cell + @columns < @count() { visit(cell + @columns) }
}

// How a cell was best got into. The first cell of a walk is its own parent.
data Arrival { cost: Int, parent: Int, at: Place }

// A corner is as bad as this many more centimetres.
const corner_cost = 30

// The corners of the walk, from outside the door to the place to stand. `tolls` has the cost of
// going through each cabinet but the one that's walked to.
pub fn cheapest(room: Room, index: Size, tolls: [Toll], edit meter: Meter) -> List<Place>? {
  require room.person > 0

  var obstacles = List<(Rect, Toll)>()
  for patch in room.floor.patches {
    if patch.ground is :wall { obstacles.push((places_on(patch.rect, room.person), barred)) }
  }

  for other, cabinet in room.cabinets {
    toll = if other == index { barred } else { tolls[other] }
    if not room.is_out(cabinet) {
      obstacles.push((places_on(cabinet.footprint(), room.person), toll))
    }
  }

  bare = people.bare_places(room.floor, room.person)
  outside = people.outside(room, bare)
  goals = places_at(room.cabinets[index], room.person)
  cells = Cells(obstacles.map(it => it.0) + bare + outside + goals)
  meter.work += 100 + 2 * cells.count()

  var charges = List.filled(cells.count(), barred)
  for places in bare { cells.each_in(places, cell => charges[cell] = 0) }
  for (places, toll) in obstacles { cells.each_in(places, cell => charges[cell] += toll) }

  door = room.floor.doorway()
  middle = Place {
    x: (door.left + door.right - room.person) / 2,
    y: (door.top + door.bottom - room.person) / 2,
  }

  var arrivals = List<Arrival?>.filled(cells.count(), none), queue = Heap<(Int, Int)>()
  for places in outside {
    cells.each_in(places, cell => if charges[cell] < barred {
      at = middle.nearest_in(cells.rect_of(cell))
      arrivals[cell] = Arrival { cost: at.distance_to(middle), parent: cell, at }
      queue.push((at.distance_to(middle), cell), (a, b) => a < b)
    })
  }

  while queue.pop((a, b) => a < b) is some((cost, cell)) {
    here = arrivals[cell] else panic("only a cell that's been got into is queued")
    if cost > here.cost { continue }
    if goals.any(goal => goal.covers(here.at.x, here.at.y)) { return corners(arrivals, cell) }

    cells.each_beside(cell, next => if charges[next] < barred {
      at = here.at.nearest_in(cells.rect_of(next))
      total = cost
        + at.distance_to(here.at)
        + max(charges[next] - charges[cell], 0)
        + if next - cell == cell - here.parent { 0 } else { corner_cost }
      if not (arrivals[next] is some(known) and known.cost <= total) {
        arrivals[next] = Arrival { cost: total, parent: cell, at }
        queue.push((total, next), (a, b) => a < b)
      }
    })
  }

  none
}

fn corners(arrivals: [Arrival?], last: Int) -> List<Place> {
  var walk = List<Place>(), cell = last
  while arrivals[cell] is some(arrival) {
    is_straight_on = walk.size >= 2
      and (walk[walk.size - 2].x == arrival.at.x or walk[walk.size - 2].y == arrival.at.y)
    if is_straight_on { _ = walk.pop() }
    walk.push(arrival.at)
    if arrival.parent == cell { break }
    cell = arrival.parent
  }

  walk.reversed()
}

// The shortest walk that needs nothing to be moved, or none if there's none or people aren't
// checked for.
pub fn open(room: Room, index: Size) -> List<Place>? {
  if room.person == 0 { return none }
  var meter = Meter {}
  cheapest(room, index, List.filled(room.cabinets.size, barred), edit meter)
}
