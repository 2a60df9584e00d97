import sim
import ./cabinet { Cabinet }
import ./draft { others_moved }
import ./examples { Example }
import ./plan_helpers { allowed }
import ./sample_rooms { laden, packed, partitioned, rack, storeroom, strewn, wall, weak }

// Finds a way out, checks it against the rules, and returns the other cabinets that it moves.
fn moved_for(start: Room, crew: Crew = Crew {}) -> List<Size>? {
  var shuffler = Shuffler(crew, 1_000_000)
  found = try shuffler.find_way_out(start, 0)
  if not allowed(start, crew, found.steps).end().is_wanted_out() { panic("it isn't a way out") }
  others_moved(start, found.steps).sorted()
}

test "nothing is moved if there's a way round" {
  expect moved_for(storeroom([rack(50, 50), rack(50, 200)])) == some([])
}

test "one cabinet is moved in preference to two" {
  cabinets = [rack(50, 40), rack(40, 150), rack(40, 230), rack(260, 190)]
  expect moved_for(storeroom(cabinets, patches: [wall(80, 110, 220, 270)], width: 300)) == some([3])
}

test "two cabinets are moved in place of one that's pinned, or too heavy for those present" {
  for (is_pinned, helpers, moved) in [(true, 3, 2), (false, 2, 2), (false, 3, 1)] {
    heavy = Cabinet { ..rack(260, 190, weight: 500), is_pinned }
    cabinets = [rack(50, 40), rack(40, 150), rack(40, 230), heavy]
    gates = storeroom(cabinets, patches: [wall(80, 110, 220, 270)], width: 300)
    expect moved_for(gates, crew: Crew { helpers })?.size == moved
  }
}

test "four cabinets are moved in place of one that stands on floor that's too weak for it" {
  cabinets =
    [rack(50, 40), rack(40, 190, weight: 300)] + List.filled_by(4, i => rack(260, 190 + 80 * i))
  patches = [wall(80, 150, 220, 470), weak(0, 150, 80, 230, 250)]
  expect moved_for(storeroom(cabinets, patches: patches, width: 300, depth: 700))
    == some([2, 3, 4, 5])
}

type Hold = pin | weight | weak_underfoot | weak_all_round | wedge
type Few = Int where 1 <= it <= 8

// A thick wall has four gates. Each of the first three has one cabinet in it that can't be got out
// of the way, and the last has a row of those that can.
fn gates(holds: [Hold], row: Few) -> Room {
  bottom = 150 + 80 * max(row, 2)
  var start = storeroom([rack(40, 40)], width: 500, depth: bottom + 250)
  for gate, hold in holds {
    (left, right) = (140 * gate, 140 * gate + 80)
    var held = rack(left + 40, 200, width: 80, weight: 300)
    start.floor.patches.push(wall(right, 150, right + 60, bottom))
    match hold {
      :pin => held.is_pinned = true
      :weight => held.weight = 700
      :weak_underfoot => start.floor.patches.push(weak(left, 160, right, 240, 250))
      :weak_all_round => start.floor.patches.append([
        weak(left, 150, right, 160, 250),
        weak(left, 240, right, 250, 250),
      ])
      :wedge => start.floor.patches.append([
        wall(left, 150, left + 10, 160),
        wall(left, 240, left + 10, 250),
      ])
    }

    start.cabinets.push(held)
  }

  for place in 0..row { start.cabinets.push(rack(460, 190 + 80 * place)) }
  start
}

test "cabinets that won't go, for any reason, don't hide a way that moves many others" (
  holds: [Hold; 3],
  row: Few,
) {
  set_time_limit(120s)
  expect moved_for(gates(holds, row)) == some(List.filled_by(row, place => 4 + place))
}

test "a cabinet that's in the way of one that's in the way is moved first" {
  // The second can only go into the alcove, once the third has gone further in.
  alcove = [wall(60, 0, 180, 160), wall(60, 240, 180, 400)]
  cabinets = [rack(30, 40), rack(30, 200), rack(90, 200)]
  expect moved_for(storeroom(cabinets, patches: alcove, width: 180, door_width: 60)) == some([1, 2])
}

test "the wanted cabinet steps aside to let another be parked behind it" {
  // Only the wanted cabinet is small enough for the alcove.
  alcove = [wall(60, 0, 120, 100), wall(60, 160, 120, 400)]
  cabinets = [rack(30, 30, depth: 60), rack(30, 300)]
  expect moved_for(storeroom(cabinets, patches: alcove, width: 120, door_width: 60)) == some([1])
}

test "a cabinet is parked in an alcove that's just deep enough, and not in a shallower one" {
  (back, fits) = each((124, true), (123, false))
  alcove = [wall(60, 0, 200, 160), wall(60, 240, 200, 400), wall(back, 160, 200, 240)]
  cabinets = [rack(30, 40), rack(40, 200, width: 64, depth: 64)]
  found = moved_for(storeroom(cabinets, patches: alcove, width: 200, door_width: 60))
  expect (found == some([1])) == fits
}

test "one heavy cabinet is moved off weak floor in preference to two light ones" {
  (limit, moved) = each((800, 0), (700, 1), (600, 1), (500, 2), (400, 3))
  load = [rack(150, 200, weight: 100), rack(250, 200, weight: 200), rack(350, 200, weight: 100)]
  strip = storeroom([rack(50, 40, weight: 400)] + load, patches: [weak(0, 150, 400, 250, limit)])
  expect moved_for(strip)?.size == moved
}

test "a cabinet isn't parked on weak floor that the wanted one has to cross" {
  // The alcove's mouth is weak, and so is the corridor beside it.
  (back, moved) = each((180, some([1])), (179, none))
  patches = [wall(60, 0, 200, 160), wall(60, 240, 200, 400), wall(back, 160, 200, 240)]
  start = storeroom(
    [rack(30, 40), rack(30, 200)],
    patches: patches + [weak(0, 160, 120, 240, 399)],
    width: 200,
    door_width: 60,
  )
  expect moved_for(start) == moved
}

test "the wanted cabinet backs off weak floor to let another cross it" {
  patches = [wall(60, 0, 180, 560), wall(60, 640, 180, 800), weak(0, 80, 120, 640, 399)]
  cabinets = [rack(30, 500), rack(30, 700)]
  expect moved_for(storeroom(cabinets, patches: patches, width: 180, depth: 800, door_width: 60))
    == some([1])
}

test "a cabinet is moved just to let people by" {
  expect moved_for(partitioned()) == some([1, 2])
    and moved_for(partitioned().on_rails()) == some([1])
}

test "a cabinet isn't parked where people couldn't follow it" {
  // The alcove is just as wide as the second cabinet, which has to go past its weak mouth.
  (person, moved) = each((40, some([1])), (41, none))
  patches = [wall(60, 0, 200, 180), wall(60, 220, 200, 400), weak(0, 180, 100, 220, 399)]
  cabinets = [rack(30, 40), rack(30, 200, width: 40, depth: 40)]
  start = storeroom(cabinets, patches: patches, width: 200, door_width: 60)
  expect moved_for(Room { ..start, person }) == moved
}

test "the search gives up on a corridor in which nothing can pass" {
  corridor = storeroom([rack(50, 40), rack(50, 200)], width: 100)
  expect moved_for(corridor) is none
}

test "every way out that's found keeps the rules" {
  set_time_limit(120s)
  seed = each(0..75)
  var start = if seed < 25 { strewn(seed, 7) } else { laden(seed, 6) }
  start.person = each(0, 20 + seed)
  if moved_for(start) is some(moved) {
    expect moved.all(index => not start.cabinets[index].is_pinned)
  }
}

test "a way is found through a room in which two places in three are filled" {
  expect moved_for(packed(each(0, 1, 7, 8), 65)) is not none
}

// The page has one seed, which may be lucky or unlucky, so these tests judge the search over many.
const seeds = 40

// How many others are moved with each seed. Finding no way counts as moving the whole room.
fn moved_by_seed(start: Room, effort: Int) -> List<Int> {
  List.filled_by(seeds, seed => {
    var shuffler = Shuffler { crew: Crew {}, limit: effort, rng: random.new(seed) }
    found = shuffler.find_way_out(start, 0) else return start.cabinets.size
    others_moved(start, found.steps).size
  })
}

// The barn is hard enough for its score to follow the effort. The total was 290 when this was
// written, 310 with half this effort and 335 with a quarter. Other seeds shift it by about 5.
test "with a quarter of the page's effort, the barn moves few on average" {
  set_time_limit(3m)
  expect moved_by_seed(Example.barn.room().on_rails(), 6_000_000).sum() <= 304
}

test "with a sixteenth of the page's effort, nearly every seed does its best on the other examples" {
  set_time_limit(3m)
  (example, fewest) = each((Example.society, 5), (Example.cellar, 4))
  expect moved_by_seed(example.room().on_rails(), 1_500_000).count(moved => moved > fewest) <= 2
}

test "with an eighth of the page's effort, nearly every seed moves five in the society's store with people" {
  set_time_limit(3m)
  expect moved_by_seed(Room { ..Example.society.room(), margin: 0 }, 3_000_000)
      .count(moved => moved > 5)
    <= 2
}

// 48 were solved when this was written, and 44 to 51 with other random numbers. With a quarter of
// this effort it was 14 to 23.
test "a short search solves about half of the rooms in which three places in four are filled" {
  set_time_limit(3m)
  var solved = 0
  for seed in 0..100 {
    var shuffler = Shuffler { crew: Crew {}, limit: 300_000, rng: random.new(seed) }
    if shuffler.find_way_out(packed(seed, 75), 0) is not none { solved += 1 }
  }

  expect solved >= 39
}

// 43 were solved when this was written, and 38 without opening the room up.
test "a short search solves most small rooms that people have to get about in" {
  set_time_limit(3m)
  var solved = 0
  for seed in 0..60 {
    if moved_for(Room { ..strewn(seed, 7), person: 40 }) is not none { solved += 1 }
  }

  expect solved >= 41
}

// The meter can't see work that nobody counts on it. Most such work allocates, and unlike a timing,
// that's the same on every machine. The limits are about a third over what was measured.
test "a search stops at its limit, and a unit of its work is no costlier than it was" {
  (example, bytes_per_unit) = each((Example.society, 80), (Example.cellar, 100), (Example.barn, 60))
  effort = 1_500_000
  var shuffler = Shuffler(Crew {}, effort)
  bytes = sim.bytes_allocated(() => { _ = shuffler.find_way_out(example.room().on_rails(), 0) })
  expect shuffler.meter.work <= effort + effort / 50
  expect bytes <= bytes_per_unit * effort
}
