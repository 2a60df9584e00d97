// Which steps may be paired, for steps that are written by hand or drawn at random. A test that
// opens the page goes in page_teams.tests.
import random
import ./cabinet { Cabinet, Helpers }
import ./margin
import ./plan_helpers { allowed, wandering }
import ./sample_rooms { at, laden, rack, step, storeroom, strewn, wall, weak }

fn partners_in(start: Room, steps: [Step], helpers: Helpers = 6) -> List<Int?> {
  partners(allowed(start, Crew { helpers }, steps))
}

fn are_paired(start: Room, first: Step, second: Step) -> Bool {
  partners_in(start, [first, second]) == [some(1), some(0)]
}

fn push(start: Room, index: Size, east: Int = 0, south: Int = 0) -> Step {
  from = start.cabinets[index].pose
  step(index, from, at(from.x + east, from.y + south))
}

fn turn(start: Room, index: Size) -> Step {
  from = start.cabinets[index].pose
  step(index, from, at(from.x, from.y, is_turned: true))
}

test "steps are paired from the top, each once, and one that can't be is passed over" {
  row = storeroom([rack(40, 40), rack(120, 40), rack(200, 40), rack(280, 40, weight: 201)])
  [a, b, c, d] = List.filled_by(4, i => push(row, i, south: 100)) else panic("there are four")
  expect partners_in(row, []) == [] and partners_in(row, [a]) == [none]
  expect partners_in(row, [a, b, c]) == [some(1), some(0), none]
  expect partners_in(row, [a, b, c, d], helpers: 3) == [some(1), some(0), some(3), some(2)]
  expect partners_in(row, [a, b, c, d], helpers: 2) == [some(1), some(0), none, none]
  expect partners_in(row, [d, a, b, c], helpers: 2) == [none, some(2), some(1), none]
  expect partners_in(row, [a, a.reversed(), b]) == [none, some(2), some(1)]
}

test "a cabinet with no wheels counts all of those who drag it" {
  (helpers, is_pair) = each((4, true), (3, false))
  row = storeroom([rack(40, 40), Cabinet { ..rack(120, 40), has_wheels: false }])
  steps = [push(row, 0, south: 100), push(row, 1, south: 100)]
  expect (partners_in(row, steps, helpers: helpers)[0] == 1) == is_pair
}

test "a push isn't paired with one that clears its way" {
  start = storeroom([rack(50, 200), rack(50, 50)])
  expect not are_paired(start, push(start, 0, east: 100), push(start, 1, south: 300))
}

test "pushes whose ways cross aren't paired, even if either could go first, but they may touch" {
  (south, is_pair) = each((300, false), (71, false), (70, true))
  start = storeroom([rack(50, 200), rack(200, 50)])
  (across, down) = (push(start, 0, east: 300), push(start, 1, south: south))
  expect are_paired(start, across, down) == is_pair
  expect are_paired(start.after(across).after(down), down.reversed(), across.reversed()) == is_pair
}

test "a turn keeps its whole circle from a push, but not the corners round that" {
  // The circle's radius is 50, and the push starts with a corner 30 west and 40 north of its
  // centre.
  (x, is_pair) = each((140, true), (141, false))
  start = storeroom([rack(200, 200), rack(x, 120)])
  (away, round) = (push(start, 1, east: -100), turn(start, 0))
  expect are_paired(start, away, round) == is_pair
  expect are_paired(start.after(away).after(round), round.reversed(), away.reversed()) == is_pair
}

test "two turns are paired unless their circles overlap" {
  (x, is_pair) = each((200, true), (199, false))
  start = storeroom([rack(100, 200), rack(x, 200)])
  expect are_paired(start, turn(start, 0), turn(start, 1)) == is_pair
}

test "a weak spot that both cross has to bear both, and whatever stands on it" {
  (limit, is_pair) = each((550, true), (549, false))
  cabinets = [rack(50, 50), rack(150, 50, weight: 250), rack(300, 200, weight: 100)]
  start = storeroom(cabinets, patches: [weak(0, 190, 400, 210, limit)])
  expect are_paired(start, push(start, 0, south: 300), push(start, 1, south: 300)) == is_pair
}

test "a cabinet that starts on a weak spot counts once, and holds up one that needs it off" {
  (limit, is_pair) = each((400, true), (399, false))
  start = storeroom([rack(50, 200), rack(150, 50)], patches: [weak(0, 190, 400, 210, limit)])
  (off, onto) = (push(start, 0, south: 100), push(start, 1, south: 150))
  expect are_paired(start, off, onto) == is_pair
  expect are_paired(start.after(off).after(onto), onto.reversed(), off.reversed()) == is_pair
}

test "each step of a pair may cross a weak spot of its own" {
  patches = [weak(0, 190, 100, 210, 200), weak(100, 190, 400, 210, 200)]
  start = storeroom([rack(50, 50), rack(150, 50)], patches: patches)
  expect are_paired(start, push(start, 0, south: 300), push(start, 1, south: 300))
}

fn with_margin(start: Room) -> Room { Room { ..start, margin: 5 } }

test "a push may pass the other's way by just the margin, or by less if that's only ahead of it" {
  (south, is_pair) = each((65, true), (66, false))
  start = with_margin(storeroom([rack(50, 200), rack(200, 50)]))
  (across, down) = (push(start, 0, east: 300), push(start, 1, south: south))
  expect are_paired(start, across, down) == is_pair
  expect are_paired(start, push(start, 0, east: 80), push(start, 1, south: 70))
}

test "a tight step may pass the other's way by as little as its mark says" {
  (south, is_pair) = each((68, true), (69, false))
  start = with_margin(storeroom([rack(50, 200), rack(200, 50)], patches: [wall(0, 242, 400, 250)]))
  expect are_paired(start, push(start, 0, east: 300), push(start, 1, south: south)) == is_pair
}

test "two turns have to be the margin apart" {
  (x, is_pair) = each((205, true), (204, false))
  start = with_margin(storeroom([rack(100, 200), rack(x, 200)]))
  expect are_paired(start, turn(start, 0), turn(start, 1)) == is_pair
}

test "a push keeps the margin from floor that's too weak for it while the other is crossing" {
  (left, limit, is_pair) = each((84, 399, false), (85, 399, true), (84, 400, true))
  start = with_margin(storeroom([rack(50, 50), rack(250, 50)], patches: [
    weak(left, 190, 400, 210, limit),
  ]))
  expect are_paired(start, push(start, 0, south: 300), push(start, 1, south: 300)) == is_pair
}

fn with_people(start: Room) -> Room { Room { ..start, person: 40 } }

// A wall runs south down the middle, and people get to the east half by the gap at its end.
fn halved(cabinets: List<Cabinet>) -> Room {
  storeroom(cabinets, patches: [wall(200, 0, 220, 320)])
}

test "a step isn't paired with one that lets people get to it, or that shuts them out after" {
  start = halved([rack(210, 360), rack(300, 100)])
  (opening, inside) = (push(start, 0, east: 150), push(start, 1, south: 50))
  expect are_paired(start, opening, inside) and not are_paired(with_people(start), opening, inside)
  end = start.after(opening).after(inside)
  expect are_paired(end, inside.reversed(), opening.reversed())
  expect not are_paired(with_people(end), inside.reversed(), opening.reversed())
}

test "a step isn't paired with one that shuts people out only partway" {
  start = with_people(storeroom([rack(50, 200), rack(300, 100)], door_width: 100))
  (out, inside) = (push(start, 0, south: 260), push(start, 1, south: 50))
  expect not are_paired(start, out, inside) and not are_paired(start, inside, out)
}

test "a cabinet may leave during another step if a person can pass it in the doorway" {
  (door_width, is_pair) = each((120, true), (119, false))
  start = with_people(storeroom([rack(50, 200), rack(300, 100)], door_width: door_width))
  (out, inside) = (push(start, 0, south: 260), push(start, 1, south: 50))
  expect are_paired(start, out, inside) == is_pair and are_paired(start, inside, out) == is_pair
}

test "a push right across the room lets people by, if there's always room ahead or behind" {
  (width, is_pair) = each((139, true), (138, false))
  start = with_people(storeroom([rack(30, 200), rack(70, 50)], width: width))
  expect are_paired(start, push(start, 0, east: width - 60), push(start, 1, east: 9)) == is_pair
}

test "people have to get to where a step ends, as well as to where it starts" {
  // The second cabinet comes to the mouth of a bay, and the first passes 40 cm in front of that.
  (south, is_pair) = each((20, true), (21, false))
  bay = [wall(0, 0, 170, 200), wall(230, 0, 400, 200)]
  start = with_people(storeroom([rack(50, 280), rack(200, 140)], patches: bay))
  (past, down) = (push(start, 0, east: 300), push(start, 1, south: south))
  expect are_paired(start, past, down) == is_pair and are_paired(start, down, past) == is_pair
}

test "people have to get past a turn's whole circle, but not the corners round that" {
  // The only way north is between the circle, whose radius is 50, and the corner of a wall. A
  // person there touches the circle 48 east and 14 south of its centre.
  (nearer, is_pair) = each((0, true), (1, false))
  corner = wall(138 - nearer, 254 - nearer, 400, 300)
  start = with_people(storeroom([rack(50, 200), rack(70, 50)], patches: [corner]))
  expect are_paired(start, turn(start, 0), push(start, 1, east: 9)) == is_pair
}

// Whether `other` is allowed with this step stopped at every whole centimetre. A turn stands for a
// wall over its circle, and for its weight on each weak spot that the circle reaches.
fn is_allowed_throughout(start: Room, made: Step, other: Step, crew: Crew) -> Bool {
  if made.is_turn() {
    under_way = with_turn_under_way(start, made)
    if not other.is_turn() { return under_way.allows(other, crew) }
    return gap_between_turns(start, made, other) >= 0
      and with_turn_weighed(start, made).allows(other, crew)
      and under_way.is_reached(other.cabinet)
      and under_way.after(other).is_reached(other.cabinet)
  }

  (east, south) = ((made.to.x - made.from.x).clamp(-1, 1), (made.to.y - made.from.y).clamp(-1, 1))
  for cm in 0..=made.distance() {
    var now = start
    now.cabinets[made.cabinet].pose.x += east * cm
    now.cabinets[made.cabinet].pose.y += south * cm
    if not now.allows(other, crew) { return false }
  }

  true
}

fn with_turn_weighed(start: Room, made: Step) -> Room {
  mover = start.cabinets[made.cabinet]
  circle = mover.turning_circle(made.from)
  var now = start
  for edit patch in now.floor.patches {
    if patch.ground is :weak(limit)
        and circle.overlaps(patch.rect)
        and not mover.footprint().overlaps(patch.rect) {
      patch.ground = :weak(max(limit - mover.weight, 1))
    }
  }

  now
}

fn with_turn_under_way(start: Room, made: Step) -> Room {
  circle = start.cabinets[made.cabinet].turning_circle(made.from)
  var now = with_turn_weighed(start, made)
  for y in circle.y - 70..circle.y + 70 {
    row = List
      .filled_by(140, i => wall(circle.x - 70 + i, y, circle.x - 69 + i, y + 1).rect)
      .filter(square => circle.overlaps(square))
    if row.size > 0 {
      now.floor.patches.push(wall(row[0].left, y, row[row.size - 1].right, y + 1))
    }
  }

  now
}

// The squares under a circle stick out from it, so two circles are measured apart from those.
fn gap_between_turns(start: Room, made: Step, other: Step) -> Int {
  radii = [made, other].map(it => {
    F64(start.cabinets[it.cabinet].turning_circle(it.from).radius_squared).sqrt()
  })

  apart = F64((made.to.x - other.to.x).pow(2) + (made.to.y - other.to.y).pow(2)).sqrt()
  (apart - radii[0] - radii[1]).floor().to_int_clamped(-999, 999)
}

test "two turns may be a centimetre apart on a slant, by the rule and by the model" {
  start = storeroom([rack(110, 200, width: 55, depth: 72), rack(50, 145, width: 51, depth: 45)])
  (one, other) = (turn(start, 0), turn(start, 1))
  expect are_paired(start, one, other) and is_allowed_throughout(start, one, other, Crew {})
}

test "two steps can be paired just if each is allowed wherever the other stops" {
  set_time_limit(120s)
  var (paired, kept_apart) = (0, 0)
  for seed in 0..120 {
    drawn = if seed % 3 == 0 { laden(seed, 4) } else { strewn(seed, 4) }
    crew = Crew { helpers: 3 + seed % 5 }
    var rng = random.new(seed)
    made = wandering(Room { ..drawn, person: [0, 20, 40, 55][seed % 4] }, crew, edit rng, tries: 80)
    for next in 1..made.steps.size {
      (start, first, second) = (made.rooms[next - 1], made.steps[next - 1], made.steps[next])
      needed = [first, second].sum(it => crew.needed_for(start.cabinets[it.cabinet]))
      has_teams = first.cabinet != second.cabinet and needed <= crew.helpers
      is_pair = has_teams
        and is_allowed_throughout(start, first, second, crew)
        and is_allowed_throughout(start, second, first, crew)
      expect can_pair(start, crew, first, second) == is_pair
      if is_pair { paired += 1 } else if has_teams { kept_apart += 1 }
    }
  }

  expect paired > 100 and kept_apart > 100
}

fn gap_or_margin(start: Room, made: Step) -> Int {
  margin.squeeze(start, made)?.gap else start.margin
}

// The least that `other` has to spare with this step stopped anywhere, up to the margin.
fn least_gap(start: Room, made: Step, other: Step) -> Int {
  if not made.is_turn() {
    return List
        .filled_by(made.distance() + 1, cm => gap_or_margin(stopped(start, made, cm), other))
        .min()
      else panic("it has a start")
  }

  if not other.is_turn() {
    return gap_or_margin(with_turn_under_way(start, made), other)
  }

  min(gap_or_margin(with_turn_weighed(start, made), other), gap_between_turns(start, made, other))
}

test "the margin parts a pair just if a step could pass nearer than both that and its own mark" {
  set_time_limit(3m)
  var (paired, kept_apart) = (0, 0)
  for seed in 0..300 {
    drawn = if seed % 2 == 0 { laden(seed, 4) } else { strewn(seed, 4) }
    crew = Crew { helpers: 20 }
    var rng = random.new(seed)
    made = wandering(Room { ..drawn, margin: 1 + seed % 30 }, crew, edit rng, tries: 80)
    for next in 1..made.steps.size {
      (start, first, second) = (made.rooms[next - 1], made.steps[next - 1], made.steps[next])
      is_allowed = can_pair(Room { ..start, margin: 0 }, crew, first, second)
      is_pair = is_allowed
        and least_gap(start, second, first) >= gap_or_margin(start, first)
        and least_gap(start, first, second) >= gap_or_margin(made.rooms[next], second)
      expect can_pair(start, crew, first, second) == is_pair
      if is_pair { paired += 1 } else if is_allowed { kept_apart += 1 }
    }
  }

  expect paired > 100 and kept_apart > 50
}
