import ./cabinet { Cabinet, Helpers }
import ./fixtures { at, rack, step, store, weak }

fn partners_in(start: Room, steps: [Step], helpers: Helpers = 6) -> List<Size?> {
  checked = Plan.checked(start, Crew { helpers }, steps)
  if checked.steps != steps { panic("a step is refused") }
  partners(checked)
}

fn are_paired(start: Room, first: Step, second: Step) -> Bool {
  partners_in(start, [first, second]) == [some(1), some(0)]
}

fn push(start: Room, index: Size, east: Int = 0, south: Int = 0) -> Step {
  from = start.cabinets[index].pose
  step(index, from, at(from.x + east, from.y + south))
}

fn turn(start: Room, index: Size) -> Step {
  from = start.cabinets[index].pose
  step(index, from, at(from.x, from.y, is_turned: true))
}

test "steps are paired from the top, each once, and one that can't be is passed over" {
  row = store([rack(40, 40), rack(120, 40), rack(200, 40), rack(280, 40, weight: 201)])
  [a, b, c, d] = List.filled_by(4, i => push(row, i, south: 100)) else panic("there are four")
  expect partners_in(row, []) == [] and partners_in(row, [a]) == [none]
  expect partners_in(row, [a, b, c]) == [some(1), some(0), none]
  expect partners_in(row, [a, b, c, d], helpers: 3) == [some(1), some(0), some(3), some(2)]
  expect partners_in(row, [a, b, c, d], helpers: 2) == [some(1), some(0), none, none]
  expect partners_in(row, [d, a, b, c], helpers: 2) == [none, some(2), some(1), none]
  expect partners_in(row, [a, a.reversed(), b]) == [none, some(2), some(1)]
}

test "a cabinet with no wheels counts all of those who drag it" {
  (helpers, is_pair) = each((4, true), (3, false))
  row = store([rack(40, 40), Cabinet { ..rack(120, 40), has_wheels: false }])
  steps = [push(row, 0, south: 100), push(row, 1, south: 100)]
  expect (partners_in(row, steps, helpers: helpers)[0] == 1) == is_pair
}

test "a push isn't paired with one that clears its way" {
  start = store([rack(50, 200), rack(50, 50)])
  expect not are_paired(start, push(start, 0, east: 100), push(start, 1, south: 300))
}

test "pushes whose ways cross aren't paired, even if either could go first, but they may touch" {
  (south, is_pair) = each((300, false), (71, false), (70, true))
  start = store([rack(50, 200), rack(200, 50)])
  (across, down) = (push(start, 0, east: 300), push(start, 1, south: south))
  expect are_paired(start, across, down) == is_pair
  expect are_paired(start.after(across).after(down), down.reversed(), across.reversed()) == is_pair
}

test "a turn keeps its whole circle from a push, but not the corners round that" {
  // The circle's radius is 50, and the push starts with a corner 30 west and 40 north of its
  // centre.
  (x, is_pair) = each((140, true), (141, false))
  start = store([rack(200, 200), rack(x, 120)])
  (away, round) = (push(start, 1, east: -100), turn(start, 0))
  expect are_paired(start, away, round) == is_pair
  expect are_paired(start.after(away).after(round), round.reversed(), away.reversed()) == is_pair
}

test "two turns are paired unless their circles overlap" {
  (x, is_pair) = each((200, true), (199, false))
  start = store([rack(100, 200), rack(x, 200)])
  expect are_paired(start, turn(start, 0), turn(start, 1)) == is_pair
}

test "a weak spot that both cross has to bear both, and whatever stands on it" {
  (limit, is_pair) = each((550, true), (549, false))
  cabinets = [rack(50, 50), rack(150, 50, weight: 250), rack(300, 200, weight: 100)]
  start = store(cabinets, patches: [weak(0, 190, 400, 210, limit)])
  expect are_paired(start, push(start, 0, south: 300), push(start, 1, south: 300)) == is_pair
}

test "a cabinet that starts on a weak spot counts once, and holds up one that needs it off" {
  (limit, is_pair) = each((400, true), (399, false))
  start = store([rack(50, 200), rack(150, 50)], patches: [weak(0, 190, 400, 210, limit)])
  (off, onto) = (push(start, 0, south: 100), push(start, 1, south: 150))
  expect are_paired(start, off, onto) == is_pair
  expect are_paired(start.after(off).after(onto), onto.reversed(), off.reversed()) == is_pair
}

test "each may cross a weak spot of its own" {
  patches = [weak(0, 190, 100, 210, 200), weak(100, 190, 400, 210, 200)]
  start = store([rack(50, 50), rack(150, 50)], patches: patches)
  expect are_paired(start, push(start, 0, south: 300), push(start, 1, south: 300))
}
