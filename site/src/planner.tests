import ./cabinet { Cabinet }
import ./floor { Patch }
import ./moves
import ./plan_helpers { allowed }
import ./sample_rooms {
  at, corridor, into_alcove, laden, out_of_corridor, packed, partitioned, rack, step, storeroom,
  strewn, wall,
}

const effort = 600_000

// Plans, and checks that the rules allow every step.
fn planned(request: Request) -> Plan? {
  allowed(request.room, request.crew, try best_steps(Request { ..request, effort }))
}

test "a way is cleared, the cabinet leaves, and the other is put back" {
  expect planned(Request { room: corridor(), crew: Crew {} })?.steps
    == some([into_alcove, out_of_corridor, into_alcove.reversed()])
}

test "a replan carries on from the steps that were done" {
  request = Request { room: corridor().after(into_alcove), crew: Crew {}, done: [into_alcove] }
  expect planned(request)?.steps == some([out_of_corridor, into_alcove.reversed()])
}

test "a cabinet that's now too heavy, or pinned, is left where it was parked" {
  var parked = corridor().after(into_alcove)
  expect planned(Request { room: parked, crew: Crew { helpers: 2 }, done: [into_alcove] })?.steps
    == some([out_of_corridor])
  parked.cabinets[1].is_pinned = true
  expect planned(Request { room: parked, crew: Crew {}, done: [into_alcove] })?.steps
    == some([out_of_corridor])
}

test "with nothing wanted, everything goes back, even with no steps to retrace" {
  halfway = step(0, at(30, 40), at(30, 300))
  muddle = Room { ..corridor().after(into_alcove).after(halfway), wanted: none }
  back = some([halfway.reversed(), into_alcove.reversed()])
  expect planned(Request { room: muddle, crew: Crew {}, done: [into_alcove, halfway] })?.steps
    == back
  expect planned(Request { room: muddle, crew: Crew {} })?.end().strays() == some([])
}

test "the cabinet that lives at the back of a bay goes home before the one at the front" {
  (front, back) = (
    Cabinet { ..rack(30, 120), pose: at(200, 300) },
    Cabinet { ..rack(30, 40), pose: at(300, 300) },
  )
  bay = Room { ..storeroom([front, back], patches: [wall(60, 0, 400, 160)]), wanted: none }
  found =
    planned(Request { room: bay, crew: Crew {} }) else panic("there's always a plan to go back")
  expect others_moved(bay, found.steps) == [1, 0] and found.end().strays() == []
}

test "the last plan stays if it's as good, and goes if it's longer or no longer allowed" {
  open_floor = storeroom([rack(200, 100)])
  direct: List<Step> = [step(0, at(200, 100), at(30, 100)), step(0, at(30, 100), at(30, 460))]
  dawdling = [step(0, at(200, 100), at(300, 100)), step(0, at(300, 100), at(200, 100))] + direct
  expect planned(Request { room: open_floor, crew: Crew {}, ahead: direct })?.steps == some(direct)
  expect planned(Request { room: open_floor, crew: Crew {}, ahead: dawdling })?.steps.size == 2
  expect planned(Request { room: open_floor, crew: Crew { helpers: 0 }, ahead: direct }) is none
}

// A third cabinet has to go into the alcove too, and a search with no effort won't find how.
fn with_two_in_the_way() -> Room {
  var start = corridor()
  start.floor.patches[1] = wall(60, 320, 120, 400)
  start.cabinets.push(rack(30, 280))
  start
}

test "a plan that left a cabinet out is finished when the helper is back, even if no new way is found" {
  start = with_two_in_the_way()
  next = step(2, at(30, 280), at(90, 280))
  parked = start.after(into_alcove)
  request = Request { room: parked, crew: Crew {}, done: [into_alcove], effort: 0 }
  expect best_steps(request) is none

  steps = best_steps(Request { ..request, ahead: [next, out_of_corridor, next.reversed()] }) else []
  end = Plan.checked(parked, Crew {}, steps).end()
  expect end.is_wanted_out() and end.strays() == []
}

test "after a correction, the last plan is taken up again if no new way is found" {
  start = with_two_in_the_way()
  (next, slip) = (step(2, at(30, 280), at(90, 280)), step(1, at(90, 200), at(85, 200)))
  request = Request {
    room: start.after(into_alcove).after(slip),
    crew: Crew {},
    earlier: moves.as_moves([into_alcove]) + moves.as_moves([slip], is_correction: true),
    ahead: [next, out_of_corridor, next.reversed(), into_alcove.reversed()],
    effort: 0,
  }

  expect best_steps(Request { ..request, ahead: [] }) is none
  expect best_steps(request) == some([slip.reversed()] + request.ahead)
}

test "every plan ends with the cabinet out and all the others home" {
  set_time_limit(120s)
  seed = each(0..56)
  var start = match seed {
    0..=11 => strewn(seed, 7)
    12..=15 => packed(seed, 50)
    else => laden(seed, 5)
  }

  start.person = each(0, 20 + seed)
  if planned(Request { room: start, crew: Crew {} }) is some(found) {
    expect found.end().is_wanted_out() and found.end().strays() == []
  }
}

test "a replan from any point in a plan also finishes the job" {
  set_time_limit(120s)
  start = each(packed(0, 65), Room { ..packed(0, 50), person: 40, margin: 5 })
  first = planned(Request { room: start, crew: Crew {} }) else panic("it has a plan")
  done = min(each(1..12), first.steps.size)
  request = Request { room: first.rooms[done], crew: Crew {}, done: first.steps[..done] }
  second = planned(request) else panic("the rest of the first plan would do")
  expect second.end().is_wanted_out() and second.end().strays() == []
}

test "a cabinet that was parked with no check is put back once another has let people by" {
  parked = step(1, at(330, 200), at(330, 120))
  found = planned(Request { room: partitioned().after(parked), crew: Crew {}, done: [parked] })
  expect found?.steps.map(it => it.cabinet) == some([0, 2, 1, 2])
  expect found?.end().strays() == some([])
}

fn tight_in(found: Plan) -> Int {
  Draft { room: found.end(), steps: found.steps }.tightness().steps
}

test "a cabinet is parked the margin clear of the way, and on the side where that isn't tight" {
  // The west alcove is nearer, but only just as wide as the second cabinet.
  west: List<Patch> = [wall(0, 0, 100, 160), wall(0, 240, 100, 400)]
  east = [wall(190, 0, 340, 150), wall(190, 250, 340, 400)]
  cabinets = [rack(140, 50, width: 70), rack(130, 200)]
  start = storeroom(cabinets, patches: west + east, width: 340, door_at: 100)
  careless = planned(Request { room: start, crew: Crew {} }) else panic("it has a plan")
  careful =
    planned(Request { room: Room { ..start, margin: 5 }, crew: Crew {} }) else panic("so has it")
  expect careless.steps[0].heading() == :west
  expect careful.steps.size == 3 and tight_in(careful) == 0
}

test "no cabinet is moved for the margin, however many tight steps that would avoid" {
  // It has to wind through gaps of just its width, unless the second cabinet leaves its gate.
  var patches = List<Patch>()
  for i in 0..5 {
    (left, right) = if i % 2 == 0 { (40, 200) } else { (0, 160) }
    patches.push(wall(left, 40 + 50 * i, right, 50 + 50 * i))
  }

  patches.push(wall(200, 40, 210, 250))
  cabinets = [rack(100, 20, width: 40, depth: 40), rack(250, 150, width: 70)]
  start = Room { ..storeroom(cabinets, patches: patches, width: 290, depth: 500), margin: 5 }
  detour = planned(Request { room: Room { ..start, cabinets: cabinets[..1] }, crew: Crew {} })
  found = planned(Request { room: start, crew: Crew {} }) else panic("it has a plan")
  expect others_moved(start, found.steps) == [] and tight_in(found) >= 10
  expect detour is some(other) and tight_in(other) <= 1
}

test "the margin never costs a plan, or moves another cabinet" {
  set_time_limit(120s)
  seed = each(0..24)
  start = Room {
    ..if seed < 12 { strewn(seed, 7) } else { laden(seed, 5) },
    person: 30 * (seed % 2),
  }

  careless = planned(Request { room: start, crew: Crew {} })
  careful = planned(Request { room: Room { ..start, margin: 1 + seed }, crew: Crew {} })
  expect (careful is none) == (careless is none)
  (some(found), some(other)) = (careful, careless) else return
  expect found.end().is_wanted_out() and found.end().strays() == []
  expect others_moved(start, found.steps).size <= others_moved(start, other.steps).size
}

test "a parked cabinet whose home is now outside the room stays in the room" {
  lost = Cabinet { ..rack(600, 100), pose: at(200, 200) }
  shrunk = Room { ..storeroom([lost]), wanted: none }
  expect planned(Request { room: shrunk, crew: Crew {} })?.steps == some([])
}

test "any room that a file could hold is planned within the rules, or not at all" (
  request: Request,
) {
  set_time_limit(120s)
  done = request.done.filter(it => it.cabinet < request.room.cabinets.size)
  earlier = request.earlier.filter(it => it.step.cabinet < request.room.cabinets.size)
  if best_steps(Request { ..request, earlier, done, effort: 50_000 }) is some(steps) {
    expect Plan.checked(request.room, request.crew, steps).steps == steps
  }
}
