import ./room { Margin }
import ./sample_rooms { at, rack, step, storeroom, wall, weak }

fn eased_steps(room: Room, margin: Margin, steps: [Step]) -> List<Step> {
  start = Room { ..room, margin }
  var draft = Draft { room: start }
  draft.follow(steps)
  eased(start, draft, Crew {}, 1_000_000).steps
}

test "a cabinet is parked further in, as far as there's room, and brought back from there" {
  // The corridor is wide enough for the margin, apart from where the second cabinet is parked.
  (back, parked) = each((200, 110), (138, 108))
  alcove = [wall(80, 0, 200, 150), wall(80, 250, 200, 400), wall(back, 150, 201, 250)]
  room =
    storeroom([rack(40, 50, width: 70), rack(40, 200)], patches: alcove, width: 201, door_width: 80)
  (aside, out) = (step(1, at(40, 200), at(105, 200)), step(0, at(40, 50), at(40, 460)))
  steps = eased_steps(room, 5, [aside, out, aside.reversed()])
  expect steps[0] == step(1, at(40, 200), at(parked, 200)) and steps.last() == steps[0].reversed()
}

test "a turn is moved to the middle of its pocket" {
  // The circle's radius is 50, and the room is 106 wide.
  turned = at(50, 200, is_turned: true)
  steps = [
    step(0, at(40, 200), at(50, 200)),
    step(0, at(50, 200), turned),
    step(0, turned, at(50, 460, is_turned: true)),
  ]
  room = storeroom([rack(40, 200)], width: 106, door_width: 106)
  expect eased_steps(room, 5, steps).map(it => it.to.x) == [53, 53, 53]
}

test "a push that a shift makes needless is dropped, and those on each side are joined" {
  room = storeroom([rack(50, 50)])
  stops = [at(50, 50), at(50, 100), at(51, 100), at(51, 460)]
  steps = List.filled_by(3, i => step(0, stops[i], stops[i + 1]))
  expect eased_steps(room, 20, steps) == [step(0, at(50, 50), at(50, 460))]
  expect eased_steps(room, 19, steps) == steps and eased_steps(room, 0, steps) == steps
}

test "no shift is made that the rules don't allow" {
  // It could be parked clear of the way, but for the weak floor at the back of the alcove.
  alcove = [wall(80, 0, 200, 150), wall(80, 250, 200, 400), weak(135, 150, 200, 250, 199)]
  room =
    storeroom([rack(40, 50, width: 70), rack(40, 200)], patches: alcove, width: 200, door_width: 80)
  (aside, out) = (step(1, at(40, 200), at(105, 200)), step(0, at(40, 50), at(40, 460)))
  steps = eased_steps(room, 5, [aside, out, aside.reversed()])
  expect steps[0] == aside and Plan.checked(room, Crew {}, steps).steps == steps
}
