import ./sample_rooms { at, rack, step, storeroom }

const packed = storeroom([rack(50, 100), rack(50, 300)])
const aside = step(1, at(50, 300), at(200, 300))
const out = step(0, at(50, 100), at(50, 460))

test "a plan follows its cabinets from step to step" {
  plan = Plan.checked(packed, Crew {}, [aside, out, aside.reversed()])
  expect plan.steps.size == 3
  expect plan.rooms.map(it => it.strays()) == [[], [1], [1], []]
  expect plan.end().is_wanted_out()
}

test "a plan stops short of a step that's out of order, or is made twice" {
  expect Plan.checked(packed, Crew {}, [out, aside]).steps == []
  expect Plan.checked(packed, Crew {}, [aside, aside, out]).steps == [aside]
}
