import ./cabinet { Crew }
import ./draft { others_moved }
import ./margin
import ./model
import ./plan { Plan }
import ./planner
import ./request { Request, usual_effort }
import ./sample_rooms { at, step }

test "no example has cabinets that overlap, or that stand on weak floor" {
  start = each(Example.society, :cellar, :barn, :empty).room()
  expect start.clashes() == []
  expect not start.cabinets.any(it => start.is_on_weak_floor(it))
}

test "each example starts with its own room for a person, and a margin of 5" {
  expect Example.all.map(it => (it.room().person, it.room().margin))
    == [(40, 5), (0, 5), (0, 5), (40, 5)]
}

test "the only cabinet that anyone can reach in the society's store is the ASR 33" {
  start = Example.society.room()
  expect model.reached(start) == start.cabinets.map(it => it.name == "ASR 33")
}

// A weaker search mustn't be made up for by a longer wait. clearing.tests tries it with less.
expect usual_effort <= 24_000_000

test "each example gets its cabinet out, and the rest back, and moves few" {
  set_time_limit(120s)
  (example, most_moved) = each((Example.society, 5), (Example.cellar, 4), (Example.barn, 7))
  start = each(example.room(), example.room().on_rails())
  steps = planner.best_steps(Request { room: start, crew: Crew {} }) else []
  end = Plan.checked(start, Crew {}, steps).end()
  expect end.is_wanted_out() and end.strays() == []
  expect others_moved(start, steps).size <= most_moved
}

test "the cellar is finished from any point in a plan that would go on to overload its weak spot" {
  set_time_limit(3m)
  stops: List<(Size, Int, Int)> = [
    (3, 140, 140), (2, 210, 150), (1, 280, 140), (0, 350, 140), (0, 350, 60),
    (1, 500, 140), (2, 210, 220), (3, 420, 140), (4, 130, 150),
  ]
  var request = Request { room: Example.cellar.room(), crew: Crew {}, effort: 3_000_000 }
  for (index, x, y) in stops[..each(1..=9)] {
    made = step(index, request.room.cabinets[index].pose, at(x, y))
    request.room = request.room.after(made)
    request.done.push(made)
  }

  end = Plan.checked(request.room, Crew {}, planner.best_steps(request) else []).end()
  expect end.is_wanted_out() and end.strays() == []
}

test "the society's plan has its people and its marks, when each centimetre is looked at" {
  set_time_limit(3m)
  start = Example.society.room()
  steps = planner.best_steps(Request { room: start, crew: Crew {}, effort: 3_000_000 }) else []
  found = Plan.checked(start, Crew {}, steps)
  expect found.end().is_wanted_out()
  for i, made in steps {
    (before, after) = (found.rooms[i], found.rooms[i + 1])
    expect model.reached(before)[made.cabinet]
    expect before.ends_outside(made) or model.reached(after)[made.cabinet]
    expect margin.squeeze(before, made)?.gap == model.smallest_gap(before, made)
  }
}
