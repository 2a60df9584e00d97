import ./cabinet { Crew }
import ./draft { others_moved }
import ./plan { Plan }
import ./planner { Request }

test "no example has cabinets that overlap, or that stand on weak floor" {
  start = each(Example.society, :cellar, :barn, :empty).room()
  expect start.clashes() == []
  expect not start.cabinets.any(it => start.is_on_weak_floor(it))
}

// A weaker search mustn't be made up for by a longer wait. clearing.tests tries it with less.
expect planner.usual_effort <= 24_000_000

test "each example gets its cabinet out, and the rest back, and moves few" {
  set_time_limit(120s)
  (example, most_moved) = each((Example.society, 5), (Example.cellar, 4), (Example.barn, 7))
  start = example.room()
  steps = planner.best_steps(Request { room: start, crew: Crew {} }) else []
  end = Plan.checked(start, Crew {}, steps).end()
  expect end.is_wanted_out() and end.strays() == []
  expect others_moved(start, steps).size <= most_moved
}
