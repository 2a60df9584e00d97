// Whether more helpers would do better. It's a part of planner so that both run from one Wasm
// module.
part of planner

import ./cabinet { Crew, Helpers, max_helpers }
import ./draft { others_moved }

pub type Gain = a_way_out | more_put_back | fewer_moved(Int)

// A better plan that more helpers could carry out.
pub data Offer { helpers: Helpers, gain: Gain, steps: List<Step> }

// Only a number of helpers that frees another cabinet and leaves no snag can make a difference, and
// only the first few of those are tried. `present` is the plan for those who are there, if any.
export fn with_more_helpers(request: Request, present: List<Step>?) -> Offer? {
  (start, crew) = (request.room, request.crew)
  needs = start.cabinets.filter(it => not it.is_pinned).map(it => crew.needed_for(it))
  counts = List
    .filled_by(max_helpers + 1, count => count)
    .filter(count => count > crew.helpers and needs.has(count))
    .filter(count => snag.find(start, Crew { ..crew, helpers: count }) is none)
  var larger = Request { ..request, effort: request.effort_for(:trying_more_helpers) }
  for helpers in counts[..min(counts.size, 4)] {
    larger.crew.helpers = helpers
    steps = best_steps(larger) else continue

    // A plan that the present crew could manage was only luckier.
    if steps.all(step => crew.can_move(start.cabinets[step.cabinet])) { continue }
    if gain_of(request, present, steps) is some(gain) { return Offer { helpers, gain, steps } }
  }

  none
}

fn gain_of(request: Request, present: List<Step>?, offered: [Step]) -> Gain? {
  (strays_now, moved_now) = tally(request, present else return :a_way_out)
  (strays, moved) = tally(request, offered)
  if strays < strays_now { return :more_put_back }
  if strays == strays_now and moved < moved_now { :fewer_moved(moved_now - moved) } else { none }
}

// How many cabinets these steps leave out of place, and how many the whole job moves.
fn tally(request: Request, steps: [Step]) -> (Int, Int) {
  var draft = Draft { room: request.room }
  draft.follow(steps)
  (draft.room.strays().size, others_moved(request.room, request.done + steps).size)
}
