// The whole search: clear a way, get the cabinet out, and put the others back. A plan is a way out
// followed by a way back, and a way out comes either from the last plan or from a new search.
import ./clearing { Shuffler }
import ./draft { Draft }
import ./easing
import ./plan { Plan }
import ./ranking
import ./request { Request, Work, as_far_as_allowed, as_way_out, is_way_out }
import ./room { Room, Step }
import ./route { Meter }
import ./snag
import ./trips
import ./unwinding
import ./ways_back

part offer

// Decides whether to change the steps that were last shown. If they still work, they're kept unless
// the proposal clearly beats them, so that a small edit doesn't change the steps on someone who's
// following them. The proposal can be worse even if it was made from them, since easing may add a
// push that leaves a step just as tight.
export fn best_steps(request: Request) -> List<Step>? {
  // If the steps so far could be undone, any plan that the page accepts puts everything back.
  claim if request.has_way_back()
      and result is some(steps)
      and as_way_out(request, steps) is some(whole) {
    whole.room.is_tidy()
  }

  // If the last plan still finishes the job, so does the answer. It's that plan, or a better one.
  claim if request.room.clashes().is_empty()
      and as_way_out(request, request.ahead) is some(shown)
      and shown.is_complete() {
    result is some(steps)
      and as_way_out(request, steps) is some(now)
      and now.is_complete()
      and (steps == request.ahead or ranking.clearly_beats(now, shown))
  }

  // If it's still allowed as far as the wanted cabinet's leaving, there's an answer.
  claim if request.room.clashes().is_empty()
      and Plan.checked(request.room, request.crew, request.ahead).end().is_wanted_out() {
    result is not none
  }

  if not request.room.clashes().is_empty() { return none }

  proposed = proposal(request)
  shown = as_way_out(request, request.ahead) else return proposed
  if proposed is some(steps) and as_way_out(request, steps) is some(now) {
    return if ranking.clearly_beats(now, shown) { steps } else { shown.steps }
  }

  // There's no sound proposal. That's no reason to drop a plan that finishes the job.
  if shown.is_finished() { shown.steps } else { proposed }
}

// The best plan that can be made, from the last one or from a new way out.
fn proposal(request: Request) -> List<Step>? {
  claim if request.has_way_back()
      and result is some(steps)
      and as_way_out(request, steps) is some(whole) {
    whole.room.is_tidy()
  }

  claim if Plan.checked(request.room, request.crew, request.ahead).end().is_wanted_out() {
    result is not none
  }

  var best = made_from_last_plan(request)
  found = new_way_out(request)
  if found is some(steps) and as_way_out(request, steps) is some(cleared) {
    best = preferred(best, whole_plan(cleared, request))
  }

  // Steps that break a rule aren't hidden, so that the tests see them, and Job.settle turns them
  // down.
  if best is some(chosen) { chosen.steps } else { found }
}

// Returns none unless the last plan still gets the wanted cabinet out. A new search might not find
// that way again.
fn made_from_last_plan(request: Request) -> Draft? {
  claim if result is some(made) {
    made.comes_from(request.room) and (made.is_complete() or not request.has_way_back())
  }

  claim if Plan.checked(request.room, request.crew, request.ahead).end().is_wanted_out() {
    result is not none
  }

  kept = as_way_out(request, request.ahead) else resumed(request)
  as_it_is = kept.map(it => eased(it, request))
  if kept?.is_finished() == true { return as_it_is }

  // It doesn't finish the job, so things are put back afresh from wherever it stops being allowed,
  // or else from where its cabinet leaves.
  last = try (kept else as_far_as_allowed(request, request.ahead))
  best = preferred(as_it_is, whole_plan(last, request))
  if last.steps.find_where(step => request.room.ends_outside(step)) is some(exit)
      and exit + 1 < last.steps.size
      and as_way_out(request, last.steps[..=exit]) is some(cleared) {
    return preferred(best, whole_plan(cleared, request))
  }

  best
}

// After a correction, the last plan may still work if the cabinets are first pushed back to where
// it expects them.
fn resumed(request: Request) -> Draft? {
  claim if result is some(cleared) { is_way_out(cleared, request) }

  if request.earlier.is_empty() { return none }

  var shuffler = Shuffler(request.crew, request.effort_for(:resuming))
  pushes = unwinding.to_start_of(request.ahead, request.room, edit shuffler)
  whole = try as_way_out(request, pushes + request.ahead)

  // Otherwise each correction would add another step to it.
  as_way_out(request, tidied(whole, request, :resuming).steps)
}

// Plans are tried in order of how much they keep of the last one, so a tie goes to the first.
fn preferred(first: Draft?, second: Draft) -> Draft {
  claim result == first or result == second
  claim if second.is_complete() { result.is_complete() }

  if first is some(it) and not ranking.clearly_beats(second, it) { it } else { second }
}

// This way out and a way back, with needless trips dropped and tight steps eased.
fn whole_plan(cleared: Draft, request: Request) -> Draft {
  proved require is_way_out(cleared, request)

  claim result.comes_from(request.room)
  claim if request.has_way_back() { result.is_complete() }

  eased(tidied(ways_back.best_after(cleared, request), request, :tidying_plan), request)
}

fn tidied(take draft: Draft, request: Request, work: Work) -> Draft {
  var meter = Meter {}
  trips.tidied(request.room, draft, request.crew, edit meter, request.effort_for(work))
}

fn eased(draft: Draft, request: Request) -> Draft {
  easing.eased(request.room, draft, request.crew, request.effort_for(:easing))
}

// Steps that get the wanted cabinet out, and put nothing back.
fn new_way_out(request: Request) -> List<Step>? {
  if snag.find(request.room, request.crew) is not none { return none }
  wanted = request.room.wanted else return some([])
  if request.room.is_wanted_out() { return some([]) }

  // The margin is left out at first, so that it can't cost a plan or move another cabinet.
  careless = Request { ..request, room: Room { ..request.room, margin: 0 } }
  var shuffler = Shuffler(request.crew, request.effort_for(:clearing))
  steps = tidied(try shuffler.find_way_out(careless.room, wanted), careless, :tidying_way_out).steps
  if request.room.margin == 0 { steps } else { with_margin(request, wanted, steps) }
}

// A way out that moves no more cabinets than these steps do, and is less tight if it can be.
fn with_margin(request: Request, wanted: Size, steps: [Step]) -> List<Step> {
  (start, crew) = (request.room, request.crew)
  var given = Draft { room: start }, meter = Meter {}
  given.follow(steps)
  rerouted = trips.tidied(start, given, crew, edit meter, request.effort_for(:rerouting))
  if rerouted.moved() == 0 or rerouted.tightness().steps == 0 { return rerouted.steps }

  var shuffler = Shuffler(crew, request.effort_for(:finding_roomier_way))
  found = shuffler.find_roomier_way(start, wanted, rerouted)
  trips.tidied(start, found, crew, edit meter, request.effort_for(:tidying_way_out)).steps
}
