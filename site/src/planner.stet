// The whole search: clear a way, get the cabinet out, and put the others back.
import ./clearing { Shuffler }
import ./draft { Draft }
import ./easing
import ./moves { Move, steps_in }
import ./plan { Plan, followed }
import ./ranking
import ./request { Request, as_far_as_allowed, as_way_out, is_way_out }
import ./retracing { can_retrace }
import ./room { Room, Step }
import ./route { Meter }
import ./snag
import ./trips
import ./unwinding
import ./ways_back

part offer

// The last plan is kept if it still works, unless a new one is better by more than its distances.
// So a small edit doesn't change the steps on someone who's following them.
export fn best_steps(request: Request) -> List<Step>? {
  // If the steps so far could be undone, any plan that the page accepts puts everything back.
  claim if request.has_way_back()
      and result is some(steps)
      and as_way_out(request, steps) is some(whole) {
    whole.room.is_tidy()
  }

  // If the last plan still finishes the job, so does the answer. It's that plan, or a better one.
  claim if request.room.clashes().is_empty()
      and as_way_out(request, request.ahead) is some(shown)
      and shown.is_complete() {
    result is some(steps)
      and as_way_out(request, steps) is some(now)
      and now.is_complete()
      and (steps == request.ahead or ranking.clearly_beats(now, shown))
  }

  // If it's still allowed as far as the wanted cabinet's leaving, there's an answer.
  claim if request.room.clashes().is_empty()
      and Plan.checked(request.room, request.crew, request.ahead).end().is_wanted_out() {
    result is not none
  }

  if not request.room.clashes().is_empty() { return none }

  proposed = replanned(request)
  shown = as_way_out(request, request.ahead) else return proposed
  if proposed is some(steps) and as_way_out(request, steps) is some(now) {
    return if ranking.clearly_beats(now, shown) { steps } else { shown.steps }
  }

  if shown.is_finished() { shown.steps } else { proposed }
}

// The best of a new plan and what can be made of the last one.
fn replanned(request: Request) -> List<Step>? {
  claim if request.has_way_back()
      and result is some(steps)
      and as_way_out(request, steps) is some(whole) {
    whole.room.is_tidy()
  }

  claim if Plan.checked(request.room, request.crew, request.ahead).end().is_wanted_out() {
    result is not none
  }

  kept = as_way_out(request, request.ahead) else resumed(request)
  var best: Draft? = none
  if kept is some(last) { best = eased(last, request) }

  // Unless the last plan finishes the job, things are put back afresh from wherever it stops being
  // allowed, or from where its cabinet leaves.
  if kept?.is_finished() != true
      and (kept else as_far_as_allowed(request, request.ahead)) is some(last) {
    best = finished_or(best, last, request)
    if last.steps.find_where(step => request.room.ends_outside(step)) is some(exit)
        and exit + 1 < last.steps.size
        and as_way_out(request, last.steps[..=exit]) is some(cleared) {
      best = finished_or(best, cleared, request)
    }
  }

  proposed = if snag.find(request.room, request.crew) is none { search(request) } else { none }
  if proposed is some(steps) and as_way_out(request, steps) is some(cleared) {
    best = finished_or(best, cleared, request)
  }

  // Steps that break a rule aren't hidden, so that the tests see them, and Job.settle turns them
  // down.
  if best is some(found) { found.steps } else { proposed }
}

// The whole plan for this way out, unless the best so far is as good.
fn finished_or(best: Draft?, cleared: Draft, request: Request) -> Draft {
  proved require is_way_out(cleared, request)

  claim result.comes_from(request.room) or result == best
  claim if request.has_way_back() { result.is_complete() }

  fresh = eased(finished(cleared, request), request)
  if best is some(last) and not ranking.clearly_beats(fresh, last) { last } else { fresh }
}

fn eased(draft: Draft, request: Request) -> Draft {
  easing.eased(request.room, draft, request.crew, request.effort_for(:easing))
}

// After a correction, the last plan may still work if the cabinets are first pushed back to where
// it expects them.
fn resumed(request: Request) -> Draft? {
  claim if result is some(cleared) { is_way_out(cleared, request) }

  if request.earlier.is_empty() { return none }

  var shuffler = Shuffler(request.crew, request.effort_for(:resuming))
  pushes = unwinding.to_start_of(request.ahead, request.room, edit shuffler)
  whole = try as_way_out(request, pushes + request.ahead)

  // Otherwise each correction would add another step to it.
  var meter = Meter {}
  as_way_out(
    request,
    trips.tidied(
      request.room,
      whole,
      request.crew,
      edit meter,
      request.effort_for(:resuming),
    ).steps,
  )
}

// Steps that get the wanted cabinet out, and put nothing back.
fn search(request: Request) -> List<Step>? {
  (start, crew) = (request.room, request.crew)
  if start.wanted is some(wanted) and not start.is_wanted_out() {
    // The margin is left out at first, so that it can't cost a plan or move another cabinet.
    careless = Room { ..start, margin: 0 }
    var shuffler = Shuffler(crew, request.effort_for(:clearing)), meter = Meter {}
    found = try shuffler.find_way_out(careless, wanted)
    steps =
      trips.tidied(careless, found, crew, edit meter, request.effort_for(:tidying_way_out)).steps
    return if start.margin == 0 { steps } else { with_margin(request, wanted, steps) }
  }

  some([])
}

// A way out that moves no more cabinets than these steps do, and is less tight if it can be.
fn with_margin(request: Request, wanted: Size, steps: [Step]) -> List<Step> {
  (start, crew) = (request.room, request.crew)
  var given = Draft { room: start }, meter = Meter {}
  given.follow(steps)
  rerouted = trips.tidied(start, given, crew, edit meter, request.effort_for(:rerouting))
  if rerouted.moved() == 0 or rerouted.tightness().steps == 0 { return rerouted.steps }

  var shuffler = Shuffler(crew, request.effort_for(:finding_roomier_way))
  found = shuffler.find_roomier_way(start, wanted, rerouted)
  trips.tidied(start, found, crew, edit meter, request.effort_for(:tidying_way_out)).steps
}

fn finished(cleared: Draft, request: Request) -> Draft {
  proved require is_way_out(cleared, request)

  claim result.comes_from(request.room)
  claim if request.has_way_back() { result.is_complete() }

  var meter = Meter {}
  whole = ways_back.best_after(cleared, request)
  trips.tidied(request.room, whole, request.crew, edit meter, request.effort_for(:tidying_plan))
}
