// Putting the others back once the wanted cabinet is out. No one way suits every job, so several
// are tried, the cheap ones first, and the best is kept.
import ./clearing { Shuffler }
import ./draft { Draft }
import ./moves { steps_in }
import ./ranking
import ./request { Request, is_way_out }
import ./room { Step }
import ./route { Meter }
import ./trips
import ./unwinding

// This way out, followed by the best way back that's found.
pub fn best_after(cleared: Draft, request: Request) -> Draft {
  proved require is_way_out(cleared, request)

  claim result.comes_from(request.room)
  claim if request.has_way_back() { result.is_complete() }

  // Undoing the way out and then the ticks is enough, unless the rules have tightened or the
  // drawing has been corrected.
  var meter = Meter {}
  retraced = trips.retraced(cleared, request.done, request.crew, edit meter)
  var best = better(retraced, back_by_last_plan(cleared, request, edit meter))

  // But it takes out again each cabinet that the ticks have put back, so then it may be beaten even
  // if it works.
  unreturned = ticks_since_home(request)
  if not best.is_finished() or unreturned != request.done {
    // For those that undoing the ticks left out, such as one that's been corrected.
    best = better(best, trips.sent_home(retraced, request.crew, edit meter))

    // The shortest way, when the strays aren't in each other's way.
    best = better(best, trips.sent_home(cleared, request.crew, edit meter))

    // The only way that's sure to leave at home each cabinet that's there now.
    partway = trips.retraced(cleared, unreturned, request.crew, edit meter)
    best = better(best, trips.sent_home(partway, request.crew, edit meter))
  }

  // If that fails, the way back may lie through ticks that a correction cleared.
  if not best.is_finished() and not request.earlier.is_empty() {
    // This is sure to work if each correction can be undone just as it was drawn.
    history = steps_in(request.earlier) + request.done
    best = better(best, trips.retraced(cleared, history, request.crew, edit meter))

    // It takes a search to undo any others, such as a drag round a corner.
    var shuffler = Shuffler(request.crew, request.effort_for(:finding_way_back))
    best = better(best, unwinding.undone(retraced, request.earlier, edit shuffler))
  }

  // Once the room for a person has grown, a cabinet may have to move just to let people get to a
  // stray.
  if not best.is_finished() and request.room.person > 0 {
    best = better(best, with_others_making_way(best, request))
  }

  best
}

// When the next cabinet is chosen partway through putting back, the last plan has the rest of that
// still to do. So this undoes just the new way out, and goes on with those steps. It adds nothing
// if the last plan takes a cabinet out.
fn back_by_last_plan(cleared: Draft, request: Request, edit meter: Meter) -> Draft {
  claim result.carries_on(cleared)

  room = request.room
  if request.ahead.is_empty()
      or request.ahead.any(step => step.cabinet >= room.cabinets.size or room.ends_outside(step)) {
    return cleared
  }

  trips.attempted(cleared, trips.undoing(cleared.steps) + request.ahead, request.crew, edit meter)
}

fn with_others_making_way(draft: Draft, request: Request) -> Draft {
  claim result.carries_on(draft)

  var shuffler = Shuffler(request.crew, request.effort_for(:finding_way_back)), further = copy draft
  further.follow(unwinding.to_homes(copy draft.room, edit shuffler))
  further
}

fn better(take first: Draft, take second: Draft) -> Draft {
  claim result == old first or result == old second
  claim if (old first).is_complete() or (old second).is_complete() { result.is_complete() }

  if ranking.beats(second, first) { second } else { first }
}

// The ticked steps that each cabinet has made since it was last at home.
fn ticks_since_home(request: Request) -> List<Step> {
  var kept = List<Step>()
  for step in request.done {
    kept.push(step)
    if step.to == request.room.cabinets[step.cabinet].home {
      kept.retain(it => it.cabinet != step.cabinet)
    }
  }

  kept
}
