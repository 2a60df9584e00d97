// A trip is a run of steps by one cabinet. Working in trips lets a plan be retraced, to put things
// back, and be rid of the moves that it turns out not to need.
import ./cabinet { Cabinet, Crew, Pose }
import ./draft { Draft }
import ./people
import ./plan { Plan, followed }
import ./ranking
import ./retracing { can_retrace, leads_home }
import ./room { Room, Step }
import ./route { Goal, Meter }

// `hint` is how the trip went last time, which saves finding a route if that still works.
data Trip { cabinet: Size, to: Pose, hint: List<Step> }

spec fn Trip.is_as_hinted(self) -> Bool {
  @hint.last()?.to == @to and every step in @hint { step.cabinet == @cabinet }
}

spec fn hints(trips: [Trip]) -> [Step] { trips.flat_map(trip => trip.hint) }

fn trips_in(steps: [Step]) -> List<Trip> {
  claim hints(result) == steps and every trip in result { trip.is_as_hinted() }

  var trips = List<Trip>()
  for at, step in steps {
    invariant hints(trips) == steps[..at] and every made in trips { made.is_as_hinted() }

    if trips.last()?.cabinet == step.cabinet {
      edit trip = trips[trips.size - 1]
      trip.to = step.to
      trip.hint.push(step)
    } else {
      trips.push(Trip { cabinet: step.cabinet, to: step.to, hint: [step] })
    }
  }

  trips
}

// Adds a trip to the draft, or returns false if it can't be made as things stand.
fn travel(edit draft: Draft, trip: Trip, crew: Crew, edit meter: Meter) -> Bool {
  spec before = old draft.room
  spec is_allowed = every at, step in trip.hint {
    followed(before, trip.hint[..at]).is_lawful(step, crew)
  }

  claim if trip.is_as_hinted() and is_allowed { draft.room == followed(before, trip.hint) }
  claim draft.carries_on(old draft)

  prove if trip.is_as_hinted() and is_allowed {
    followed(before, trip.hint[..0]).is_lawful(trip.hint[0], crew)
  }

  mover = draft.room.cabinets[trip.cabinet]
  if not crew.can_move(mover) { return false }

  meter.work += 20 * draft.room.cabinets.size + 2 * trip.hint.size * people.work(draft.room)
  if trip.hint.last()?.to == trip.to
      and Plan.checked(draft.room, crew, trip.hint).steps == trip.hint {
    draft.follow(trip.hint)
    return true
  }

  is_leaving =
    draft.room.wanted == trip.cabinet and draft.room.is_out(Cabinet { ..mover, pose: trip.to })
  goal: Goal = if is_leaving { :out } else { :at(trip.to) }
  steps = route.open(draft.room, trip.cabinet, goal, edit meter) else return false
  draft.follow(steps)
  true
}

// Puts things back by undoing every trip, newest first, including those in the `past` steps that
// came before the draft. That always works unless a rule has tightened since, because a step can be
// made in reverse, and the cabinet that has left only makes more room.
pub fn retraced(take draft: Draft, past: [Step], crew: Crew, edit meter: Meter) -> Draft {
  spec given = old draft
  spec is_open = can_retrace(given.room, crew, past + given.steps)
  claim if is_open {
    result.room.is_tidy() and result.room.is_wanted_out() == given.room.is_wanted_out()
  }

  claim result.carries_on(given)

  steps = undoing(past + draft.steps)
  attempted(draft, steps, crew, edit meter)
}

pub fn undoing(steps: [Step]) -> List<Step> { steps.reversed().map(step => step.reversed()) }

// Makes each trip in these steps, by another route if it has to, and skips any that can't be made.
pub fn attempted(take draft: Draft, steps: [Step], crew: Crew, edit meter: Meter) -> Draft {
  spec given = old draft
  spec is_open = leads_home(given.room, crew, steps)
  claim if is_open {
    result.room.is_tidy() and result.room.is_wanted_out() == given.room.is_wanted_out()
  }

  claim result.carries_on(given)

  trips = trips_in(steps)
  for at, trip in trips {
    invariant if is_open { leads_home(draft.room, crew, hints(trips[at..])) }
    invariant if is_open { draft.room.is_wanted_out() == given.room.is_wanted_out() }

    spec rest = hints(trips[at + 1..])
    prove hints(trips[at..]) == trip.hint + rest
    if draft.room.is_out(draft.room.cabinets[trip.cabinet]) {
      proof if is_open {
        retracing.a_trip_is_skipped(draft.room, crew, trip.cabinet, trip.hint, rest)
      }

      continue
    }

    proof if is_open {
      retracing.a_trip_is_made(draft.room, crew, trip.cabinet, trip.hint, rest)
    }

    _ = travel(edit draft, trip, crew, edit meter)
  }

  draft
}

// Sends the strays straight home, which needs no trips to retrace. One that goes early may shut
// another out, so those that were shut out go first in the next round.
pub fn sent_home(start: Draft, crew: Crew, edit meter: Meter) -> Draft {
  claim result.carries_on(start)

  var best = start, order = start.room.strays().filter(it => crew.can_move(start.room.cabinets[it]))
  for _ in 0..order.size {
    var draft = start
    while send_first(edit draft, order, crew, edit meter) {}

    left_out = order.filter(it => draft.room.strays().has(it))
    if ranking.beats(draft, best) { best = draft }
    if left_out.is_empty() { break }
    order = left_out + order.filter(it => not left_out.has(it))
  }

  best
}

// Sends home the first of these that can get there, or returns false if none can.
fn send_first(edit draft: Draft, order: [Size], crew: Crew, edit meter: Meter) -> Bool {
  claim draft.carries_on(old draft)

  for index in order {
    home = draft.room.cabinets[index].home
    if draft.room.cabinets[index].pose == home { continue }
    if travel(edit draft, Trip { cabinet: index, to: home, hint: [] }, crew, edit meter) {
      return true
    }
  }

  false
}

fn replayed(start: Room, trips: [Trip], crew: Crew, edit meter: Meter) -> Draft? {
  claim if result is some(found) { found.comes_from(start) }

  var draft = Draft { room: start }
  for trip in trips {
    if not travel(edit draft, trip, crew, edit meter) { return none }
  }

  draft
}

// The lists that might do the job better by changing the trip at `index`. It may be left out, take
// a shorter route, or go straight to where the cabinet's next trip would have ended.
fn shortcuts(trips: [Trip], index: Size) -> List<List<Trip>> {
  trip = trips[index]
  (before, after) = (trips[..index], trips[index + 1..])
  var found: List<List<Trip>> = [before + after, before + [Trip { ..trip, hint: [] }] + after]
  if after.find_where(it => it.cabinet == trip.cabinet) is some(next) {
    direct = Trip { ..trip, to: after[next].to, hint: [] }
    found.push(before + [direct] + after[..next] + after[next + 1..])
  }

  found
}

// Takes shortcuts until none is left, or the meter passes `limit`.
pub fn tidied(start: Room, take draft: Draft, crew: Crew, edit meter: Meter, limit: Int) -> Draft {
  claim if (old draft).comes_from(start) { result.comes_from(start) }
  claim if (old draft).is_complete() { result.is_complete() }

  var index = 0, tried = 0
  while meter.work < limit {
    trips = trips_in(draft.steps)
    if tried >= trips.size { break }

    (index, tried) = ((index + 1) % trips.size, tried + 1)
    for shorter in shortcuts(trips, index) {
      other = replayed(start, shorter, crew, edit meter) else continue
      if ranking.beats(other, draft) { (draft, tried) = (other, 0) }
    }
  }

  draft
}
