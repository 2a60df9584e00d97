// Clearing a way. A cabinet takes its cheapest route as if it could go through the others, and each
// one that it would hit is first brought somewhere clear of that route, by the same method. Tolls
// and orders are random, so that each attempt tries something new.
import random { Rng }
import ./cabinet { Crew, Pose }
import ./chart { Toll, barred }
import ./draft { Draft }
import ./floor { grid }
import ./geometry { Sweep }
import ./room { Room, Step, max_cabinets }
import ./route { Goal, Meter }

// How long a chain of cabinets may be, in which each is in the way of the one before.
const longest_chain = 16

pub type Shuffler {
  crew: Crew,
  // The search gives up once the meter passes this.
  limit: Int,
  pub meter: Meter = Meter {},
  // The seed is fixed, so the same room always gets the same plan.
  rng: Rng = random.new(1970),
  // An attempt is dropped if it would have more cabinets out of place than this.
  most_strays: Int = max_cabinets,
}

pub fn Shuffler.new(crew: Crew, limit: Int) -> Shuffler { Shuffler { crew, limit } }

fn Shuffler.is_spent(self) -> Bool { @meter.work > @limit }

// The best of many attempts, half of which start from partway through the best so far.
pub fn Shuffler.find_way_out(edit self, room: Room, wanted: Size) -> Draft? {
  var best = Draft { room }
  if route.open(room, wanted, :out, edit @meter) is some(steps) {
    best.follow(steps)
    return best
  }

  // Once there's a way out, this many attempts in a row may fail to better it.
  patience = 100 + @limit / 50_000
  var failures = 0
  while not @is_spent() and not (best.room.is_wanted_out() and failures > patience) {
    var draft = Draft { room }
    if @rng.chance(0.5) {
      draft.follow(best.steps[..@rng.below(max(best.steps.size, 1))])
    }

    for _ in 0..@rng.below(3) { @make_stop(edit draft, wanted) }

    // Tolls alone would never choose a way that moves many over one whose cabinet won't go. So
    // while there's no way out, every fourth attempt goes on to other routes until none is left.
    persists = not best.room.is_wanted_out() and failures % 4 == 3
    is_out = @bring(edit draft, wanted, :out, tries: if persists { room.cabinets.size } else { 1 })
    if is_out and (not best.room.is_wanted_out() or draft.bother() < best.bother()) {
      @most_strays = draft.room.strays().size + 1
      (best, failures) = (draft, 0)
    } else {
      failures += 1
    }
  }

  if best.room.is_wanted_out() { best } else { none }
}

// In a tight room the only free floor may be where the wanted cabinet stands. So it goes part of
// the way, or steps off its route, and others can then be parked behind it.
fn Shuffler.make_stop(edit self, edit draft: Draft, wanted: Size) {
  tolls = @tolls(draft.room, [])
  steps = route.cheapest(draft.room, wanted, :out, tolls, edit @meter) else return
  last = @rng.below(steps.size)
  goal: Goal = if @rng.chance(0.7) {
    :at(@somewhere_along(steps[last]))
  } else {
    :clear_of(draft.room.sweeps(steps[..=last]))
  }

  _ = @bring(edit draft, wanted, goal)
}

fn Shuffler.somewhere_along(edit self, step: Step) -> Pose {
  along = min(@rng.between(0, step.distance().ceil_div(grid)) * grid, step.distance())
  Pose {
    x: step.from.x + along * (step.to.x - step.from.x).clamp(-1, 1),
    y: step.from.y + along * (step.to.y - step.from.y).clamp(-1, 1),
    is_turned: step.to.is_turned,
  }
}

// A cabinet that's already out of its place is cheap to move again.
fn Shuffler.tolls(edit self, room: Room, waiting: [Size]) -> List<Toll> {
  var tolls = List<Toll>()
  for index, cabinet in room.cabinets {
    if waiting.has(index) or room.is_fixed(cabinet, @crew) or room.is_out(cabinet) {
      tolls.push(barred)
    } else if cabinet.pose != cabinet.home {
      tolls.push(@rng.between(300, 1200))
    } else {
      tolls.push(@rng.between(2000, 8000))
    }
  }

  tolls
}

// Brings a cabinet to its goal, or returns false and changes nothing. The `waiting` cabinets need
// this done before they can move, and their routes are `reserved`. Each further try keeps off the
// cabinets that wouldn't go in those before it.
fn Shuffler.bring(
  edit self,
  edit draft: Draft,
  index: Size,
  goal: Goal,
  reserved: [Sweep] = [],
  waiting: [Size] = [],
  tries: Size = 1,
) -> Bool {
  var tolls = @tolls(draft.room, waiting)
  for _ in 0..tries {
    if @is_spent() or waiting.size == longest_chain { return false }
    steps = route.cheapest(draft.room, index, goal, tolls, edit @meter) else return false

    var trial = draft
    if @clear(edit trial, draft.room.sweeps(steps), reserved, waiting + [index]) is some(stubborn) {
      tolls[stubborn] = barred
    } else {
      trial.follow(steps)
      draft = trial
      return true
    }
  }

  false
}

// Moves every cabinet off these sweeps, or returns one that won't go.
fn Shuffler.clear(
  edit self,
  edit draft: Draft,
  sweeps: [Sweep],
  reserved: [Sweep],
  waiting: [Size],
) -> Size? {
  keep_clear = sweeps + reserved
  goal = Goal.clear_of(copy keep_clear)

  // Only the first link of a chain gets a second route. Further down, starting afresh was found to
  // solve more rooms than trying again.
  tries = if waiting.size == 1 { 2 } else { 1 }
  loop {
    in_the_way = draft.room.standing_on(sweeps).filter(index => not waiting.has(index))
    blocker = try @rng.choice(in_the_way)
    if strays_after(draft.room, waiting + in_the_way) > @most_strays { return blocker }
    if not @bring(edit draft, blocker, goal, reserved: keep_clear, waiting: waiting, tries: tries) {
      return blocker
    }
  }
}

// How many cabinets, other than the wanted one, would be out of place once these had moved.
fn strays_after(room: Room, moving: [Size]) -> Int {
  Set.of((room.strays() + moving).filter(index => room.wanted != index)).size
}
