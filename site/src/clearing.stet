// Clearing a way. A cabinet takes its cheapest route as if it could go through the others, and each
// one that it would hit, or that weak floor couldn't bear as well, is first brought somewhere clear
// of that route, by the same method. So is each that keeps people from it. Tolls and orders are
// random, so that each attempt tries something new.
import random { Rng }
import ./cabinet { Cabinet, Crew, Pose }
import ./chart { Toll, barred }
import ./draft { Draft }
import ./floor { Floor, Patch, grid }
import ./geometry { Rect, Sweep }
import ./margin
import ./people
import ./ranking
import ./room { Room, Step, max_cabinets }
import ./route { Goal, Meter }
import ./stops
import ./walks

// How long a chain of cabinets may be, in which each is in the way of the one before.
const longest_chain = 16

pub type Shuffler {
  pub readonly crew: Crew,
  // The search gives up once the meter passes this.
  limit: Int,
  pub meter: Meter = Meter {},
  // The seed is fixed, so the same room always gets the same plan.
  rng: Rng = random.new(1970),
  // An attempt is dropped if it would have more cabinets out of place than this.
  most_strays: Int = max_cabinets,
}

pub fn Shuffler.new(crew: Crew, limit: Int) -> Shuffler { Shuffler { crew, limit } }

fn Shuffler.is_spent(self) -> Bool { @meter.work > @limit }

pub fn Shuffler.find_way_out(edit self, room: Room, wanted: Size) -> Draft? {
  var best = Draft { room }
  if route.open(room, wanted, :out, edit @meter) is some(steps) {
    best.follow(steps)
    return best
  }

  best = @bettered(room, wanted, best)
  if best.room.is_wanted_out() { best } else { none }
}

// Tries for fewer tight steps than this way out has, without moving more cabinets.
pub fn Shuffler.find_roomier_way(edit self, room: Room, wanted: Size, known: Draft) -> Draft {
  @most_strays = known.room.strays().size
  @bettered(room, wanted, known)
}

// The best of many attempts at a way out, or `best` if none is better.
fn Shuffler.bettered(edit self, room: Room, wanted: Size, take best: Draft) -> Draft {
  // Once there's a way out, this many attempts in a row may fail to better it.
  patience = 100 + @limit / 50_000
  var failures = 0
  while not @is_spent() {
    has_way_out = best.room.is_wanted_out()
    if has_way_out and failures > patience { break }

    start = @starting_point(room, best)
    tactics = if has_way_out { Tactics {} } else { @tactics_when_stuck(room, failures) }
    if @attempt(start, wanted, tactics) is some(found)
        and (not has_way_out or ranking.is_better_way_out(found, best)) {
      @most_strays = found.room.strays().size + if room.margin == 0 { 1 } else { 0 }
      (best, failures) = (found, 0)
    } else {
      failures += 1
    }
  }

  best
}

// A good way out takes a run of lucky choices, which a fresh attempt seldom repeats. So half of
// them keep the beginning of the best so far, and only choose the rest again. The other half start
// afresh, in case that beginning is what's wrong with it. The barn's score in clearing.tests is 290
// this way, 299 if every attempt starts afresh, and 303 if none does.
fn Shuffler.starting_point(edit self, room: Room, best: Draft) -> Draft {
  var draft = Draft { room }
  if @rng.chance(0.5) {
    draft.follow(best.steps[..@rng.below(max(best.steps.size, 1))])
  }

  draft
}

// What an attempt may try while there's no way out at all. Each gets past one kind of dead end, but
// takes more work or moves more cabinets, so none is used to better a way that's been found.
data Tactics {
  // Begins by letting people further in. A cabinet that's waiting to move may keep them from the
  // very ones that have to make room for it.
  opens_up: Bool = false,
  // Has the wanted cabinet wait beside its route. The shortest step off that is often backward,
  // which lets nothing past.
  steps_aside: Bool = false,
  // Goes on to other routes until none is left. Tolls alone would never choose a way that moves
  // many over one whose cabinet won't go.
  persists: Bool = false,
}

// Most rooms need neither of these, so they take turns with plain attempts.
const tactics_in_turn = [
  Tactics {},
  Tactics { steps_aside: true },
  Tactics {},
  Tactics { persists: true },
]

fn Shuffler.tactics_when_stuck(edit self, room: Room, failures: Int) -> Tactics {
  Tactics {
    ..tactics_in_turn[failures % tactics_in_turn.size],
    opens_up: room.person > 0 and @rng.chance(0.5),
  }
}

// Takes the wanted cabinet out, with up to two stops on the way, or returns none if it won't go.
fn Shuffler.attempt(edit self, take draft: Draft, wanted: Size, tactics: Tactics) -> Draft? {
  if tactics.opens_up {
    for _ in 0..=@rng.below(6) { @open_up(edit draft) }
  }

  for _ in 0..@rng.below(3) {
    @make_stop(edit draft, wanted, :out, sideways: tactics.steps_aside)
  }

  tries = if tactics.persists { draft.room.cabinets.size } else { 1 }
  if @bring(edit draft, wanted, :out, tries: tries) { draft } else { none }
}

// Brings every stray home, even where they're in each other's way. Each has to be one that can
// move.
pub fn Shuffler.find_way_home(edit self, room: Room) -> Draft? {
  for _ in 0..100 {
    var draft = Draft { room }
    for _ in 0..8 * room.strays().size {
      if @is_spent() { return none }
      index = @rng.choice(draft.room.strays()) else break
      home = Goal.at(draft.room.cabinets[index].home)
      if not @bring(edit draft, index, home) { @make_stop(edit draft, index, home) }
    }

    if draft.room.strays().is_empty() { return draft }
  }

  none
}

// In a tight room the only free floor may be where the wanted cabinet stands. So it goes part of
// the way, or steps off its route, and others can then be parked behind it. Or it leaves the weak
// floor that it's on, so that they can cross that.
fn Shuffler.make_stop(
  edit self,
  edit draft: Draft,
  index: Size,
  end: Goal,
  sideways: Bool = false,
) {
  tolls = @tolls(draft.room, [])
  steps = route.cheapest(draft.room, index, end, tolls, edit @meter) else return
  last = @rng.below(steps.size)
  underfoot = draft.room.patches_under([:lane(draft.room.cabinets[index].footprint())])
  goal: Goal = if not underfoot.is_empty() and @rng.chance(0.3) {
    :clear_of(underfoot.map(spot => Sweep.lane(spot.rect)))
  } else if @rng.chance(0.7) {
    :at(@somewhere_along(steps[last]))
  } else {
    sweeps = draft.room.sweeps(steps[..=last])
    :clear_of(
      if sideways {
        sweeps + [aisle_of(steps[last], sweeps[last], draft.room.floor)]
      } else {
        sweeps
      }
    )
  }

  _ = @bring(edit draft, index, goal)
}

// Lets people through to any one cabinet, and usually has them move it from where it stands.
fn Shuffler.open_up(edit self, edit draft: Draft) {
  tolls = @tolls(draft.room, [])
  index = @rng.below(tolls.size)
  if tolls[index] == barred { return }

  walk = walks.cheapest(draft.room, index, tolls, edit @meter) else return
  own = Reservation { cabinet: index, sweeps: walks.sweeps(walk, draft.room.person) }
  var trial = draft
  if @clear(edit trial, [own], tolls) is none { draft = trial }
  if @rng.chance(0.7) {
    _ = @bring(edit draft, index, :clear_of([:lane(draft.room.cabinets[index].footprint())]))
  }
}

// The floor that a step would pass over if it ran from wall to wall.
fn aisle_of(step: Step, sweep: Sweep, floor: Floor) -> Sweep {
  if step.heading() is :north | :south {
    :lane(Rect { ..sweep.bounds(), top: 0, bottom: floor.depth })
  } else {
    :lane(Rect { ..sweep.bounds(), left: 0, right: floor.width })
  }
}

fn Shuffler.somewhere_along(edit self, step: Step) -> Pose {
  along = min(@rng.between(0, step.distance().ceil_div(grid)) * grid, step.distance())
  Pose {
    x: step.from.x + along * (step.to.x - step.from.x).clamp(-1, 1),
    y: step.from.y + along * (step.to.y - step.from.y).clamp(-1, 1),
    is_turned: step.to.is_turned,
  }
}

// A cabinet that's already out of its place is cheap to move again.
fn Shuffler.tolls(edit self, room: Room, waiting: [Size]) -> List<Toll> {
  is_fixed = room.immovable(@crew)
  var tolls = List<Toll>()
  for index, cabinet in room.cabinets {
    if waiting.has(index) or is_fixed[index] or room.is_out(cabinet) {
      tolls.push(barred)
    } else if cabinet.pose != cabinet.home {
      tolls.push(@rng.between(300, 1200))
    } else {
      tolls.push(@rng.between(2000, 8000))
    }
  }

  tolls
}

// A cabinet that people can't get to yet costs more to move out of this one's way, and can't be
// moved if they'd have to get past this one first.
fn Shuffler.charge_for_access(edit self, edit tolls: List<Toll>, room: Room, index: Size) {
  if room.person == 0 { return }

  @meter.work += 2 * people.work(room)
  var staying = stops.staying(room, index, tolls)
  staying.cabinets.push(room.cabinets[index])
  (now, ever) = (people.walkable(room), people.walkable(staying))
  for other, cabinet in room.cabinets {
    if tolls[other] == barred or people.leads_to(now, cabinet, room.person) { continue }
    tolls[other] = if people.leads_to(ever, cabinet, room.person) {
      tolls[other] + 4000
    } else {
      barred
    }
  }
}

// A cabinet that's waiting to move, with the floor that it will pass over and the weak spots there.
// `berth` has the floor that it would need for no step to be tight.
data Reservation {
  cabinet: Size,
  sweeps: List<Sweep>,
  spots: List<Patch> = [],
  berth: List<Sweep> = [],
}

// The floor on which another cabinet mustn't be parked meanwhile.
fn Reservation.shut_to(self, room: Room, parked: Cabinet) -> List<Sweep> {
  too_weak = @spots.filter(spot => {
    load = room.load_with(spot.rect, room.cabinets[@cabinet])
    spot.stops(load - room.weight_on(spot.rect, parked) + parked.weight)
  })

  @sweeps + too_weak.map(spot => Sweep.lane(spot.rect))
}

// Brings a cabinet to its goal, or returns false and changes nothing. The cabinets whose routes are
// `reserved` need this done before they can move. Each further try keeps off the cabinets that
// wouldn't go in those before it.
fn Shuffler.bring(
  edit self,
  edit draft: Draft,
  index: Size,
  goal: Goal,
  reserved: [Reservation] = [],
  tries: Size = 1,
) -> Bool {
  var tolls = @tolls(draft.room, reserved.map(it => it.cabinet))
  if not reserved.is_empty() { @charge_for_access(edit tolls, draft.room, index) }
  for _ in 0..tries {
    if @is_spent() or reserved.size == longest_chain { return false }
    steps = route.cheapest(draft.room, index, goal, tolls, edit @meter) else return false
    var trial = draft
    if @make_way(edit trial, index, steps, reserved, tolls) is some(stubborn) {
      tolls[stubborn] = barred
    } else {
      trial.follow(steps)
      draft = trial
      return true
    }
  }

  false
}

// Moves cabinets until these steps can be made, or returns one that won't go. A walk is reserved
// only once people turn out to be shut out, since it leaves less floor to park on.
fn Shuffler.make_way(
  edit self,
  edit draft: Draft,
  index: Size,
  steps: [Step],
  reserved: [Reservation],
  tolls: [Toll],
) -> Size? {
  sweeps = draft.room.sweeps(steps)
  berth = margin.berth(draft.room, steps)
  own = Reservation { cabinet: index, spots: draft.room.patches_under(sweeps), sweeps, berth }
  var chain = [own] + reserved
  loop {
    if @clear(edit draft, chain, tolls) is some(stubborn) { return stubborn }

    shut_out = try @first_out_of_reach(draft.room, steps)
    walk = walks.cheapest(shut_out, index, tolls, edit @meter) else return index
    chain[0].sweeps.append(walks.sweeps(walk, shut_out.person))
  }
}

// The room as it would be at the first stop of this route that people can't get to.
fn Shuffler.first_out_of_reach(edit self, room: Room, steps: [Step]) -> Room? {
  if room.person == 0 { return none }

  first = try steps.first()
  var then = room
  for stop in [first.from] + steps.filter(it => not room.ends_outside(it)).map(it => it.to) {
    then.cabinets[first.cabinet].pose = stop
    @meter.work += people.work(room)
    if not then.is_reached(first.cabinet) { return then }
  }

  none
}

// Moves cabinets until the first of these routes is open, or returns one that won't go. `tolls` are
// those by which that route was chosen.
fn Shuffler.clear(edit self, edit draft: Draft, reserved: [Reservation], tolls: [Toll]) -> Size? {
  (own, waiting) = (reserved[0], reserved.map(it => it.cabinet))

  // Only the first link of a chain gets a second route. Further down, starting afresh was found to
  // solve more rooms than trying again.
  tries = if waiting.size == 1 { 2 } else { 1 }
  loop {
    var in_the_way = draft.room.standing_on(own.sweeps).filter(index => {
      not waiting.has(index) and not draft.room.is_out(draft.room.cabinets[index])
    })

    for spot in own.spots {
      // One that wouldn't go on an earlier try may have been parked there since, which ends this
      // one.
      in_the_way.append(
        route.to_move_off(draft.room, own.cabinet, spot, tolls) else return own.cabinet
      )
    }

    blocker = try @rng.choice(@nearest_to_hand(draft.room, in_the_way))
    if strays_after(draft.room, waiting[..] + in_the_way) > @most_strays { return blocker }
    shut = reserved.flat_map(it => it.shut_to(draft.room, draft.room.cabinets[blocker]))

    // It's usually parked a margin further off, if there's room for that.
    berths = reserved.flat_map(it => it.berth)
    is_well_clear = not berths.is_empty()
      and @rng.chance(0.8)
      and @bring(edit draft, blocker, :clear_of(shut + berths), reserved: reserved)
    if not is_well_clear
        and not @bring(edit draft, blocker, :clear_of(shut), reserved: reserved, tries: tries) {
      return blocker
    }
  }
}

// Those of these cabinets that people can get to, or all of them if there are none such.
fn Shuffler.nearest_to_hand(edit self, room: Room, indexes: [Size]) -> List<Size> {
  if room.person == 0 or indexes.size <= 1 { return indexes }

  @meter.work += people.work(room)
  places = people.walkable(room)
  reached = indexes.filter(it => people.leads_to(places, room.cabinets[it], room.person))
  if reached.is_empty() { indexes } else { reached }
}

// How many cabinets, other than the wanted one, would be out of place once these had moved.
fn strays_after(room: Room, moving: [Size]) -> Int {
  Set.of((room.strays() + moving).filter(index => room.wanted != index)).size
}
