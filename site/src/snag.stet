// Why there's no plan. Each of these can be seen without searching, by taking obstacles away until
// a route appears.
import ./cabinet { Crew }
import ./chart { Toll, barred }
import ./floor { Floor }
import ./room { Room }
import ./route { Meter }

pub type Snag =
  | clashes(List<Size>)
  | pinned
  | too_heavy(needed: Int)
  | weak_underfoot
  | narrow_door
  | walls
  | weak_floor
  // Every route is shut by cabinets that can't be moved. These are the ones on the best of them.
  | held_by(List<Size>)

// Returns none if a plan may exist, though the search still has to find it.
pub fn find(room: Room, crew: Crew) -> Snag? {
  clashes = room.clashes()
  if not clashes.is_empty() { return :clashes(clashes) }
  wanted = try room.wanted
  mover = room.cabinets[wanted]
  if room.is_out(mover) { return none }

  if mover.is_pinned { return :pinned }
  if room.is_on_weak_floor(mover) { return :weak_underfoot }
  if min(mover.width, mover.depth) > room.floor.door.width { return :narrow_door }
  in_the_way =
    fixtures_on_best_route(room, wanted, crew) else return without_route(room, wanted, crew)
  if not crew.can_move(mover) { return :too_heavy(crew.needed_for(mover)) }
  if in_the_way.is_empty() or has_way_round(room, wanted, crew) {
    none
  } else {
    :held_by(in_the_way)
  }
}

// Only the cabinets that can't be moved have a toll.
fn fixture_tolls(room: Room, crew: Crew, toll: Toll) -> List<Toll> {
  room.cabinets.map(it => if room.is_fixed(it, crew) { toll } else { 0 })
}

// The best route may go through a fixture only because the way round it is very long.
fn has_way_round(room: Room, wanted: Size, crew: Crew) -> Bool {
  var meter = Meter {}
  route.cheapest(room, wanted, :out, fixture_tolls(room, crew, barred), edit meter) is not none
}

// The cabinets that can't be moved, on the route that meets the fewest of them.
fn fixtures_on_best_route(room: Room, wanted: Size, crew: Crew) -> List<Size>? {
  var meter = Meter {}
  tolls = fixture_tolls(room, crew, 90_000)
  steps = try route.cheapest(room, wanted, :out, tolls, edit meter)
  room.standing_on(room.sweeps(steps)).filter(index => index != wanted and tolls[index] > 0)
}

fn without_route(room: Room, wanted: Size, crew: Crew) -> Snag {
  sound_floor = Floor { ..room.floor, patches: room.floor.patches.filter(it => it.ground is :wall) }
  has_route = fixtures_on_best_route(Room { ..room, floor: sound_floor }, wanted, crew) is not none
  if has_route { :weak_floor } else { :walls }
}
