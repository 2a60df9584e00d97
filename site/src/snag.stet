// Why there's no plan. Each of these can be seen without searching, by taking obstacles away until
// a route appears.
import ./cabinet { Crew }
import ./chart { Toll, barred }
import ./floor { Floor }
import ./geometry { Sweep }
import ./room { Room }
import ./route { Meter }

pub type Snag =
  | clashes(List<Size>)
  | pinned
  | too_heavy(needed: Int)
  | weak_underfoot(wanted: Size)
  | narrow_door
  // It's just as wide as the door, but an odd size counts as the next even one.
  | odd_width
  | walls
  | weak_floor
  // Every route is shut by cabinets that can't be moved. These are the ones on the best of them.
  | held_by(List<Size>)
  // The same, where the `load` of some of them leaves weak floor too little to spare.
  | weighed_down(load: List<Size>, standing: List<Size>)

// Returns none if a plan may exist, though the search still has to find it.
pub fn find(drawn: Room, crew: Crew) -> Snag? {
  // Each of these reasons holds however little room the people take.
  room = drawn.on_rails()
  clashes = room.clashes()
  if not clashes.is_empty() { return :clashes(clashes) }
  wanted = try room.wanted
  mover = room.cabinets[wanted]
  if room.is_out(mover) { return none }

  if mover.is_pinned { return :pinned }
  if room.is_on_weak_floor(mover) { return :weak_underfoot(wanted) }
  narrowest = min(mover.width, mover.depth)
  if narrowest > room.floor.door.width { return :narrow_door }
  if narrowest.round_up(2) > room.floor.door.width { return :odd_width }
  sweeps = best_route(room, wanted, crew) else return without_route(room, wanted, crew)
  if not crew.can_move(mover) { return :too_heavy(crew.needed_for(mover)) }

  tolls = immovable_tolls(room, crew, barred)
  shut = room.patches_under(sweeps).filter(it => route.to_move_off(room, wanted, it, tolls) is none)
  load = room.weighing_on(shut).filter(index => tolls[index] > 0)
  standing = room.standing_on(sweeps).filter(index => tolls[index] > 0)
  if (load + standing).is_empty() or has_way_round(room, wanted, crew) { return none }
  if load.is_empty() { :held_by(standing) } else { :weighed_down(load, standing) }
}

// Only the cabinets that can't be moved have a toll.
fn immovable_tolls(room: Room, crew: Crew, toll: Toll) -> List<Toll> {
  room.immovable(crew).map(is_fixed => if is_fixed { toll } else { 0 })
}

// The best route may go through an immovable cabinet only because the way round it is very long.
fn has_way_round(room: Room, wanted: Size, crew: Crew) -> Bool {
  var meter = Meter {}
  route.cheapest(room, wanted, :out, immovable_tolls(room, crew, barred), edit meter) is not none
}

// The route that the fewest cabinets that can't be moved are in the way of.
fn best_route(room: Room, wanted: Size, crew: Crew) -> List<Sweep>? {
  var meter = Meter {}
  room.sweeps(
    try route.cheapest(room, wanted, :out, immovable_tolls(room, crew, 90_000), edit meter)
  )
}

fn without_route(room: Room, wanted: Size, crew: Crew) -> Snag {
  sound_floor = Floor { ..room.floor, patches: room.floor.patches.filter(it => it.ground is :wall) }
  has_route = best_route(Room { ..room, floor: sound_floor }, wanted, crew) is not none
  if has_route { :weak_floor } else { :walls }
}
