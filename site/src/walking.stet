// What it means for a person to reach a cabinet, in steps of a centimetre, and the lemmas that tie
// people.stet to it. A person's place is that of their north-west corner. Nothing here is built
// into the page.
import ./cabinet { Cabinet }
import ./floor { Floor, Patch }
import ./geometry { Rect, any_covers }
import ./room { Room }

pub spec fn is_in(rect: Rect, size: Int, x: Int, y: Int) -> Bool {
  rect.left <= x and x + size <= rect.right and rect.top <= y and y + size <= rect.bottom
}

pub spec fn is_on(rect: Rect, size: Int, x: Int, y: Int) -> Bool {
  rect.left < x + size and x < rect.right and rect.top < y + size and y < rect.bottom
}

// In the room, in the doorway, or outside the door.
pub spec fn is_on_floor(floor: Floor, size: Int, x: Int, y: Int) -> Bool {
  is_in(floor.area(), size, x, y) or is_in(floor.exit_lane(), size, x, y)
}

pub spec fn misses_walls(room: Room, patches: [Patch], x: Int, y: Int) -> Bool {
  every patch in patches {
    patch.ground is not :wall or not is_on(patch.rect, room.person, x, y)
  }
}

pub spec fn misses_cabinets(room: Room, cabinets: [Cabinet], x: Int, y: Int) -> Bool {
  every it in cabinets {
    room.is_out(it) or not is_on(it.footprint(), room.person, x, y)
  }
}

pub spec fn can_stand(room: Room, x: Int, y: Int) -> Bool {
  is_on_floor(room.floor, room.person, x, y)
    and misses_walls(room, room.floor.patches, x, y)
    and misses_cabinets(room, room.cabinets, x, y)
}

pub spec fn is_outdoors(room: Room, x: Int, y: Int) -> Bool {
  not is_on(room.floor.outline(), room.person, x, y)
}

// Whether a walk of up to this many centimetres leads here from outdoors.
spec fn is_within(room: Room, x: Int, y: Int, cm: Int) -> Bool {
  decreases cm

  if not can_stand(room, x, y) { return false }
  if is_outdoors(room, x, y) { return true }
  cm > 0
    and (is_within(room, x - 1, y, cm - 1)
      or is_within(room, x + 1, y, cm - 1)
      or is_within(room, x, y - 1, cm - 1)
      or is_within(room, x, y + 1, cm - 1))
}

spec data Length { cm: Int }

pub spec fn can_walk_to(room: Room, x: Int, y: Int) -> Bool {
  any length: Length { length.cm >= 0 and is_within(room, x, y, length.cm) }
}

// Whether a person here is flush against at least 20 cm of one of its sides.
pub spec fn is_flush(rect: Rect, size: Int, x: Int, y: Int) -> Bool {
  across = min(x + size, rect.right) - max(x, rect.left)
  down = min(y + size, rect.bottom) - max(y, rect.top)
  (across == 0 and down >= 20) or (down == 0 and across >= 20)
}

pub spec fn can_walk_up_to(room: Room, rect: Rect) -> Bool {
  any x: Int {
    any y: Int {
      can_walk_to(room, x, y) and is_flush(rect, room.person, x, y)
    }
  }
}

pub spec fn is_all_free(room: Room, places: Rect) -> Bool {
  every x: Int {
    every y: Int { not places.covers(x, y) or can_stand(room, x, y) }
  }
}

pub spec fn is_all_walkable(room: Room, places: Rect) -> Bool {
  every x: Int {
    every y: Int { not places.covers(x, y) or can_walk_to(room, x, y) }
  }
}

proof fn a_walk_will_do(room: Room, x: Int, y: Int, length: Length) {
  require length.cm >= 0 and is_within(room, x, y, length.cm)

  claim can_walk_to(room, x, y)
}

pub proof fn a_walk_starts_outdoors(room: Room, places: Rect) {
  require every x: Int {
    every y: Int {
      not places.covers(x, y) or (can_stand(room, x, y) and is_outdoors(room, x, y))
    }
  }

  claim is_all_walkable(room, places)
}

proof fn a_walk_goes_on(room: Room, from_x: Int, from_y: Int, x: Int, y: Int) {
  require can_walk_to(room, from_x, from_y) and can_stand(room, x, y)
  require (x - from_x).abs() + (y - from_y).abs() == 1

  claim can_walk_to(room, x, y)

  prove every length: Length {
    if length.cm >= 0 and is_within(room, from_x, from_y, length.cm) { can_walk_to(room, x, y) }
  } by {
    a_walk_will_do(room, x, y, Length { cm: length.cm + 1 })
  }
}

proof fn a_walk_crosses(room: Room, places: Rect, from_x: Int, from_y: Int, x: Int, y: Int) {
  require is_all_free(room, places) and places.covers(from_x, from_y) and places.covers(x, y)
  require can_walk_to(room, from_x, from_y)
  decreases (x - from_x).abs() + (y - from_y).abs()

  claim can_walk_to(room, x, y)

  if x != from_x or y != from_y {
    last_x = if x < from_x { x + 1 } else if x > from_x { x - 1 } else { x }
    last_y = if x != from_x { y } else if y < from_y { y + 1 } else { y - 1 }
    a_walk_crosses(room, places, from_x, from_y, last_x, last_y)
    a_walk_goes_on(room, last_x, last_y, x, y)
  }
}

pub proof fn a_walk_spreads(room: Room, here: Rect, next: Rect) {
  require is_all_walkable(room, here) and is_all_free(room, next) and next.adjoins(here)

  claim is_all_walkable(room, next)

  // These are the two places, one in each, that are nearest each other.
  (left, top) = (max(here.left, next.left), max(here.top, next.top))
  (from_x, from_y) = (min(left, here.right - 1), min(top, here.bottom - 1))
  (to_x, to_y) = (min(left, next.right - 1), min(top, next.bottom - 1))
  if from_x != to_x or from_y != to_y { a_walk_goes_on(room, from_x, from_y, to_x, to_y) }
  prove every x: Int {
    every y: Int {
      if next.covers(x, y) { can_walk_to(room, x, y) }
    }
  } by {
    a_walk_crosses(room, next, to_x, to_y, x, y)
  }
}

// Whether each free place is in one list or the other, and those outdoors are in the first.
pub spec fn is_shared_out(room: Room, found: [Rect], rest: [Rect]) -> Bool {
  every x: Int {
    every y: Int {
      not can_stand(room, x, y)
        or any_covers(found, x, y)
        or (any_covers(rest, x, y) and not is_outdoors(room, x, y))
    }
  }
}

pub spec fn are_apart(found: [Rect], rest: [Rect]) -> Bool {
  every here in found {
    every other in rest { not other.adjoins(here) }
  }
}

proof fn a_walk_stays_in(room: Room, found: [Rect], rest: [Rect], x: Int, y: Int, cm: Int) {
  require is_shared_out(room, found, rest) and are_apart(found, rest)
  decreases cm

  claim if is_within(room, x, y, cm) { any_covers(found, x, y) }

  if cm > 0 and can_stand(room, x, y) {
    a_walk_stays_in(room, found, rest, x - 1, y, cm - 1)
    a_walk_stays_in(room, found, rest, x + 1, y, cm - 1)
    a_walk_stays_in(room, found, rest, x, y - 1, cm - 1)
    a_walk_stays_in(room, found, rest, x, y + 1, cm - 1)
  }
}

pub proof fn no_walk_is_missed(room: Room, found: [Rect], rest: [Rect], x: Int, y: Int) {
  require is_shared_out(room, found, rest) and are_apart(found, rest)

  claim if can_walk_to(room, x, y) { any_covers(found, x, y) }

  prove every length: Length {
    if is_within(room, x, y, length.cm) { any_covers(found, x, y) }
  } by {
    a_walk_stays_in(room, found, rest, x, y, length.cm)
  }
}

// Whether a person who can stand somewhere in the first room can stand there in the second.
pub spec fn is_roomier(room: Room, emptier: Room) -> Bool {
  emptier.floor.outline() == room.floor.outline()
    and emptier.person == room.person
    and every x: Int {
      every y: Int { not can_stand(room, x, y) or can_stand(emptier, x, y) }
    }
}

proof fn a_walk_is_still_clear(room: Room, emptier: Room, x: Int, y: Int, cm: Int) {
  require is_roomier(room, emptier)
  decreases cm

  claim if is_within(room, x, y, cm) { is_within(emptier, x, y, cm) }

  if cm > 0 and can_stand(room, x, y) {
    a_walk_is_still_clear(room, emptier, x - 1, y, cm - 1)
    a_walk_is_still_clear(room, emptier, x + 1, y, cm - 1)
    a_walk_is_still_clear(room, emptier, x, y - 1, cm - 1)
    a_walk_is_still_clear(room, emptier, x, y + 1, cm - 1)
  }
}

proof fn a_place_is_still_walked_to(room: Room, emptier: Room, x: Int, y: Int) {
  require is_roomier(room, emptier)

  claim if can_walk_to(room, x, y) { can_walk_to(emptier, x, y) }

  prove every length: Length {
    if is_within(room, x, y, length.cm) { is_within(emptier, x, y, length.cm) }
  } by {
    a_walk_is_still_clear(room, emptier, x, y, length.cm)
  }
}

// Taking cabinets or walls away never shuts a person out.
pub proof fn it_is_still_reached(room: Room, emptier: Room, rect: Rect) {
  require is_roomier(room, emptier)

  claim if can_walk_up_to(room, rect) { can_walk_up_to(emptier, rect) }

  prove every x: Int {
    every y: Int {
      if can_walk_to(room, x, y) { can_walk_to(emptier, x, y) }
    }
  } by {
    a_place_is_still_walked_to(room, emptier, x, y)
  }
}
