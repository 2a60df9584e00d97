// Where a person can walk to from the door. A person is a square, and their place is that of its
// north-west corner. So a rectangle here often stands for places: those of the squares it covers.
import ./cabinet { Cabinet }
import ./floor { Floor }
import ./geometry { Rect, any_covers, without }
import ./room { Person, Room }
import ./walking {
  can_stand, can_walk_to, can_walk_up_to, is_all_free, is_all_walkable, is_flush, is_on_floor,
  misses_cabinets, misses_walls,
}

// How much of a cabinet's side a person has to be flush against.
const grip = 20

// The places at which a person would be wholly inside this, if there are any.
fn places_in(rect: Rect, person: Person) -> List<Rect> {
  require person > 0

  if rect.width() < person or rect.depth() < person { return [] }
  [Rect { ..rect, right: rect.right - person + 1, bottom: rect.bottom - person + 1 }]
}

// The places at which a person would overlap this. A file may put a wall as far off as a Cm goes.
pub fn places_on(rect: Rect, person: Person) -> Rect {
  require person > 0

  Rect {
    ..rect,
    left: max(rect.left - person + 1, -10_000),
    top: max(rect.top - person + 1, -10_000),
  }
}

// The places from which a person can take hold of this cabinet, one strip to a side.
pub fn places_at(cabinet: Cabinet, person: Person) -> List<Rect> {
  require person > 0

  claim every x: Int {
    every y: Int {
      any_covers(result, x, y) == is_flush(cabinet.footprint(), person, x, y)
    }
  }

  rect = cabinet.footprint()
  (north, west) = (rect.top - person, rect.left - person)
  (left, right) = (west + grip, rect.right - grip + 1)
  (top, bottom) = (north + grip, rect.bottom - grip + 1)
  [
    Rect { left, right, top: north, bottom: north + 1 },
    Rect { left, right, top: rect.bottom, bottom: rect.bottom + 1 },
    Rect { top, bottom, left: west, right: west + 1 },
    Rect { top, bottom, left: rect.right, right: rect.right + 1 },
  ]
}

// The places in the room, in the doorway and outside the door, before anything is put in the way.
pub fn bare_places(floor: Floor, person: Person) -> List<Rect> {
  require person > 0

  claim every x: Int {
    every y: Int { any_covers(result, x, y) == is_on_floor(floor, person, x, y) }
  }

  var places = places_in(floor.exit_lane(), person)
  for inside in places_in(floor.area(), person) { places = without(places, inside) + [inside] }
  places
}

// The places where a person fits, whether or not they can get there.
fn free_places(room: Room) -> List<Rect> {
  require room.person > 0

  claim every x: Int {
    every y: Int { any_covers(result, x, y) == can_stand(room, x, y) }
  }

  var free = bare_places(room.floor, room.person)
  for at, patch in room.floor.patches {
    invariant every x: Int {
      every y: Int {
        any_covers(free, x, y)
          == (is_on_floor(room.floor, room.person, x, y)
            and misses_walls(room, room.floor.patches[..at], x, y))
      }
    }

    if patch.ground is :wall { free = without(free, places_on(patch.rect, room.person)) }
  }

  for at, cabinet in room.cabinets {
    invariant every x: Int {
      every y: Int {
        any_covers(free, x, y)
          == (is_on_floor(room.floor, room.person, x, y)
            and misses_walls(room, room.floor.patches, x, y)
            and misses_cabinets(room, room.cabinets[..at], x, y))
      }
    }

    if not room.is_out(cabinet) {
      free = without(free, places_on(cabinet.footprint(), room.person))
    }
  }

  free
}

// Those of these places that are clear of the building, which is where every walk starts.
pub fn outside(room: Room, places: [Rect]) -> List<Rect> {
  without(places, places_on(room.floor.outline(), room.person))
}

// It makes just one pass, since most of the time that people cost a search is spent here.
fn take_adjoining(edit rects: List<Rect>, other: Rect) -> List<Rect> {
  claim result == (old rects).filter(it => it.adjoins(other))
  claim rects == (old rects).filter(it => not it.adjoins(other))
  claim result.size + rects.size == (old rects).size

  var taken = List<Rect>(), kept = 0
  for at in 0..rects.size {
    invariant kept + taken.size == at
      and 0 <= kept
      and rects.size == (old rects).size
      and rects[at..] == (old rects)[at..]
    invariant taken == (old rects)[..at].filter(it => it.adjoins(other))
    invariant rects[..kept] == (old rects)[..at].filter(it => not it.adjoins(other))

    if rects[at].adjoins(other) {
      taken.push(rects[at])
    } else {
      rects[kept] = rects[at]
      kept += 1
    }
  }

  rects.truncate(kept)
  taken
}

// The places that a person can walk to. The first are outside the building, and each of the others
// adjoins an earlier one.
pub fn walkable(room: Room) -> List<Rect> {
  require room.person > 0

  claim every x: Int {
    every y: Int { any_covers(result, x, y) == can_walk_to(room, x, y) }
  }

  var rest = free_places(room), done = 0
  var found = outside(room, rest)
  prove every places in found { is_all_walkable(room, places) } by {
    walking.a_walk_starts_outdoors(room, places)
  }

  while done < found.size {
    invariant 0 <= done <= found.size and walking.are_apart(found[..done], rest)
    invariant walking.is_shared_out(room, found, rest)
    invariant every places in found { is_all_walkable(room, places) }
    invariant every places in rest { is_all_free(room, places) }
    decreases found.size + rest.size - done

    next = take_adjoining(edit rest, found[done])
    prove every places in next { is_all_walkable(room, places) } by {
      walking.a_walk_spreads(room, found[done], places)
    }

    found.append(next)
    done += 1
  }

  prove every x: Int {
    every y: Int {
      if can_walk_to(room, x, y) { any_covers(found, x, y) }
    }
  } by {
    walking.no_walk_is_missed(room, found, rest, x, y)
  }

  found
}

// Whether this cabinet can be taken hold of from any of these places.
pub fn leads_to(places: [Rect], cabinet: Cabinet, person: Person) -> Bool {
  require person > 0

  claim result == any x: Int {
    any y: Int {
      any_covers(places, x, y) and is_flush(cabinet.footprint(), person, x, y)
    }
  }

  for side in places_at(cabinet, person) {
    if places.first_where(it => it.overlaps(side)) is some(met) {
      spec x = max(met.left, side.left)
      spec y = max(met.top, side.top)
      prove any_covers(places, x, y) and is_flush(cabinet.footprint(), person, x, y)
      return true
    }
  }

  false
}

// Whether a person can walk up to this cabinet.
pub fn can_reach(room: Room, cabinet: Cabinet) -> Bool {
  require room.person > 0

  claim result == can_walk_up_to(room, cabinet.footprint())

  leads_to(walkable(room), cabinet, room.person)
}

// About what it takes to find where people can walk, in the units of a Meter.
pub fn work(room: Room) -> Int {
  if room.person == 0 {
    0
  } else {
    (room.cabinets.size + room.floor.patches.size + 8).pow(2) / 3
  }
}
