// Where a person can walk to from the door. A person is a square, and their place is that of its
// north-west corner. So a rectangle here often stands for places: those of the squares it covers.
import ./floor { Floor }
import ./geometry { Rect, any_covers, without }
import ./room { Person, Room }

// How much of a cabinet's side a person has to be flush against.
const grip = 20

// The places at which a person would be wholly inside this, if there are any.
fn places_in(rect: Rect, person: Person) -> List<Rect> {
  require person > 0

  if rect.width() < person or rect.depth() < person { return [] }
  [Rect { ..rect, right: rect.right - person + 1, bottom: rect.bottom - person + 1 }]
}

// The places at which a person would overlap this. A file may put a wall as far off as a Cm goes.
pub fn places_on(rect: Rect, person: Person) -> Rect {
  require person > 0

  Rect {
    ..rect,
    left: max(rect.left - person + 1, -10_000),
    top: max(rect.top - person + 1, -10_000),
  }
}

// The places from which a person can take hold of a cabinet that stands here, one strip to a side.
pub fn places_at(cabinet: Rect, person: Person) -> List<Rect> {
  (north, west) = (cabinet.top - person, cabinet.left - person)
  (left, right) = (west + grip, cabinet.right - grip + 1)
  (top, bottom) = (north + grip, cabinet.bottom - grip + 1)
  [
    Rect { left, right, top: north, bottom: north + 1 },
    Rect { left, right, top: cabinet.bottom, bottom: cabinet.bottom + 1 },
    Rect { top, bottom, left: west, right: west + 1 },
    Rect { top, bottom, left: cabinet.right, right: cabinet.right + 1 },
  ]
}

// The places in the room, in the doorway and outside the door, before anything is put in the way.
pub fn bare_places(floor: Floor, person: Person) -> List<Rect> {
  var places = places_in(floor.exit_lane(), person)
  for inside in places_in(floor.area(), person) { places = without(places, inside) + [inside] }
  places
}

// The places where a person fits, whether or not they can get there.
fn free_places(room: Room) -> List<Rect> {
  var free = bare_places(room.floor, room.person)
  for patch in room.floor.patches {
    if patch.ground is :wall { free = without(free, places_on(patch.rect, room.person)) }
  }

  for cabinet in room.cabinets {
    if not room.is_out(cabinet) {
      free = without(free, places_on(cabinet.footprint(), room.person))
    }
  }

  free
}

// Those of these places that are clear of the building, which is where every walk starts.
pub fn outside(room: Room, places: [Rect]) -> List<Rect> {
  without(places, places_on(room.floor.outline(), room.person))
}

// It makes just one pass, since most of the time that people cost a search is spent here.
fn take_adjoining(edit rects: List<Rect>, other: Rect) -> List<Rect> {
  claim result == (old rects).filter(it => it.adjoins(other))
  claim rects == (old rects).filter(it => not it.adjoins(other))

  var taken = List<Rect>(), kept = 0
  for at in 0..rects.size {
    if rects[at].adjoins(other) {
      taken.push(rects[at])
    } else {
      rects[kept] = rects[at]
      kept += 1
    }
  }

  rects.truncate(kept)
  taken
}

// The places that a person can walk to. The first are outside the building, and each of the others
// adjoins an earlier one.
pub fn walkable(room: Room) -> List<Rect> {
  var rest = free_places(room), done = 0
  var found = outside(room, rest)
  while done < found.size {
    found.append(take_adjoining(edit rest, found[done]))
    done += 1
  }

  found
}

// Whether a cabinet that stands here can be taken hold of from any of these places.
pub fn leads_to(places: [Rect], cabinet: Rect, person: Person) -> Bool {
  places_at(cabinet, person).any(side => places.any(it => it.overlaps(side)))
}

// Whether a person can walk up to a cabinet that stands here.
pub fn can_reach(room: Room, cabinet: Rect) -> Bool {
  leads_to(walkable(room), cabinet, room.person)
}

// About what it takes to find where people can walk, in the units of a Meter.
pub fn work(room: Room) -> Int {
  if room.person == 0 {
    0
  } else {
    (room.cabinets.size + room.floor.patches.size + 8).pow(2) / 3
  }
}
