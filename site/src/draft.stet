// A plan that the search is still working on. ranking.stet says which of two is better.
import ./margin
import ./plan { followed }
import ./room { Room, Step }

// `room` is how the steps leave things.
pub data Draft { room: Room, steps: List<Step> = [] }

pub spec fn Draft.comes_from(self, start: Room) -> Bool { @room == followed(start, @steps) }

// Whether it's true to its steps from any room that `base` was.
pub spec fn Draft.carries_on(self, base: Draft) -> Bool {
  (every start: Room {
    if base.comes_from(start) { @comes_from(start) }
  })
}

pub fn Draft.follow(edit self, steps: [Step]) {
  claim @room == followed(old @room, steps) and @carries_on(old self)

  for step in steps {
    spec before = self
    @room.cabinets[step.cabinet].pose = step.to
    @steps.push(step)
    prove @room == before.room.after(step)
  }
}

pub spec fn Draft.is_complete(self) -> Bool {
  (@room.wanted is none or @room.is_wanted_out()) and @room.is_tidy()
}

// Whether the wanted cabinet has left, or none is wanted.
pub fn Draft.gets_out(self) -> Bool { @room.wanted is none or @room.is_wanted_out() }

// Whether it does the whole job, by putting all the others back too.
pub fn Draft.is_finished(self) -> Bool {
  claim result == @is_complete()

  @gets_out() and @room.strays().is_empty()
}

pub fn Draft.moved(self) -> Int { others_moved(@room, @steps).size }

// How many steps are tight, and by how many centimetres in all they fall short of the margin.
pub data Tightness { steps: Int = 0, shortfall: Int = 0 }
pub Tightness is Ordered

pub fn Draft.tightness(self) -> Tightness {
  var total = Tightness {}
  if @room.margin == 0 { return total }

  var before = copy @room
  for step in reverse @steps {
    before.cabinets[step.cabinet].pose = step.from
    squeeze = margin.squeeze(before, step) else continue
    total.steps += 1
    total.shortfall += before.margin - squeeze.gap
  }

  total
}

// The cabinets that these steps move, apart from the wanted one, in the order that they first move.
pub fn others_moved(room: Room, steps: [Step]) -> List<Size> {
  var found = List<Size>()
  for step in steps {
    if room.wanted != step.cabinet and not found.has(step.cabinet) { found.push(step.cabinet) }
  }

  found
}
