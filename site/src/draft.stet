// A plan that the search is still working on, and how to tell which of two is better.
import ./margin
import ./plan { followed }
import ./room { Room, Step }

// `room` is how the steps leave things.
pub data Draft { room: Room, steps: List<Step> = [] }

pub spec fn Draft.comes_from(self, start: Room) -> Bool { @room == followed(start, @steps) }

// Whether it's true to its steps from any room that `base` was.
pub spec fn Draft.carries_on(self, base: Draft) -> Bool {
  (every start: Room {
    if base.comes_from(start) { @comes_from(start) }
  })
}

pub fn Draft.follow(edit self, steps: [Step]) {
  claim @room == followed(old @room, steps) and @carries_on(old self)

  for step in steps {
    spec before = self
    @room.cabinets[step.cabinet].pose = step.to
    @steps.push(step)
    prove @room == before.room.after(step)
  }
}

// Leaving one more cabinet alone is worth this many more steps, but not hundreds.
const steps_per_cabinet = 12

pub fn Draft.moved(self) -> Int { others_moved(@room, @steps).size }

pub fn Draft.bother(self) -> Int { @moved() * steps_per_cabinet + @steps.size }

// How many steps are tight, and by how many centimetres in all they fall short of the margin.
pub data Tightness { steps: Int = 0, shortfall: Int = 0 }
Tightness is Ordered

pub fn Draft.tightness(self) -> Tightness {
  var total = Tightness {}
  if @room.margin == 0 { return total }

  var before = copy @room
  for step in reverse @steps {
    before.cabinets[step.cabinet].pose = step.from
    squeeze = margin.squeeze(before, step) else continue
    total.steps += 1
    total.shortfall += before.margin - squeeze.gap
  }

  total
}

// Avoiding a tight step is worth this many more steps.
const steps_per_tight = 2

// The same bother, with the tight steps counted.
pub fn Draft.careful_bother(self) -> (Int, Tightness) {
  tightness = @tightness()
  (@bother() + steps_per_tight * tightness.steps, tightness)
}

// Lower is better, and each field matters more than all those after it. `uprooted` counts the
// strays that were in their places before the draft's steps.
pub data Score {
  still_inside: Int,
  uprooted: Int,
  strays: Int,
  bother: Int,
  tightness: Tightness = Tightness {},
  distance: Int,
}

Score is Ordered

pub spec fn Draft.is_complete(self) -> Bool {
  (@room.wanted is none or @room.is_wanted_out()) and @room.is_tidy()
}

// This leaves tight steps out of account.
pub fn Draft.score(self) -> Score {
  // So a draft that finishes the job beats any that doesn't.
  claim result.still_inside >= 0 and 0 <= result.uprooted <= result.strays
  claim @is_complete() == (result.still_inside == 0 and result.strays == 0)

  strays = @room.strays()
  Score {
    still_inside: if @room.wanted is none or @room.is_wanted_out() { 0 } else { 1 },
    uprooted: strays.count(index => {
      @steps.first_where(step => step.cabinet == index)?.from == @room.cabinets[index].home
    }),
    strays: strays.size,
    bother: @bother(),
    distance: @steps.sum(step => step.distance()),
  }
}

// Tight steps count only against a rival that moves as many cabinets, so avoiding them is never
// worth moving another.
pub fn Draft.score_against(self, rival: Draft) -> Score {
  claim result.still_inside >= 0 and 0 <= result.uprooted <= result.strays
  claim @is_complete() == (result.still_inside == 0 and result.strays == 0)

  if @room.margin == 0 or @moved() != rival.moved() { return @score() }
  (bother, tightness) = @careful_bother()
  Score { ..@score(), bother, tightness }
}

pub fn Draft.beats(self, rival: Draft) -> Bool {
  claim if rival.is_complete() and result { @is_complete() }
  claim if @is_complete() and not result { rival.is_complete() }

  @score_against(rival) < rival.score_against(self)
}

// Whether the rival is at least as good, by all but its distances.
pub fn Draft.yields_to(self, rival: Draft) -> Bool {
  Score { ..rival.score_against(self), distance: 0 } <= @score_against(rival)
}

pub fn Draft.is_finished(self) -> Bool {
  claim result == @is_complete()

  score = @score()
  score.still_inside == 0 and score.strays == 0
}

// The cabinets that these steps move, apart from the wanted one, in the order that they first move.
pub fn others_moved(room: Room, steps: [Step]) -> List<Size> {
  var found = List<Size>()
  for step in steps {
    if room.wanted != step.cabinet and not found.has(step.cabinet) { found.push(step.cabinet) }
  }

  found
}
