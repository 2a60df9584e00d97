// A plan that the search is still working on, and how to tell which of two is better.
import ./plan { followed }
import ./room { Room, Step }

// `room` is how the steps leave things.
pub data Draft { room: Room, steps: List<Step> = [] }

pub spec fn Draft.comes_from(self, start: Room) -> Bool { @room == followed(start, @steps) }

// Whether it's true to its steps from any room that the earlier draft was.
pub spec fn Draft.carries_on(self, earlier: Draft) -> Bool {
  (every start: Room {
    if earlier.comes_from(start) { @comes_from(start) }
  })
}

pub fn Draft.follow(edit self, steps: [Step]) {
  claim @room == followed(old @room, steps) and @carries_on(old self)

  for step in steps {
    spec before = self
    @room.cabinets[step.cabinet].pose = step.to
    @steps.push(step)
    prove @room == before.room.after(step)
  }
}

// Leaving one more cabinet alone is worth this many more steps, but not hundreds.
const steps_per_cabinet = 12

pub fn Draft.bother(self) -> Int {
  others_moved(@room, @steps).size * steps_per_cabinet + @steps.size
}

// Lower is better, and each field matters more than all those after it. `uprooted` counts the
// strays that were in their places before the draft's steps.
pub data Score { still_inside: Int, uprooted: Int, strays: Int, bother: Int, distance: Int }
Score is Ordered

pub spec fn Draft.is_complete(self) -> Bool {
  (@room.wanted is none or @room.is_wanted_out()) and @room.is_tidy()
}

pub fn Draft.score(self) -> Score {
  // So a draft that finishes the job beats any that doesn't.
  claim result.still_inside >= 0 and 0 <= result.uprooted <= result.strays
  claim @is_complete() == (result.still_inside == 0 and result.strays == 0)

  strays = @room.strays()
  Score {
    still_inside: if @room.wanted is none or @room.is_wanted_out() { 0 } else { 1 },
    uprooted: strays.count(index => {
      @steps.first_where(step => step.cabinet == index)?.from == @room.cabinets[index].home
    }),
    strays: strays.size,
    bother: @bother(),
    distance: @steps.sum(step => step.distance()),
  }
}

pub fn Draft.is_finished(self) -> Bool {
  claim result == @is_complete()

  score = @score()
  score.still_inside == 0 and score.strays == 0
}

// The cabinets that these steps move, apart from the wanted one, in the order that they first move.
pub fn others_moved(room: Room, steps: [Step]) -> List<Size> {
  var found = List<Size>()
  for step in steps {
    if room.wanted != step.cabinet and not found.has(step.cabinet) { found.push(step.cabinet) }
  }

  found
}
