// A plan that the search is still working on, and how to tell which of two is better.
import ./room { Room, Step }

// `room` is how the steps leave things.
pub data Draft { room: Room, steps: List<Step> = [] }

pub fn Draft.follow(edit self, steps: [Step]) {
  for step in steps {
    @room.cabinets[step.cabinet].pose = step.to
    @steps.push(step)
  }
}

// Leaving one more cabinet alone is worth this many more steps, but not hundreds.
const steps_per_cabinet = 12

pub fn Draft.bother(self) -> Int {
  others_moved(@room, @steps).size * steps_per_cabinet + @steps.size
}

// Lower is better, and each field matters more than all those after it.
pub data Score { still_inside: Int, strays: Int, bother: Int, distance: Int }
Score is Ordered

pub fn Draft.score(self) -> Score {
  Score {
    still_inside: if @room.wanted is none or @room.is_wanted_out() { 0 } else { 1 },
    strays: @room.strays().size,
    bother: @bother(),
    distance: @steps.sum(step => step.distance()),
  }
}

// The cabinets that these steps move, apart from the wanted one, in the order that they first move.
pub fn others_moved(room: Room, steps: [Step]) -> List<Size> {
  var found = List<Size>()
  for step in steps {
    if room.wanted != step.cabinet and not found.has(step.cabinet) { found.push(step.cabinet) }
  }

  found
}
