// Going back through corrections to the drawing. Nobody ticked a route for those, so one is
// searched for.
import ./clearing { Shuffler }
import ./draft { Draft }
import ./moves { Move, steps_in }
import ./ranking
import ./room { Room, Step }
import ./trips

// Steps that bring each cabinet to where it stood before these steps, or bring as many as will go.
pub fn to_start_of(steps: [Step], room: Room, edit shuffler: Shuffler) -> List<Step> {
  // Those places stand in for their homes.
  var aim = room
  for index, edit cabinet in aim.cabinets {
    cabinet.home = steps.first_where(step => step.cabinet == index)?.from else cabinet.pose
  }

  to_homes(aim, edit shuffler)
}

// Steps that bring each cabinet home, or as many as will go, even if others have to make way.
pub fn to_homes(take room: Room, edit shuffler: Shuffler) -> List<Step> {
  // One that can't get there counts as home, or it would keep the rest from being brought.
  (is_immovable, area) = (room.immovable(shuffler.crew), room.floor.area())
  for index, edit cabinet in room.cabinets {
    if is_immovable[index] or not area.holds(cabinet.footprint_at(cabinet.home)) {
      cabinet.home = cabinet.pose
    }
  }

  direct = trips.sent_home(Draft { room }, shuffler.crew, edit shuffler.meter)
  if direct.room.strays().is_empty() { return direct.steps }
  shuffler.find_way_home(room)?.steps else direct.steps
}

// Undoes the moves, newest first, until the strays can be sent straight home. Corrections with no
// tick between them are undone together, since the drawing may have made no sense in between.
pub fn undone(take draft: Draft, earlier: [Move], edit shuffler: Shuffler) -> Draft {
  claim result.carries_on(old draft)

  crew = shuffler.crew
  var best = draft, end = earlier.size
  while end > 0 and not best.is_finished() {
    invariant draft.carries_on(old draft) and best.carries_on(old draft)

    corrected = (earlier[..end].find_last_where(move => not move.is_correction) else -1) + 1
    ticked = (earlier[..corrected].find_last_where(move => move.is_correction) else -1) + 1
    (ticks, corrections) = (steps_in(earlier[ticked..corrected]), steps_in(earlier[corrected..end]))
    end = ticked

    draft.follow(to_start_of(corrections, draft.room, edit shuffler))
    draft.follow(trips.retraced(Draft { room: draft.room }, ticks, crew, edit shuffler.meter).steps)
    sent = trips.sent_home(draft, crew, edit shuffler.meter)
    if ranking.beats(sent, best) { best = sent }
  }

  best
}
