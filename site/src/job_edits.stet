// What an edit to the drawing, or a new choice of cabinet, does to a job and its ticks.
part of job

import ./cabinet { Cabinet }
import ./floor { Span }
import ./moves { as_moves, moves_without }
import ./removal { renumbered, steps_without }
import ./sketch

// The ticks are kept unless the room is resized or a cabinet is moved. Then they no longer lead to
// what's drawn, and are cleared, though they're remembered for the way back.
pub fn Job.redraw(edit self, drawing: Room) {
  spec before = old self
  spec is_unmoved = every index, cabinet in before.room.cabinets {
    index < drawing.cabinets.size and drawing.cabinets[index].pose == cabinet.pose
  }

  claim if is_unmoved and drawing.floor.area() == before.room.floor.area() {
    @done == before.done and @earlier == before.earlier
  } else {
    @done.is_empty()
  }

  // No move is forgotten while a cabinet is out of its place, or parked on it.
  spec has_all = drawing.cabinets.size >= before.room.cabinets.size
  claim if has_all and not (@room.is_tidy() and @parked_at_home.is_empty()) {
    @history() == before.history() + moves.corrections(before.room, @room, before.history())
  }

  // A parked cabinet keeps its home, and is still parked, unless it's kept where it stands.
  claim every index, was in before.room.cabinets {
    if has_all
        and before.is_parked(index)
        and (drawing.cabinets[index].pose != was.pose or drawing.cabinets[index].home == was.home) {
      @room.cabinets[index].home == was.home and @is_parked(index)
    }
  }

  // Any other that's moved takes its home along, and all else is just as it's drawn.
  claim @room == Room { ..drawing, cabinets: @room.cabinets }
  claim @room.cabinets.size == drawing.cabinets.size
  claim every index, drawn in drawing.cabinets {
    @room.cabinets[index]
      == if has_all and before.room.cabinets.get(index) is some(was) and drawn.pose != was.pose {
        Cabinet { ..drawn, home: if before.is_parked(index) { was.home } else { drawn.pose } }
      } else {
        drawn
      }
  }

  claim if is_unmoved { @room == drawing }
  claim @crew == before.crew and @ahead == before.ahead
  claim if drawing == before.room {
    self == before
  } else {
    @needs_search() and @plan().steps.is_empty()
  }

  if drawing == @room { return }

  // The page removes a cabinet by `remove_cabinet`, so this drawing was made just before another
  // tab added one. There's no telling which cabinet is which, so nothing is remembered.
  if drawing.cabinets.size < @room.cabinets.size {
    self = Job { room: drawing, crew: @crew, ahead: @ahead }
    return
  }

  room = @with_homes(drawing)
  if is_still_in_place(@room, room) {
    parked_at_home = @parked_at_home_after(:keeps_ticks, room)
    self = Job { ..self, room, parked_at_home, outlook: :unsearched }
  } else {
    parked_at_home = @parked_at_home_after(:clears_ticks, room)
    is_any_parked = not (room.strays().is_empty() and parked_at_home.is_empty())
    earlier: List<Move> = if is_any_parked { @moves_to(room) } else { [] }
    self = Job { ..self, room, earlier, done: [], parked_at_home, outlook: :unsearched }
  }
}

fn is_still_in_place(before: Room, after: Room) -> Bool {
  require before.cabinets.size <= after.cabinets.size

  if after.floor.area() != before.floor.area() { return false }
  for index, cabinet in before.cabinets {
    if after.cabinets[index].pose != cabinet.pose { return false }
  }

  true
}

// Every move that's remembered, and then the corrections that lead to this room.
fn Job.moves_to(self, room: Room) -> List<Move> {
  require @room.cabinets.size <= room.cabinets.size

  corrections = moves.corrections(@room, room, @history())
  @earlier + as_moves(@done) + as_moves(corrections, is_correction: true)
}

// If the room grows over the cabinet that has left, that's taken off the drawing.
pub fn Job.resize(edit self, width: Span, depth: Span) {
  if @room.wanted is some(left)
      and @room.is_wanted_out()
      and not sketch.resized(@room, width, depth).is_wanted_out() {
    @remove_cabinet(left)
  }

  @redraw(sketch.resized(@room, width, depth))
}

// Replaces a cabinet with an edited one.
pub fn Job.change_cabinet(edit self, index: Size, cabinet: Cabinet) {
  require index < @room.cabinets.size

  // Changing its name, weight, wheels, pin or home keeps the ticks, and moves nothing. So does a
  // new size, if that's inside the outer walls.
  spec before = old @room
  spec was = before.cabinets[index]
  spec fits = (cabinet.width == was.width and cabinet.depth == was.depth)
    or before.floor.area().holds(cabinet.footprint())
  claim if cabinet.pose == was.pose and fits {
    @done == old @done and @room.cabinets == before.cabinets.with_item_at(index, cabinet)
  }

  claim @room.floor == before.floor and @room.wanted == before.wanted

  @redraw(sketch.with_cabinet(@room, index, cabinet))
}

// The other cabinets keep their ticks, since those may be the only record of how to put them back.
// They keep their steps in the last plan too, which the next search has to better.
pub fn Job.remove_cabinet(edit self, index: Size) {
  require index < @room.cabinets.size

  claim @room == sketch.without(old @room, :cabinet(index)) and @crew == old @crew
  claim @done == steps_without(old @done, index) and @ahead == steps_without(old @ahead, index)
  claim @outlook
    == if (old @room).wanted == index and (old @room).is_wanted_out() {
      old @outlook
    } else {
      :unsearched
    }

  claim if (old self).has_way_back() { @has_way_back() }
  claim if (old self).has_long_way_back() { @has_long_way_back() }

  room = sketch.without(@room, :cabinet(index))
  proof the_rest_join_up(@done, @room, room, index)
  proof both_ways_back_stay_open(self, room, index)

  (earlier, done) = (moves_without(@earlier, index), steps_without(@done, index))
  parked_at_home = @parked_at_home_after(:removes(index), room)
  prove steps_in(earlier) + done == steps_without(@history(), index)
  ahead = steps_without(@ahead, index)

  // One that has left was in nobody's way, so the plan stands, and the next job will build on it.
  has_left = @room.wanted == index and @room.is_wanted_out()
  outlook: Outlook = if has_left { @outlook } else { :unsearched }
  self = Job { ..self, room, earlier, done, parked_at_home, ahead, outlook }
}

// Chooses the cabinet to get out. If the last one has left, it's first taken off the drawing.
pub fn Job.want(edit self, index: Size) {
  require index < @room.cabinets.size

  claim @room.wanted is some(wanted) and @room.cabinets[wanted] == (old @room).cabinets[index]
  claim if (old self).has_way_back() { @has_way_back() }
  claim if (old self).has_long_way_back() { @has_long_way_back() }

  if @room.wanted is some(left) and left != index and @room.is_wanted_out() {
    @remove_cabinet(left)
    @choose(renumbered(index, left))
  } else {
    @choose(index)
  }
}

// If every cabinet is at home, and no other was waiting to come out, the ticks are cleared for a
// new job.
fn Job.choose(edit self, index: Size) {
  require index < @room.cabinets.size

  claim @room == Room { ..old @room, wanted: index }
  claim if (old self).has_way_back() { @has_way_back() }
  claim if (old self).has_long_way_back() { @has_long_way_back() }
  claim if (old @room).wanted is none and (old @room).is_tidy() { @history().is_empty() }

  is_new_job = @room.wanted is none
  chosen = Room { ..@room, wanted: index }
  proof choosing_shuts_no_way_back(self, chosen)
  @redraw(chosen)
  @parked_at_home = @parked_at_home_after(:chooses_next, @room)
  if is_new_job and @room.strays().is_empty() { (@earlier, @done) = ([], []) }
}
