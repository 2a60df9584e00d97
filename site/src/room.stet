// A storeroom at one moment, and the rules for a step in it.
import json { Json }
import ./cabinet { Cabinet, Crew, Pose }
import ./floor { Floor, Patch, Side, wall_thickness }
import ./geometry { Rect, Sweep }
import ./people
import ./walking { can_walk_up_to }

pub const max_cabinets = 100

// The side of the square that a person takes up.
pub type Person = Int
  where it == 0 or 20 <= it <= 100, "Room for a person is 20 to 100 cm, or 0 for no check."

pub type Margin = Int where 0 <= it <= 30, "The margin is 0 to 30 cm."

// A cabinet is known by its place in the list. `wanted` is the one to get out.
pub data Room {
  floor: Floor,
  cabinets: List<Cabinet> = [],
  wanted: Size? = none,
  person: Person = 0,
  margin: Margin = 0,
} where cabinets.size <= max_cabinets and (wanted else -1) < cabinets.size

Room is Json

// One straight push, or one quarter turn on the spot.
pub data Step { cabinet: Size, from: Pose, to: Pose }
Step is Json

pub fn Step.is_turn(self) -> Bool {
  @from.is_turned != @to.is_turned and @from.x == @to.x and @from.y == @to.y
}

pub fn Step.is_push(self) -> Bool {
  @from.is_turned == @to.is_turned and (@from.x == @to.x) != (@from.y == @to.y)
}

pub fn Step.distance(self) -> Int { (@to.x - @from.x).abs() + (@to.y - @from.y).abs() }

// The side of the room that a push goes toward.
pub fn Step.heading(self) -> Side {
  if @to.x > @from.x { return :east }
  if @to.x < @from.x { return :west }
  if @to.y > @from.y { :south } else { :north }
}

pub fn Step.reversed(self) -> Step { Step { ..self, from: @to, to: @from } }

// A turn is taken to need its whole circle, which is a little more than a long cabinet passes over.
pub fn Step.sweep(self, mover: Cabinet) -> Sweep {
  if @is_turn() {
    :circle(mover.turning_circle(@from))
  } else {
    :lane(mover.footprint_at(@from).joined(mover.footprint_at(@to)))
  }
}

pub fn Room.is_out(self, cabinet: Cabinet) -> Bool {
  // All of it is past the outer face of one of the walls.
  spec rect = cabinet.footprint()
  claim result
    == (min(rect.right, rect.bottom) <= -wall_thickness
      or rect.left >= @floor.width + wall_thickness
      or rect.top >= @floor.depth + wall_thickness)

  not cabinet.footprint().overlaps(@floor.outline())
}

pub fn Room.ends_outside(self, step: Step) -> Bool {
  not @cabinets[step.cabinet].footprint_at(step.to).overlaps(@floor.outline())
}

pub fn Room.is_wanted_out(self) -> Bool { @wanted is some(index) and @is_out(@cabinets[index]) }

// A cabinet with any part on a spot counts with its whole weight, until it has left.
pub fn Room.weight_on(self, spot: Rect, cabinet: Cabinet) -> Int {
  if cabinet.footprint().overlaps(spot) and not @is_out(cabinet) { cabinet.weight } else { 0 }
}

pub fn Room.load_on(self, spot: Rect) -> Int {
  claim 0 <= result <= 9999 * @cabinets.size

  @cabinets.sum(it => @weight_on(spot, it))
}

// What a spot would bear if one of the room's cabinets were on it, with the rest where they are.
pub fn Room.load_with(self, spot: Rect, mover: Cabinet) -> Int {
  @load_on(spot) - @weight_on(spot, mover) + mover.weight
}

// Only the wanted cabinet may leave, and then it has to go right through the door.
fn Room.is_exit(self, step: Step) -> Bool {
  require step.cabinet < @cabinets.size

  mover = @cabinets[step.cabinet]
  @wanted == step.cabinet
    and step.is_push()
    and step.sweep(mover).is_inside(@floor.exit_lane())
    and @ends_outside(step)
}

// Whether a person can walk up to this cabinet from the door, or that isn't checked.
pub fn Room.is_reached(self, index: Size) -> Bool {
  require index < @cabinets.size

  claim result == (@person == 0 or can_walk_up_to(self, @cabinets[index].footprint()))

  @person == 0 or people.can_reach(self, @cabinets[index])
}

// Every rule that a step has to keep is here. safety.stet proves what follows from them.
pub fn Room.allows(self, step: Step, crew: Crew) -> Bool {
  claim result == @is_lawful(step, crew)

  if not @allows_on_rails(step, crew) { return false }
  if @person == 0 { return true }
  @is_reached(step.cabinet) and (@ends_outside(step) or @after(step).is_reached(step.cabinet))
}

// The same in terms of walks, for the proofs about steps that haven't been checked yet.
pub spec fn Room.is_lawful(self, step: Step, crew: Crew) -> Bool {
  mover = @cabinets.get(step.cabinet) else return false
  @allows_on_rails(step, crew)
    and (@person == 0
      or (can_walk_up_to(self, mover.footprint())
        and (@ends_outside(step) or can_walk_up_to(@after(step), mover.footprint_at(step.to)))))
}

// The rules for the cabinet itself, as if it needed nobody beside it.
fn Room.allows_on_rails(self, step: Step, crew: Crew) -> Bool {
  mover = @cabinets.get(step.cabinet) else return false
  if step.from != mover.pose or not (step.is_push() or step.is_turn()) { return false }
  if not crew.can_move(mover) { return false }

  sweep = step.sweep(mover)
  if not sweep.is_inside(@floor.area()) and not @is_exit(step) { return false }
  for patch in @floor.patches {
    if sweep.overlaps(patch.rect) and patch.stops(@load_with(patch.rect, mover)) { return false }
  }

  for index, other in @cabinets {
    if index != step.cabinet and sweep.overlaps(other.footprint()) { return false }
  }

  true
}

pub fn Room.after(self, step: Step) -> Room {
  require step.cabinet < @cabinets.size

  // The step's cabinet is where the step ends, and nothing else has changed.
  claim result.floor == @floor and result.wanted == @wanted
  claim result.person == @person and result.margin == @margin
  claim result.cabinets.size == @cabinets.size
  claim every index, cabinet in @cabinets {
    result.cabinets[index]
      == if index == step.cabinet { Cabinet { ..cabinet, pose: step.to } } else { cabinet }
  }

  var next = self
  next.cabinets[step.cabinet].pose = step.to
  next
}

// The same room, with no check for people and no margin.
pub fn Room.on_rails(self) -> Room { Room { ..self, person: 0, margin: 0 } }

pub spec fn Room.is_tidy(self) -> Bool {
  every cabinet in @cabinets { cabinet.pose == cabinet.home or @is_out(cabinet) }
}

// The cabinets that still have to be put back.
pub fn Room.strays(self) -> List<Size> {
  claim result.is_empty() == @is_tidy()
  claim every index in result { index < @cabinets.size }
  claim every index, cabinet in @cabinets {
    result.has(index) == (cabinet.pose != cabinet.home and not @is_out(cabinet))
  }

  var found = List<Size>()
  for index, cabinet in @cabinets {
    if cabinet.pose != cabinet.home and not @is_out(cabinet) { found.push(index) }
  }

  found
}

pub fn Room.sweeps(self, steps: [Step]) -> List<Sweep> {
  steps.map(step => step.sweep(@cabinets[step.cabinet]))
}

pub fn Room.patches_under(self, sweeps: [Sweep]) -> List<Patch> {
  @floor.patches.filter(patch => sweeps.any(sweep => sweep.overlaps(patch.rect)))
}

pub fn Room.standing_on(self, sweeps: [Sweep]) -> List<Size> {
  var found = List<Size>()
  for index, cabinet in @cabinets {
    if sweeps.any(sweep => sweep.overlaps(cabinet.footprint())) { found.push(index) }
  }

  found
}

// The cabinets that are drawn in a wall, or on top of one another.
pub fn Room.clashes(self) -> List<Size> {
  var found = List<Size>()
  for index, cabinet in @cabinets {
    if @wanted == index and @is_out(cabinet) { continue }
    rect = cabinet.footprint()
    is_in_wall = not @floor.area().holds(rect)
      or @floor.patches.any(patch => patch.ground is :wall and patch.rect.overlaps(rect))
    if is_in_wall or @standing_on([:lane(rect)]).size > 1 { found.push(index) }
  }

  found
}

// The cabinets whose weight is on any of these patches.
pub fn Room.weighing_on(self, patches: [Patch]) -> List<Size> {
  var found = List<Size>()
  for index, cabinet in @cabinets {
    if patches.any(patch => @weight_on(patch.rect, cabinet) > 0) { found.push(index) }
  }

  found
}

// The weak spots that are over their limits as things stand.
pub fn Room.overloaded(self) -> List<Patch> {
  @floor.patches.filter(patch => patch.ground is :weak(limit) and @load_on(patch.rect) > limit)
}

// Such a cabinet is never moved, since its first step would cross that floor.
pub fn Room.is_on_weak_floor(self, cabinet: Cabinet) -> Bool {
  @overloaded().any(patch => @weight_on(patch.rect, cabinet) > 0)
}

// For each cabinet, whether its pin, its weight or the floor under it rules out every step.
pub fn Room.immovable(self, crew: Crew) -> List<Bool> {
  var fixed = @cabinets.map(cabinet => not crew.can_move(cabinet))
  for index in @weighing_on(@overloaded()) { fixed[index] = true }
  fixed
}
