// What a volunteer makes of a step's words, and the proof that doing just what they say makes the
// step that was checked. It shares nothing with wording.stet, and isn't built into the page.
import ./cabinet { Cabinet, Crew, Pose }
import ./floor { Side }
import ./plan { Plan }
import ./room { Room, Step, max_cabinets }
import ./safety
import ./wording

// Where a cabinet's centre is, and which way its front faces.
pub data Stance { x: Int, y: Int, front: Side }

pub fn stance_of(pose: Pose) -> Stance {
  Stance { x: pose.x, y: pose.y, front: if pose.is_turned { :west } else { :south } }
}

// As seen from above, with north at the top.
table clockwise_from(side: Side) -> Side {
  :north => :east
  :east  => :south
  :south => :west
  :west  => :north
}

table anticlockwise_from(side: Side) -> Side {
  :north => :west
  :west  => :south
  :south => :east
  :east  => :north
}

pub fn Stance.pushed(self, cm: Int, toward: Side) -> Stance {
  match toward {
    :north => Stance { ..self, y: @y - cm }
    :east => Stance { ..self, x: @x + cm }
    :south => Stance { ..self, y: @y + cm }
    :west => Stance { ..self, x: @x - cm }
  }
}

// The way out has no distance, since the cabinet is pushed until it's clear of the building.
pub type Motion = push(cm: Int, toward: Side) | clockwise | anticlockwise | leave(Side)

// Returns none once the cabinet has left.
pub fn Stance.after(self, motion: Motion) -> Stance? {
  match motion {
    :push(cm, toward) => @pushed(cm, toward)
    :clockwise => Stance { ..self, front: clockwise_from(@front) }
    :anticlockwise => Stance { ..self, front: anticlockwise_from(@front) }
    :leave(_) => none
  }
}

fn side_named(word: Str) -> Side? {
  match word {
    "north" => :north
    "east" => :east
    "south" => :south
    "west" => :west
    else => none
  }
}

pub fn motion_in(words: Str) -> Motion? {
  (order, remark) = words.cut(',')
  if order == "Turn a quarter clockwise" { return :clockwise }
  if order == "Turn a quarter anticlockwise" { return :anticlockwise }

  way = order.strip_prefix("Roll ") else try order.strip_prefix("Drag ")
  if remark == " out through the door" { return :leave(try side_named(way)) }
  (number, some(rest)) = way.cut(' ') else return none
  :push(try number.to_int(), try side_named(try rest.strip_prefix("cm ")))
}

// Which cabinet has these letters.
pub fn cabinet_tagged(tag: Str) -> Int? {
  match tag.bytes {
    [letter] => Int(letter) - 'A'
    [first, second] => 26 * (Int(first) - 'A' + 1) + Int(second) - 'A'
    else => none
  }
}

// So no two cabinets have the same letters.
pub proof fn a_tag_names_its_cabinet(index: Size) {
  require index < max_cabinets

  claim cabinet_tagged(wording.tag(index)) == index
}

pub proof fn doing_what_the_words_say_makes_the_step(room: Room, crew: Crew, step: Step) {
  require room.allows(step, crew) and not room.ends_outside(step)

  spec mover = room.cabinets[step.cabinet]
  spec words = wording.instruction(room, step)
  claim motion_in(words) is some(motion)
    and stance_of(mover.pose).after(motion) == stance_of(step.to)
  claim if motion_in(words) is some(:push(cm, _)) {
    cm > 0 and words.starts_with(if mover.has_wheels { "Roll" } else { "Drag" })
  }

  claim words.ends_with(", back in place") == (step.to == mover.home)

  if step.is_push() {
    a_push_reads_back(
      words,
      mover.has_wheels,
      step.distance(),
      step.heading(),
      step.to == mover.home,
    )
  } else {
    prove motion_in(words)
      == some(if step.to.is_turned { Motion.clockwise } else { :anticlockwise })
  }
}

proof fn a_push_reads_back(words: Str, rolls: Bool, cm: Int, toward: Side, is_back: Bool) {
  spec verb = if rolls { "Roll" } else { "Drag" }
  spec order = "{verb} {cm} cm {toward.name}"

  require cm > 0 and words == if is_back { "{order}, back in place" } else { order }

  claim motion_in(words) == :push(cm, toward)
  claim words.starts_with(verb) and words.ends_with(", back in place") == is_back

  (before, remark) = words.cut(',')
  prove before == order and remark != " out through the door"
  way = before.strip_prefix("Roll ") else (before.strip_prefix("Drag ") else "")
  prove way == "{cm} cm {toward.name}"
  (number, rest) = way.cut(' ')
  prove number == "{cm}" and rest is some(unit) and unit == "cm {toward.name}"
  prove number.to_int() == cm
}

// Pushing it the way that the words say follows the checked step until the cabinet is outside.
pub proof fn the_way_out_leads_through_the_door(room: Room, crew: Crew, step: Step) {
  require room.allows(step, crew) and room.ends_outside(step)

  spec mover = room.cabinets[step.cabinet]
  spec words = wording.instruction(room, step)
  spec cm = step.distance()
  claim motion_in(words) is some(:leave(toward))
    and cm > 0
    and stance_of(mover.pose).pushed(cm, toward) == stance_of(step.to)
    and if room.floor.area().holds(mover.footprint()) { toward == room.floor.door.side }
  claim words.starts_with(if mover.has_wheels { "Roll" } else { "Drag" })
}

// The list words every step from the room as it stands, and not from the one it was checked in.
pub proof fn the_words_are_the_same_in_advance(plan: Plan, index: Size) {
  require index < plan.steps.size

  spec step = plan.steps[index]
  claim step.cabinet < plan.rooms[0].cabinets.size
  claim wording.instruction(plan.rooms[0], step) == wording.instruction(plan.rooms[index], step)

  safety.pinned_machines_never_move(plan, index)
}
