// How cabinets, lengths and steps are put into words.
import ./cabinet { Crew }
import ./floor { Patch }
import ./margin { Squeeze }
import ./planner { Offer }
import ./room { Room, Step }
import ./snag { Snag }

// The letters on a cabinet, which tell apart two of the same name: A to Z, and then AA onward.
pub fn tag(index: Size) -> Text {
  letter = "{Char(u8('A' + index % 26))}"
  if index < 26 { letter } else { tag(index / 26 - 1) + letter }
}

pub fn title(room: Room, index: Size) -> Text { "{room.cabinets[index].name} ({tag(index)})" }

// Breaks a name into at most two lines of up to `width` characters, and cuts off what's left over.
pub fn wrapped(name: Str, width: Size) -> List<Text> {
  var lines = List<Text>()
  for word in name.words() {
    if lines.last() is some(line)
        and (lines.size == 2 or line.char_count() + word.char_count() < width) {
      lines[lines.size - 1].add(" {word}")
    } else {
      lines.push(word)
    }
  }

  lines.map(line => shortened(line, width))
}

fn shortened(line: Str, width: Size) -> Text {
  if line.char_count() <= width { return line }
  var kept = ""
  for char in line.chars {
    if kept.char_count() + 1 < width { kept.push_char(char) }
  }

  kept + "…"
}

// Such as "A", "A and B" or "A, B and C".
pub fn titles(room: Room, indexes: [Size]) -> Text {
  names = indexes.map(index => title(room, index))
  if names.size <= 1 { return names.join("") }
  "{names[..names.size - 1].join(", ")} and {names[names.size - 1]}"
}

// What to do to the step's cabinet. reading.stet proves that these words make that step.
pub fn instruction(room: Room, step: Step) -> Text {
  require step.cabinet < room.cabinets.size

  claim never panics

  mover = room.cabinets[step.cabinet]
  verb = if mover.has_wheels { "Roll" } else { "Drag" }
  if room.ends_outside(step) { return "{verb} {step.heading().name}, out through the door" }

  motion = if step.is_turn() {
    "Turn a quarter {if step.to.is_turned { "clockwise" } else { "anticlockwise" }}"
  } else {
    "{verb} {step.distance()} cm {step.heading().name}"
  }

  if step.to == mover.home { "{motion}, back in place" } else { motion }
}

pub fn tightness(room: Room, squeeze: Squeeze) -> Text {
  hazard: Text = match squeeze.hazard {
    :outer_wall(side) => "the {side.name} wall"
    :door_frame => "the door frame"
    :inner_wall => "a wall"
    :weak_floor => "floor that's too weak for it"
    :cabinet(index) => title(room, index)
  }

  "Tight: {squeeze.gap} cm from {hazard}"
}

pub fn together(partner: Int) -> Text { "Together with step {partner}" }

pub fn people(count: Int) -> Text { count.with_noun("helper", "helpers") }

pub fn offer_text(offer: Offer) -> Text {
  gain = match offer.gain {
    :a_way_out => "there's a way"
    :more_put_back => "more can be put back"
    :fewer_moved(count) => "move {count.with_noun("cabinet", "cabinets")} fewer"
  }

  "With {offer.helpers}, {gain}"
}

pub fn overload(room: Room, spot: Patch) -> Text {
  :weak(limit) = spot.ground else panic("only weak floor has a limit")
  cabinets = room.weighing_on([spot])
  (put, them) = if cabinets.size == 1 { ("puts", "it") } else { ("put", "them") }
  "{titles(room, cabinets)} {put} {room.load_on(spot.rect)} kg on floor that bears {limit} kg, so no plan will move {them}."
}

// Of a cabinet on a spot that's over its limit. The others are named unless it's too heavy alone.
pub fn underfoot(room: Room, index: Size) -> Text {
  cabinet = room.cabinets[index]
  spots = room.overloaded().filter(spot => room.weight_on(spot.rect, cabinet) > 0)
  words = "stands on floor that's too weak for it"
  if spots.any(spot => spot.stops(cabinet.weight)) { return words }
  "{words} together with {titles(room, room.weighing_on(spots).filter(it => it != index))}"
}

// Why a cabinet stays where it is, or none if nothing about it is to blame.
pub fn why_fixed(room: Room, crew: Crew, index: Size) -> Text? {
  cabinet = room.cabinets[index]
  if cabinet.is_pinned { return "is pinned" }
  if room.is_on_weak_floor(cabinet) { return underfoot(room, index) }
  if crew.can_move(cabinet) { none } else { "needs {people(crew.needed_for(cabinet))}" }
}

pub fn explain(room: Room, crew: Crew, snag: Snag) -> Text {
  match snag {
    :clashes(indexes) =>
      "Move {titles(room, indexes)} in the drawing, so that no cabinet overlaps another or a wall."
    :pinned => "It's pinned, and pinned machines never move."
    :too_heavy(needed) => "It takes {people(needed)} to move it."
    :weak_underfoot(wanted) => "It {underfoot(room, wanted)}, so any move would cross that floor."
    :narrow_door => "It's wider than the door, whichever way it faces."
    :odd_width =>
      "It's wider than the door, whichever way it faces. An odd size counts as the next even one."
    :walls => "Even in an empty room, no pushes and turns would get it past the walls to the door."
    :weak_floor => "Every way to the door crosses floor that's too weak for it."
    :held_by(indexes) => "{every_way_is_shut} {why_each_is_fixed(room, crew, indexes)}"
    :weighed_down(load, standing) => {
      reasons = why_each_is_fixed(room, crew, load + standing.filter(it => not load.has(it)))
      "{every_way_is_shut} The weak floor won't bear it together with {titles(room, load)}. {reasons}"
    }
  }
}

const every_way_is_shut = "Every way is shut by something that can't be moved."

fn why_each_is_fixed(room: Room, crew: Crew, indexes: [Size]) -> Text {
  indexes.map(it => "{title(room, it)} {why_fixed(room, crew, it) else "is in the way"}.").join(" ")
}
