import test_tabs { css }
import ./page_helpers { open_room, saved_plan, steps_to_do }
import ./sample_rooms { packed, rack, storeroom }

test motion_in {
  "Roll 120 cm east"                            => some(:push(120, :east))
  "Drag 5 cm north, back in place"              => some(:push(5, :north))
  "Turn a quarter anticlockwise, back in place" => some(:anticlockwise)
  "Roll south, out through the door"            => some(:leave(:south))
  "Roll 120 east"                               => none
}

// The long cabinet has to be turned to get past the door's posts.
const needs_a_turn =
  storeroom([rack(200, 100, width: 120, depth: 50), rack(100, 360)], door_at: 70, door_width: 60)

// No claim covers a view, so this checks that the right words get to the screen.
test "a volunteer who only reads the page leaves each cabinet where the plan has it"
    with test_tabs {
  set_time_limit(120s)
  var start = each(needs_a_turn, packed(0, 50))
  for index in 0..start.cabinets.size { start.cabinets[index].name = "Rack {index}" }
  tab = open_room(start)
  checked = saved_plan(tab)
  (tags, names) = (tab.texts(css(".steps .tag-chip")), tab.texts(css(".steps strong")))
  listed = steps_to_do(tab)
  expect listed.size == checked.steps.size and listed.size > 3

  var stances = start.cabinets.map(it => some(stance_of(it.pose)))
  for line, words in listed {
    expect tab.texts(css(".caption .tag-chip, .caption strong"))
      == [tags[line], "{names[line]}: {words}"]
    index = cabinet_tagged(tags[line]) else panic("it isn't a tag")
    motion = motion_in(words) else panic("it isn't an instruction")
    stance = stances[index] else panic("that cabinet has left")
    stances[index] = stance.after(motion)

    after = checked.rooms[line + 1]
    expect names[line] == "Rack {index}"
    expect stances
      == after.cabinets.map(it => if after.is_out(it) { none } else { some(stance_of(it.pose)) })
    tab.click("Mark done")
  }

  expect stances[0] is none
    and stances[1..] == start.cabinets[1..].map(it => some(stance_of(it.pose)))
}
