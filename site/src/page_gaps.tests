// Rooms in which there are only a few centimetres to spare, as the page plans and explains them.
import json
import test_tabs { BrowserTab, css, open_blank_tab }
import ./cabinet { Cabinet, Length, Pose }
import ./floor { Door }
import ./job { Job, Outlook }
import ./page_helpers {
  drawn_at, enter, figures, headline, let_it_search, open_room, open_saved, pick, reason,
  saved_plan, steps_to_do,
}
import ./room { Room, Step }
import ./sample_rooms { measured, step, storeroom, wall, weak }

with test_tabs

fn by_west_door(wanted: Cabinet) -> Room {
  var start = storeroom([wanted], depth: 300)
  start.floor.door = Door { side: :west, start: 100, width: 90 }
  start
}

// Where the wanted cabinet's west side is as its centre is pushed south past `y`.
fn west_side_at(tab: BrowserTab, y: Int) -> Int {
  found = saved_plan(tab)
  passing =
    found.steps.first_where(it => it.cabinet == 0 and it.from.y < y <= it.to.y) else return -1
  found.end().cabinets[0].footprint_at(passing.to).left
}

test "a cabinet is rolled a few centimetres to line it up with the door" {
  tab = open_room(by_west_door(measured("Rack", 84, 84, 300, (258, 108))))
  expect reason(tab) == ""
  expect any cm in 2..=8 {
    steps_to_do(tab) == ["Roll {cm} cm north", "Roll west, out through the door"]
  }
}

test "a cabinet goes through a door of just its width, and no narrower" {
  expect steps_to_do(open_room(by_west_door(measured("Rack", 90, 90, 300, (255, 105)))))
    == ["Roll 5 cm north", "Roll west, out through the door"]
  expect reason(open_room(by_west_door(measured("Rack", 92, 92, 300, (254, 104)))))
    == "It's wider than the door, whichever way it faces."
}

test "a cabinet is turned, and then lined up with a tight door" {
  tab = open_room(
    storeroom(
      [measured("Rack", 118, 62, 300, (241, 119))],
      depth: 300,
      door_at: 100,
      door_width: 70,
    )
  )
  expect steps_to_do(tab).has("Turn a quarter clockwise")
  expect 100 <= west_side_at(tab, 300) <= 108
}

fn between_weak_spots(wanted: Cabinet) -> Room {
  patches = [weak(0, 150, 100, 250, 200), weak(170, 150, 400, 250, 200)]
  storeroom([wanted], patches: patches, door_at: 150, door_width: 120)
}

test "a cabinet passes between weak spots if it fits, and otherwise they're blamed" {
  expect 100
    <= west_side_at(open_room(between_weak_spots(measured("Rack", 62, 76, 300, (169, 12)))), 200)
    <= 108
  expect reason(open_room(between_weak_spots(measured("Rack", 72, 76, 300, (164, 12)))))
    == "Every way to the door crosses floor that's too weak for it."
}

fn between_pinned(wanted: Cabinet) -> Room {
  pinned = [
    measured("Rack", 124, 60, 300, (8, 170)),
    measured("Rack", 198, 60, 300, (201, 170)),
  ].map(it => Cabinet { ..it, is_pinned: true })

  storeroom([wanted] + pinned, door_at: 150, door_width: 120)
}

test "a cabinet passes between pinned machines if it fits, and otherwise one is blamed" {
  tab = open_room(between_pinned(measured("Rack", 68, 76, 300, (166, 12))))
  expect 132 <= west_side_at(tab, 200) <= 133 and figures(tab)[0] == "0"
  blame = reason(open_room(between_pinned(measured("Rack", 70, 76, 300, (165, 12)))))
  expect ["B", "C"].any(
    tag => blame == "Every way is shut by something that can't be moved. Rack ({tag}) is pinned."
  )
}

test "a tick leaves a cabinet exactly there, through a reload and edits that don't move it" {
  tab = open_room(by_west_door(measured("Rack", 90, 90, 300, (255, 105))))
  tab.click("Step 1 is done")
  tab.reload()
  pick(tab, 0)
  for (field, typed) in [("Weight (kg)", "350"), ("Name", "Nova")] { enter(tab, field, typed) }

  for box in ["Pinned", "Pinned", "Working wheels", "Working wheels"] {
    tab.click(box)
    let_it_search()
  }

  expect ["Weight (kg)", "From west wall (cm)", "From north wall (cm)"].map(it => tab.value(it))
    == ["350", "255", "100"]
  tab.click("Plan")
  expect tab.is_checked("Step 1 is done") and headline(tab) == "There's a way out for Nova"
  expect steps_to_do(tab) == ["Roll west, out through the door"]
}

fn tight_alcove() -> Room {
  storeroom(
    [measured("Rack", 76, 76, 300, (2, 2)), measured("Rack", 64, 64, 300, (8, 168))],
    patches: [wall(80, 0, 200, 160), wall(80, 230, 200, 400)],
    width: 200,
    door_width: 80,
  )
}

test "a cabinet that's in the way is lined up with a tight alcove, and put back" {
  tab = open_room(tight_alcove())
  steps = steps_to_do(tab)
  expect steps.size == 5 and any cm in 2..=8 { steps[0] == "Roll {cm} cm north" }
  expect steps[1].ends_with("cm east") and steps[2] == "Roll south, out through the door"
  tab.click("Step 5 is done")
  expect drawn_at(tab, 1) == "translate(40 200)"
}

data OldJob { room: Room, done: List<Step>, outlook: Outlook }
OldJob is json.Json

test "a job that an earlier version found no way for is searched again, and keeps its ticks" {
  (start, steps_left) =
    each((by_west_door(measured("Rack", 84, 84, 300, (258, 108))), 2), (tight_alcove(), 5))
  pose = start.cabinets[0].pose
  ticked = step(0, Pose { ..pose, y: pose.y + 10 }, pose)
  tab = open_saved(json.encode(OldJob { room: start, done: [ticked], outlook: :stuck }))
  expect reason(tab) == "" and steps_to_do(tab).size == steps_left
  expect tab.is_checked("Step 1 is done")
}
