// The margin, as the page plans for it and marks the steps that are tight. A test of how a gap is
// measured goes in margin.tests.
import test_tabs { BrowserTab, css }
import ./cabinet { Cabinet }
import ./page_helpers {
  enter, figures, let_it_search, mark_in_hand, marks, open_room, saved_job, steps_to_do,
}
import ./room { Margin, Room }
import ./sample_rooms { corridor, measured, rack, storeroom, wall, weak }

with test_tabs

fn set_margin(tab: BrowserTab, cm: Int) {
  enter(tab, "Margin (cm)", "{cm}")
  let_it_search()
}

test "a turn is marked with its gap, and a push that has just the margin isn't" {
  cabinets = [measured("A", 80, 60, 300, (13, 100))]
  narrow = storeroom(cabinets, width: 106, depth: 300, door_at: 18, door_width: 70)
  tab = open_room(Room { ..narrow, person: 40, margin: 5 })
  expect steps_to_do(tab) == ["Turn a quarter clockwise", "Roll south, out through the door"]
  expect marks(tab, :tight) == ["Tight: 3 cm from the east wall", ""] and figures(tab)[3] == "1"
}

test "only steps still to do are marked and counted, each as things will stand by then" {
  var start = Room { ..corridor(), margin: 5 }
  start.floor.patches[0] = wall(60, 0, 120, 157)
  start.floor.patches[1] = wall(60, 243, 120, 400)
  tab = open_room(start)
  past_wall = "Tight: 3 cm from a wall"
  expect marks(tab, :tight) == [past_wall, "Tight: 0 cm from the door frame", past_wall]
  expect mark_in_hand(tab, :tight) == past_wall and figures(tab)[3] == "3"
  tab.click("Mark done")
  expect marks(tab, :tight) == ["", "Tight: 0 cm from the door frame", past_wall]
  expect mark_in_hand(tab, :tight) == marks(tab, :tight)[1] and figures(tab)[3] == "2"
  set_margin(tab, 3)
  expect tab.is_checked("Step 1 is done") and marks(tab, :tight)[2] == "" and figures(tab)[3] == "1"
  set_margin(tab, 0)
  expect marks(tab, :tight) == ["", "", ""]
    and mark_in_hand(tab, :tight) == ""
    and figures(tab).size == 3
}

fn brushing_past(margin: Margin) -> Room {
  cabinets = [measured("A", 60, 76, 300, (170, 20)), measured("B", 60, 60, 120, (230, 200))]
  Room { ..storeroom(cabinets, door_at: 150, door_width: 120), person: 40, margin }
}

fn steps_round(tab: BrowserTab) -> Bool {
  marks(tab, :tight) == ["", ""]
    and figures(tab) == ["0", "2", "2", "0"]
    and List.filled_by(11, i => 5 + i).any(cm => {
      steps_to_do(tab) == ["Roll {cm} cm west", "Roll south, out through the door"]
    })
}

test "a cabinet steps aside for the margin, also when that's set later, and no other is moved" {
  expect steps_round(open_room(brushing_past(5)))
  tab = open_room(brushing_past(0))
  expect steps_to_do(tab) == ["Roll south, out through the door"] and marks(tab, :tight) == [""]
  set_margin(tab, 5)
  expect steps_round(tab)
  set_margin(tab, 0)
  expect steps_to_do(tab) == ["Roll south, out through the door"]
}

fn by_narrow_door(left: Int, margin: Margin) -> Room {
  cabinets = [measured("A", 76, 76, 300, (left, 100))]
  Room { ..storeroom(cabinets, door_at: 100, door_width: 84), person: 40, margin }
}

test "a cabinet is aimed at the middle of a door that's too narrow for the margin" {
  steps: List<Text> = ["Roll 146 cm west", "Roll south, out through the door"]
  tab = open_room(by_narrow_door(250, each(0, 5)))
  set_margin(tab, 5)
  expect steps_to_do(tab) == steps and marks(tab, :tight) == ["", "Tight: 4 cm from the door frame"]
  set_margin(tab, 4)
  expect steps_to_do(tab) == steps and marks(tab, :tight) == ["", ""]
  expect steps_to_do(open_room(by_narrow_door(250, 4))) == steps
}

test "a cabinet is brought to the middle of the door, even if it could have scraped straight out" {
  tab = open_room(by_narrow_door(100, 5))
  expect steps_to_do(tab) == ["Roll 4 cm east", "Roll south, out through the door"]
}

test "a plan that's been shown gains no step for the middle, since that's just as tight" {
  tab = open_room(by_narrow_door(100, 0))
  set_margin(tab, 5)
  expect steps_to_do(tab) == ["Roll south, out through the door"]
  expect marks(tab, :tight) == ["Tight: 0 cm from the door frame"]
}

test "a mark names a cabinet by its name and letter" {
  pinned =
    [rack(38, 200), rack(162, 200)].map(it => Cabinet { ..it, name: "HP 2100", is_pinned: true })
  tab = open_room(Room {
    ..storeroom([rack(100, 50)] + pinned, width: 200, door_width: 200),
    margin: 5,
  })

  expect marks(tab, :tight) == ["Tight: 2 cm from HP 2100 (B)"]
}

test "a mark names weak floor only if that won't bear the cabinet" {
  (limit, mark) = each((299, "Tight: 3 cm from floor that's too weak for it"), (300, ""))
  spots = [weak(0, 150, 159, 250, limit), weak(241, 150, 400, 250, limit)]
  start = storeroom(
    [measured("A", 76, 76, 300, (162, 20))],
    patches: spots,
    door_at: 100,
    door_width: 200,
  )
  tab = open_room(Room { ..start, margin: 5 })
  expect steps_to_do(tab) == ["Roll south, out through the door"] and marks(tab, :tight) == [mark]
}

test "the margin is saved, and one that's out of range is refused" {
  (typed, kept) = each(("0", 0), ("30", 30), ("31", 5), ("-1", 5), ("2.5", 5))
  tab = open_room(Room { ..storeroom([rack(50, 100)]), margin: 5 })
  enter(tab, "Margin (cm)", typed)
  tab.reload()
  expect tab.value("Margin (cm)") == "{kept}" and saved_job(tab)?.room.margin == kept
}
