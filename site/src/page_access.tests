// Room for the people who push, as the page plans for it, explains it and draws it.
import test_tabs { BrowserTab, css }
import ./page_helpers {
  box, enter, figures, headline, let_it_search, movers, open_room, reason, saved_job, steps_to_do,
}
import ./room { Room }
import ./sample_rooms { measured, partitioned, rack, storeroom, wall }

with test_tabs

const person_field = "Room for a person (cm)"
const offer = "Use the plan with no check"

fn set_person(tab: BrowserTab, cm: Int) {
  enter(tab, person_field, "{cm}")
  let_it_search()
}

fn blames_people(tab: BrowserTab) -> Bool {
  reason(tab).starts_with("People can't get to what has to be moved") and tab.is_visible(offer)
}

test "a cabinet is moved just to let people by, and is counted and put back like any other" {
  set_time_limit(120s)
  tab = open_room(partitioned())
  expect movers(tab) == ["C", "B", "A", "B", "C"] and figures(tab)[0] == "2"
  tab.click("Step 5 is done")
  expect headline(tab) == "A is out, and the rest are in their places"
  tab.click("Step 1 is done")
  set_person(tab, 0)
  expect movers(tab) == ["B", "A", "B"]
}

test "if only people are shut out, the page says so, and offers the plan with no check" {
  set_time_limit(3m)
  var start = partitioned()
  start.cabinets[2].is_pinned = true
  tab = open_room(start)
  expect headline(tab) == "No way out found for A" and blames_people(tab)
  tab.click(offer)
  expect movers(tab) == ["B", "A", "B"] and tab.value(person_field) == "0"
  expect steps_to_do(tab) == steps_to_do(open_room(start.on_rails()))
}

test "people aren't blamed if there's no plan without them either" {
  set_time_limit(3m)
  (is_pinned, opening) = each((true, "Every way is shut by"), (false, "There seems to be nowhere"))
  var start = storeroom([rack(30, 40), rack(30, 200)], width: 100, depth: 240)
  (start.cabinets[1].is_pinned, start.person) = (is_pinned, 40)
  tab = open_room(start)
  expect reason(tab).starts_with(opening) and not tab.is_visible(offer)
}

fn gap_of_40() -> Room {
  var start = partitioned()
  start.cabinets.remove(2)
  start.floor.patches[1] = wall(200, 0, 220, 360)
  start
}

test "a larger person keeps the ticks, and the page names what they can't put back" {
  set_time_limit(120s)
  tab = open_room(gap_of_40())
  expect movers(tab) == ["B", "A", "B"]
  tab.click("Step 1 is done")
  set_person(tab, 41)
  expect tab.is_checked("Step 1 is done") and movers(tab) == ["A"]
  expect reason(tab) == "B (B) won't be put back, since no way back was found."
  set_person(tab, 40)
  expect tab.is_checked("Step 1 is done") and movers(tab) == ["A", "B"] and reason(tab) == ""
}

test "there's no plan if the only gap is narrower than a person" {
  set_time_limit(3m)
  expect blames_people(open_room(Room { ..gap_of_40(), person: 41 }))
}

fn in_doorway(left: Int) -> Room {
  cabinets = [measured("A", 40, 40, 100, (left, 260))]
  Room { ..storeroom(cabinets, width: 300, depth: 300, door_at: 100, door_width: 50), person: 40 }
}

test "a cabinet is taken hold of from the doorway, if 20 cm of it can be touched" {
  set_time_limit(3m)
  tab = open_room(in_doorway(130))
  expect any cm in 20..=30 {
    steps_to_do(tab) == ["Roll {cm} cm west", "Roll south, out through the door"]
  }

  expect box(tab, ".stand") == "110 300 40 40"
  expect blames_people(open_room(in_doorway(131)))
}

test "the drawing shows where to stand for the step in hand, and the walk there" {
  set_time_limit(120s)
  tab = open_room(gap_of_40())
  expect box(tab, ".stand") == "260 210 40 40"
  expect tab.attribute(css(".walk"), "points") == "50,440 50,380 280,380 280,230"
  tab.click("Mark done")
  expect box(tab, ".stand") == "30 96 40 40"
  expect tab.attribute(css(".walk"), "points") == "50,440 50,116"
  set_person(tab, 0)
  expect tab.count(css(".stand, .walk")) == 0 and movers(tab) == ["A", "B"]
}

test "the room for a person is saved, and a size that's out of range is refused" {
  (typed, kept) = each(("20", 20), ("100", 100), ("19", 40), ("101", 40), ("-1", 40), ("30.5", 40))
  tab = open_room(Room { ..storeroom([rack(50, 100)]), person: 40 })
  enter(tab, person_field, typed)
  tab.reload()
  expect tab.value(person_field) == "{kept}" and saved_job(tab)?.room.person == kept
}
