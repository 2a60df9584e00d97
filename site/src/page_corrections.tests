// Correcting the drawing partway through a job, and what the page then puts back.
import test_tabs { BrowserTab, css }
import ./page_helpers {
  click_and_search, drawn_at, enter, headline, let_it_search, numbers, open_room, pick, reason,
  saved_plan, show_plan, steps_to_do, ticked, use_menu,
}
import ./sample_rooms { measured, small_room, storeroom, wall, weak }

with test_tabs

// B has been parked at the back of the alcove, behind C, and A has left.
fn parked_behind() -> BrowserTab {
  cabinets = [
    measured("A", 76, 76, 300, (2, 2)),
    measured("B", 76, 76, 100, (2, 92)),
    measured("C", 76, 76, 300, (82, 242)),
  ]
  patches = [wall(80, 0, 260, 240), wall(80, 320, 260, 420), weak(160, 240, 260, 320, 200)]
  tab = open_room(storeroom(cabinets, patches: patches, width: 260, depth: 420, door_width: 80))
  while headline(tab) != "A is out" { tab.click("Mark done") }
  tab
}

fn correct(tab: BrowserTab, index: Int, field: Str, cm: Int) {
  pick(tab, index)
  enter(tab, field, "{cm}")
  show_plan(tab, reloads: true)
}

// Ticks off the rest, and returns where B and C end up.
fn finish(tab: BrowserTab) -> List<Text> {
  while not steps_to_do(tab).is_empty() { tab.click("Mark done") }
  [drawn_at(tab, 1), drawn_at(tab, 2)]
}

const at_home: List<Text> = ["translate(40 130)", "translate(120 280)"]

test "a parked cabinet is still put back after its place is corrected, once or twice" {
  tab = parked_behind()
  for left in [180, 170][..each(1, 2)] {
    correct(tab, 1, "From west wall (cm)", left)
    expect reason(tab) == "" and saved_plan(tab).rooms[0].cabinets[1].footprint().left == left
  }

  expect tab.texts(css(".steps strong")).first() == "C"
  expect finish(tab) == at_home and headline(tab) == "A is out, and the rest are in their places"
}

test "everything is still put back after the room is resized, even over the cabinet that left" {
  (field, cm, left) = each(("West to east (cm)", 263, 0), ("North to south (cm)", 500, 1))
  tab = parked_behind()
  correct(tab, 1, field, cm)
  end = saved_plan(tab).end()
  expect reason(tab) == "" and end.cabinets.size == 3 - left and end.strays() == []
}

test "a cabinet that's in its place may be corrected too, and then ends up in its new one" {
  tab = parked_behind()
  correct(tab, 1, "From west wall (cm)", 180)
  while drawn_at(tab, 2) != at_home[1] { tab.click("Mark done") }
  correct(tab, 2, "From west wall (cm)", 84)
  expect reason(tab) == "" and finish(tab) == [at_home[0], "translate(122 280)"]
}

test "a cabinet that's drawn in a wall by mistake still has its way back, once that's put right" {
  tab = parked_behind()
  correct(tab, 1, "From north wall (cm)", 100)
  expect headline(tab) == "The drawing needs mending"
  correct(tab, 1, "From north wall (cm)", 244)
  expect reason(tab) == "" and finish(tab) == at_home
}

test "a cabinet that's drawn on its home by mistake still has its way back past the others" {
  tab = parked_behind()
  correct(tab, 1, "From north wall (cm)", 92)
  correct(tab, 1, "From west wall (cm)", 2)
  expect drawn_at(tab, 1) == at_home[0] and steps_to_do(tab) == []
  correct(tab, 1, "From north wall (cm)", 242)
  correct(tab, 1, "From west wall (cm)", 180)
  expect reason(tab) == "" and finish(tab) == at_home
}

test "many small corrections don't add a step each" {
  tab = parked_behind()
  correct(tab, 1, "From west wall (cm)", 180)
  count = steps_to_do(tab).size
  for left in 170..176 { correct(tab, 1, "From west wall (cm)", left) }
  expect steps_to_do(tab).size == count
}

// B has been rolled 70 cm west from before the door, to 100, 340, and A has left.
fn parked_by_the_door() -> BrowserTab {
  tab = open_room(small_room())
  tab.click("Step 2 is done")
  tab
}

test "a parked cabinet that's nudged through its home is still put back there" {
  tab = parked_by_the_door()
  pick(tab, 1)
  for _ in 0..14 {
    tab.press_in(css("#cabinet-1"), "right")
    let_it_search()
  }

  expect tab.value("From west wall (cm)") == "240"
  show_plan(tab, reloads: each(false, true))
  expect steps_to_do(tab) == ["Roll 70 cm west, back in place"] and headline(tab) == "A is out"
}

test "a parked cabinet that's typed onto its home has no steps, and has one when it's typed off" {
  tab = parked_by_the_door()
  pick(tab, 1)
  enter(tab, "From west wall (cm)", "170")
  show_plan(tab, reloads: each(false, true))
  expect steps_to_do(tab) == [] and headline(tab) == "A is out, and the rest are in their places"
  pick(tab, 1)
  enter(tab, "From north wall (cm)", "200")
  show_plan(tab)
  expect steps_to_do(tab) == ["Roll 140 cm south, back in place"]
}

test "a cabinet that a tick has put back takes its home along" {
  tab = parked_by_the_door()
  tab.click("Step 3 is done")
  correct(tab, 1, "From north wall (cm)", 200)
  expect steps_to_do(tab) == [] and headline(tab) == "A is out, and the rest are in their places"
  expect drawn_at(tab, 1) == "translate(200 230)"
}

test "a cabinet that's kept where it stands takes its home along, until that's undone" {
  tab = parked_by_the_door()
  use_menu(tab, 1, "Keep it where it now stands")
  pick(tab, 1)
  enter(tab, "From north wall (cm)", "200")
  show_plan(tab)
  expect steps_to_do(tab) == [] and headline(tab) == "A is out, and the rest are in their places"
  for _ in 0..2 { click_and_search(tab, "Undo") }
  expect ticked(tab) == ["1", "2"] and numbers(tab) == ["1", "2", "3"]
  expect steps_to_do(tab) == ["Roll 70 cm east, back in place"]
}

test "a cabinet that's typed onto its home is still parked after a removal and a reload" {
  tab = parked_by_the_door()
  pick(tab, 1)
  enter(tab, "From west wall (cm)", "170")
  pick(tab, 0)
  tab.click("Remove")
  show_plan(tab, reloads: true)
  expect numbers(tab) == []
  pick(tab, 0)
  enter(tab, "From north wall (cm)", "200")
  show_plan(tab)
  expect headline(tab) == "Putting things back" and numbers(tab) == ["1"]
  expect steps_to_do(tab) == ["Roll 140 cm south, back in place"]
}
