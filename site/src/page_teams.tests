// The steps that two teams can make at once, as the page marks them. A test of which steps may be
// paired goes in teams.tests.
import test_tabs { BrowserTab, css }
import ./examples { Example }
import ./floor { Kg }
import ./page_helpers {
  click_and_search, figures, mark_in_hand, marks, movers, open_room, saved_job, steps_to_do,
}
import ./room { Room }
import ./sample_rooms { measured, storeroom, wall }

with test_tabs

// A corridor with three recesses. B and C stand beside the first two, in A's way.
fn recessed(b: Kg = 120, c: Kg = 120) -> Room {
  cabinets = [
    measured("A", 76, 76, 600, (102, 20)),
    measured("B", 60, 60, b, (110, 160)),
    measured("C", 60, 60, c, (110, 340)),
  ]
  walls = [
    wall(0, 0, 100, 700),
    wall(180, 0, 260, 150),
    wall(180, 230, 260, 330),
    wall(180, 410, 260, 510),
    wall(180, 590, 260, 700),
  ]
  storeroom(cabinets, patches: walls, width: 260, depth: 700, door_at: 100, door_width: 80)
}

fn with_three_in_the_way() -> Room {
  var start = recessed()
  start.cabinets.push(measured("D", 60, 60, 120, (110, 520)))
  start
}

// The marks that name these steps, where 0 stands for no mark.
fn naming(numbers: [Int]) -> List<Text> {
  numbers.map(it => if it == 0 { "" } else { "Together with step {it}" })
}

test "each step of a pair names the other, and the steps and figures are as for one team" {
  tab = open_room(recessed())
  expect marks(tab, :together) == naming([2, 1, 0, 5, 4])
    and mark_in_hand(tab, :together) == "Together with step 2"
  expect movers(tab) == ["B", "C", "A", "C", "B"] and figures(tab) == ["2", "5", "3"]
  (aside, back) = ("Roll 70 cm east", "Roll 70 cm west, back in place")
  expect steps_to_do(tab) == [aside, aside, "Roll south, out through the door", back, back]
  expect tab.texts(css(".hands")) == [1, 1, 3, 1, 1].map(it => "{it} to move it")
}

test "exactly the helpers that the two steps need are enough" {
  expect marks(open_room(recessed(c: 400)), :together) == naming([2, 1, 0, 5, 4])
  expect marks(open_room(recessed(c: 401)), :together) == naming([0, 0, 0, 0, 0])
}

test "the marks come and go with the helpers" {
  tab = open_room(recessed(b: 201, c: 201))
  expect marks(tab, :together) == naming([0, 0, 0, 0, 0]) and mark_in_hand(tab, :together) == ""
  click_and_search(tab, "One helper more")
  expect marks(tab, :together) == naming([2, 1, 0, 5, 4]) and figures(tab)[2] == "3"
  click_and_search(tab, "One helper fewer")
  expect marks(tab, :together) == naming([0, 0, 0, 0, 0])
}

test "the pairing starts again from the first step still to do" {
  tab = open_room(with_three_in_the_way())
  expect marks(tab, :together) == naming([2, 1, 0, 0, 6, 5, 0])
  tab.click("Step 1 is done")
  expect marks(tab, :together) == naming([0, 3, 2, 0, 6, 5, 0])
    and not tab.is_checked("Step 2 is done")
  expect mark_in_hand(tab, :together) == "Together with step 3"
  tab.reload()
  expect marks(tab, :together) == naming([0, 3, 2, 0, 6, 5, 0])
    and mark_in_hand(tab, :together) == "Together with step 3"
  tab.click("Step 1 is done")
  expect marks(tab, :together) == naming([2, 1, 0, 0, 6, 5, 0])
    and mark_in_hand(tab, :together) == "Together with step 2"
}

test "the marks are printed" {
  set_time_limit(120s)
  tab = open_room(with_three_in_the_way())
  tab.click("Step 1 is done")
  tab.set_printing(true)
  expect marks(tab, :together) == naming([0, 3, 2, 0, 6, 5, 0]) and not tab.is_visible("Mark done")
  for number in [2, 3, 5, 6] { expect tab.is_visible(css("#step-{number} .together")) }
}

test "looking ahead shows each step's own mark, and changes no mark and nothing that's saved" {
  tab = open_room(recessed())
  saved = saved_job(tab)
  for ahead, mark in naming([2, 1, 0, 5, 4, 0]) {
    tab.type("Steps to look ahead", "{ahead}")
    expect mark_in_hand(tab, :together) == mark and marks(tab, :together) == naming([2, 1, 0, 5, 4])
  }

  expect saved_job(tab) == saved
}

test "two steps of one cabinet are never a pair" {
  tab = open_room(storeroom([measured("A", 76, 76, 300, (250, 100))], door_at: 100, door_width: 84))
  for _ in 0..3 { click_and_search(tab, "One helper more") }
  expect saved_job(tab)?.crew.helpers == 6 and marks(tab, :together) == naming([0, 0])
  expect steps_to_do(tab) == ["Roll 148 cm west", "Roll south, out through the door"]
}

test "however many helpers come, nothing is paired with the cabinet that it makes way for" {
  tab = open_room(with_three_in_the_way())
  for _ in 0..3 { click_and_search(tab, "One helper more") }
  expect movers(tab) == ["B", "C", "D", "A", "D", "C", "B"]
    and marks(tab, :together) == naming([2, 1, 0, 0, 6, 5, 0])
}

test "steps aren't paired if one cabinet keeps people from the other" {
  tab = open_room(Room { ..recessed(), person: 40 })
  expect movers(tab) == ["C", "B", "A", "B", "C"]
    and marks(tab, :together) == naming([0, 0, 0, 0, 0])
}

test "in the cellar, a cabinet isn't dragged along another with nothing to spare" {
  set_time_limit(120s)
  tab = open_room(Example.cellar.room())
  for _ in 0..3 { click_and_search(tab, "One helper more") }
  expect steps_to_do(tab)[11..13] == ["Roll 300 cm east", "Drag 5 cm north"]
  expect tab.count(css(".tight")) == 0
  expect marks(tab, :together) == naming([
    2, 1, 4, 3, 6, 5, 0, 0, 0, 0, 0, 0, 0, 0, 16, 15, 0, 0, 0, 21, 20, 23, 22, 25, 24, 0,
  ])
}

test "steps that could pass 1 cm apart, with no mark to say so, are a pair only with no margin" {
  cabinets = [
    measured("A", 76, 76, 600, (152, 20)),
    measured("B", 60, 60, 120, (160, 165)),
    measured("C", 60, 60, 120, (160, 227)),
  ]
  walls = [
    wall(0, 0, 150, 160),
    wall(0, 230, 150, 500),
    wall(230, 0, 400, 225),
    wall(230, 287, 400, 500),
  ]
  start = storeroom(cabinets, patches: walls, depth: 500, door_at: 150, door_width: 80)
  tab = open_room(Room { ..start, margin: 5 })
  expect marks(tab, :together) == naming([0, 0, 0, 0, 0, 0, 0])
    and tab.count(css(".steps .tight")) == 3
  expect marks(open_room(start), :together) == naming([2, 1, 0, 5, 4])
}

test "a step that's also tight shows both marks, and they fit a phone" {
  set_time_limit(120s)
  tab = open_room(Room { ..recessed(), margin: 15 })
  tab.resize(360, 740)
  expect marks(tab, :together) == naming([2, 1, 0, 5, 4])
    and not tab.overflows_horizontally(css("html"))
  for place in ["#step-1", "#step-2", "#step-4", "#step-5", ".caption"] {
    expect tab.texts(css("{place} .tight")) == ["Tight: 10 cm from a wall"]
    for mark in [".together", ".tight"] {
      box = tab.bounding_box(css("{place} {mark}"))
      expect box.width > 0.0 and box.x >= 0.0 and box.x + box.width <= 360.0
    }
  }
}

test "the bar under the drawing makes room for both marks" {
  set_time_limit(120s)
  tab = open_room(Room { ..recessed(), margin: 15 })
  for width in [360, 920, 1000] {
    tab.resize(width, 700)
    words = tab.bounding_box(css(".caption p"))
    expect words.y + words.height <= tab.bounding_box(css(".under-floor .controls")).y
  }
}
