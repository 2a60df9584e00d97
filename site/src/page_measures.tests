// Rooms that are typed in from a tape measure, as the page keeps them and plans for them.
import random { Rng }
import test_tabs { BrowserTab, css }
import ./cabinet { Length }
import ./examples { Example }
import ./floor { Door }
import ./geometry { Rect }
import ./page_helpers { enter, open_room, reason, saved_job, saved_plan, show_plan, steps_to_do }
import ./sample_rooms { measured, storeroom }

with test_tabs

fn type_room(tab: BrowserTab, width: Int, depth: Int, opening: Int, start: Int) {
  enter(tab, "West to east (cm)", "{width}")
  enter(tab, "North to south (cm)", "{depth}")
  tab.type("Door's wall", "west")
  enter(tab, "Opening (cm)", "{opening}")
  enter(tab, "Starts at (cm)", "{start}")
}

fn type_patch(tab: BrowserTab, tool: Str, width: Int, depth: Int, left: Int, top: Int) {
  tab.click(tool)
  tab.click("Or add one in a free spot")
  enter(tab, "Across (cm)", "{width}")
  enter(tab, "Down (cm)", "{depth}")
  enter(tab, "From west wall (cm)", "{left}")
  enter(tab, "From north wall (cm)", "{top}")
}

fn by_typed_door(size: Length, opening: Int) -> BrowserTab {
  tab = open_room(storeroom([measured("A", size, size, 300, (250, 110))]))
  tab.click("Draw")
  type_room(tab, 403, 297, opening, 103)
  show_plan(tab)
  tab
}

test "a cabinet is lined up with a door that's typed to the centimetre, also after a reload" {
  tab = by_typed_door(76, 76)
  expect steps_to_do(tab) == ["Roll 7 cm north", "Roll west, out through the door"]
  tab.reload()
  expect steps_to_do(tab) == ["Roll 7 cm north", "Roll west, out through the door"]
  expect tab.texts(css(".measure, .door-width")) == ["North · 4.03 × 2.97 m", "76 cm"]
}

test "the door is blamed if a cabinet is wider, or is once its size is made even" {
  expect reason(by_typed_door(78, 76)) == "It's wider than the door, whichever way it faces."
  expect reason(by_typed_door(75, 75))
    == "It's wider than the door, whichever way it faces. An odd size counts as the next even one."
}

fn between_typed_walls(width: Length) -> BrowserTab {
  tab = open_room(
    storeroom([measured("A", width, 76, 300, (168, 12))], door_at: 150, door_width: 120)
  )
  tab.click("Draw")
  type_patch(tab, "Wall", 103, 33, 0, 150)
  type_patch(tab, "Wall", 233, 33, 167, 150)
  show_plan(tab)
  tab
}

test "a cabinet passes between typed walls if it fits to the centimetre" {
  found = saved_plan(between_typed_walls(64))
  passing = found.steps.first_where(it => it.from.y < 166 <= it.to.y)
  expect found.end().is_wanted_out() and passing?.to.x == 103 + 32
  expect reason(between_typed_walls(66))
    == "Even in an empty room, no pushes and turns would get it past the walls to the door."
}

test "a typed wall keeps its size when it's nudged" {
  tab = between_typed_walls(64)
  tab.click("Draw")
  tab.press_in("Wall 1", "enter")
  tab.press("down")
  expect saved_job(tab)?.room.floor.patches[0].rect
    == Rect { left: 0, top: 160, right: 103, bottom: 193 }
}

// The first two seeds take the least and the most that's allowed.
fn within(low: Int, high: Int, seed: Int, edit rng: Rng) -> Int {
  if seed < 2 { [low, high][seed] } else { low + rng.below(high - low + 1) }
}

test "whatever is typed within the limits is what's planned with, also after other edits" {
  set_time_limit(120s)
  (seed, is_wall) = (each(0..15), each(true, false))
  var rng = random.new(seed)
  (width, depth) = (within(100, 2000, seed, edit rng), within(100, 2000, seed, edit rng))
  opening = within(40, min(depth, 400), seed, edit rng)
  start = within(0, depth - opening, seed, edit rng)
  (across, down) = (within(1, width, seed, edit rng), within(1, depth, seed, edit rng))
  (left, top) = (within(0, width - across, seed, edit rng), within(0, depth - down, seed, edit rng))

  tab = open_room(Example.empty.room())
  tab.click("Draw")
  type_room(tab, width, depth, opening, start)
  type_patch(tab, if is_wall { "Wall" } else { "Weak floor" }, across, down, left, top)
  for (field, size) in [("West to east (cm)", width), ("North to south (cm)", depth)] {
    enter(tab, field, "2000")
    enter(tab, field, "{size}")
  }

  tab.reload()
  kept = saved_plan(tab).end().floor
  expect (kept.width, kept.depth) == (width, depth)
  expect kept.door == Door { side: :west, start, width: opening }
  expect kept.patches[0].rect == Rect { left, top, right: left + across, bottom: top + down }
}
