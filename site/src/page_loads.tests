// Weak floor that has to bear several cabinets at once, as the page plans for it and explains it.
import json
import test_tabs { BrowserTab, css }
import ./cabinet { Cabinet }
import ./examples { Example }
import ./floor { Kg }
import ./job { Job }
import ./page_helpers {
  drawn_at, figures, headline, let_it_search, movers, open_room, reason, saved_plan, steps_to_do,
  store_text,
}
import ./room { Room }
import ./sample_rooms { at, measured, step, storeroom, weak }

with test_tabs

fn warnings(tab: BrowserTab) -> List<Text> { tab.texts(css(".overload")) }

// A strip of weak floor runs right across the room, between its north end and the door.
fn with_strip(limit: Kg, cabinets: List<Cabinet>) -> Room {
  storeroom(cabinets, patches: [weak(0, 150, 400, 250, limit)])
}

fn crossing(limit: Kg) -> Room {
  with_strip(limit, [measured("A", 60, 76, 300, (20, 20)), measured("B", 60, 60, 120, (300, 170))])
}

test "the cellar's plan never has the Nova and the Honeywell on the weak spot together" {
  set_time_limit(120s)
  found = saved_plan(open_room(Example.cellar.room()))
  expect found.end().is_wanted_out() and found.end().strays() == []
  spot = found.end().floor.patches[2].rect
  for i, made in found.steps {
    cabinets = found.rooms[i].cabinets
    if made.sweep(cabinets[made.cabinet]).overlaps(spot) {
      expect [2, 4].all(it => it == made.cabinet or not cabinets[it].footprint().overlaps(spot))
    }
  }
}

test "a cabinet is rolled off weak floor to let another cross, and is put back" {
  tab = open_room(crossing(419))
  expect tab.texts(css(".steps strong")) == ["B", "A", "B"] and figures(tab)[0] == "1"
  parked = saved_plan(tab).rooms[1].cabinets[1].footprint()
  expect parked.bottom <= 150 or parked.top >= 250
  tab.click("Step 3 is done")
  expect drawn_at(tab, 1) == "translate(330 200)"
  expect headline(tab) == "A is out, and the rest are in their places"
}

test "weak floor bears a load of just its limit" {
  expect steps_to_do(open_room(crossing(420))) == ["Roll south, out through the door"]
}

test "a pinned cabinet is named when its weight is what shuts the way" {
  var start = crossing(419)
  start.cabinets[1].is_pinned = true
  tab = open_room(start)
  expect steps_to_do(tab) == [] and warnings(tab) == []
  expect reason(tab)
    == "Every way is shut by something that can't be moved. The weak floor won't bear it together with B (B). B (B) is pinned."
}

fn sharing(weight: Kg) -> Room {
  with_strip(250, [
    measured("A", 60, 76, 150, (20, 160)),
    measured("B", 60, 60, weight, (300, 240)),
  ])
}

test "no cabinet is moved on a spot that's over its limit, even by one that's barely on it" {
  tab = open_room(sharing(101))
  expect steps_to_do(tab) == [] and headline(tab) == "No way out found for A"
  expect reason(tab)
    == "It stands on floor that's too weak for it together with B (B), so any move would cross that floor."
  expect warnings(tab)
    == ["A (A) and B (B) put 251 kg on floor that bears 250 kg, so no plan will move them."]
}

test "a spot that's at its limit has no warning" {
  tab = open_room(sharing(100))
  expect steps_to_do(tab) == ["Roll south, out through the door"] and warnings(tab) == []
}

test "each spot that's over its limit has its own warning, even when there's a plan" {
  cabinets = [
    measured("A", 60, 76, 300, (20, 20)),
    measured("B", 60, 60, 120, (200, 100)),
    measured("C", 60, 60, 90, (300, 100)),
  ]
  spots = [weak(150, 100, 400, 130, 200), weak(150, 120, 300, 200, 120), weak(290, 0, 400, 110, 80)]
  tab = open_room(storeroom(cabinets, patches: spots))
  expect steps_to_do(tab) == ["Roll south, out through the door"]
  expect warnings(tab) == [
    "B (B) and C (C) put 210 kg on floor that bears 200 kg, so no plan will move them.",
    "C (C) puts 90 kg on floor that bears 80 kg, so no plan will move it.",
  ]
}

test "a saved plan that would overload a spot is worked out again, and the ticks stay" {
  var saved = Job(crossing(420))
  saved.settle([step(0, at(50, 58), at(50, 68)), step(0, at(50, 68), at(50, 460))])
  saved.tick()
  tab = open_room(crossing(420))
  store_text(tab, json.encode(saved).replace("420", "419"))
  tab.reload()
  let_it_search()
  expect tab.is_checked("Step 1 is done")
  expect movers(tab) == ["B", "A", "B"]
}
