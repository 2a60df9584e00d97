import test_tabs { css, open_tab, wait }
import ./page_helpers {
  click_and_search, drawn_at, enter, figures, headline, let_it_search, numbers, open_room, pick,
  reason, show_plan, steps_to_do, ticked, use_menu,
}
import ./sample_rooms { corridor, rack, small_room, storeroom, wall }

with test_tabs

test "the first visit shows an example, with its plan" {
  set_time_limit(3m)
  tab = open_tab("/")
  expect headline(tab) == "Searching for a way…"
  let_it_search()
  expect tab.count(css(".cabinet")) == 20 and drawn_at(tab, 0) == "translate(560 60)"
  expect headline(tab) == "There's a way out for PDP-11/70"
  expect figures(tab) == ["5", "{steps_to_do(tab).size}", "3", "{tab.count(css(".steps .tight"))}"]
  expect tab.texts(css(".steps strong"))[0] == "ASR 33"
  expect tab.count(css(".cabinet[data-part=shifted]")) == 5
}

test "the steps are listed in their phases, with the helpers that each needs" {
  tab = open_room(corridor())
  expect tab.texts(css(".steps h3")) == ["Clear the way", "Take it out", "Put things back"]
  expect tab.texts(css(".steps strong")) == ["Tape drive", "PDP-11", "Tape drive"]
  expect steps_to_do(tab)
    == ["Drag 60 cm east", "Roll south, out through the door", "Drag 60 cm west, back in place"]
  expect tab.texts(css(".hands")) == ["3 to move it", "2 to move it", "3 to move it"]
  expect figures(tab) == ["1", "3", "3"]
}

test "ticking moves the cabinets, in order, and outlasts a reload" {
  tab = open_room(corridor())
  tab.click("Step 2 is done")
  tab.reload()
  expect tab.is_checked("Step 1 is done") and headline(tab) == "PDP-11 is out"
  expect (drawn_at(tab, 0), drawn_at(tab, 1)) == ("translate(30 460)", "translate(90 200)")
  tab.click("Step 3 is done")
  expect headline(tab) == "PDP-11 is out, and the rest are in their places"
  expect tab.is_visible("That's the job done. Put the kettle on.")
  tab.click("Step 1 is done")
  expect figures(tab) == ["1", "3", "3"] and not tab.is_checked("Step 3 is done")
  expect (drawn_at(tab, 0), drawn_at(tab, 1)) == ("translate(30 40)", "translate(30 200)")
}

test "with too few helpers, the steps go at once and the page says who's in the way" {
  tab = open_room(corridor())
  tab.click("One helper fewer")
  expect steps_to_do(tab) == []
  let_it_search()
  expect headline(tab) == "No way out found for PDP-11"
  expect tab.is_visible(
    "Every way is shut by something that can't be moved. Tape drive (B) needs 3 helpers."
  )
  tab.click("Undo")
  expect figures(tab) == ["1", "3", "3"]
}

test "when a helper leaves partway, the plan carries on and says what it can't put back" {
  tab = open_room(corridor())
  tab.click("Step 1 is done")
  click_and_search(tab, "One helper fewer")
  expect steps_to_do(tab) == ["Roll south, out through the door"]
    and figures(tab) == ["1", "1", "2"]
  expect tab.is_visible("Tape drive (B) won't be put back, since it needs 3 helpers.")
  tab.click("Step 2 is done")
  expect headline(tab) == "PDP-11 is out"
  click_and_search(tab, "One helper more")
  expect steps_to_do(tab) == ["Drag 60 cm west, back in place"]
}

test "every cabinet that won't be put back is named, with its own reason, and no other is" {
  var start =
    storeroom([50, 120, 190, 260, 330].map(x => rack(x, 50)), patches: [wall(250, 0, 270, 20)])
  for index in 1..5 { start.cabinets[index].pose.y = 250 }
  (start.cabinets[1].is_pinned, start.cabinets[2].weight) = (true, 700)
  tab = open_room(start)
  warnings: List<Text> = [
    "Rack (B) won't be put back, since it is pinned.",
    "Rack (C) won't be put back, since it needs 4 helpers.",
    "Rack (D) won't be put back, since no way back was found.",
  ]
  expect tab.texts(css(".verdict .alert")) == warnings
  tab.click("Step 2 is done")
  expect tab.texts(css(".verdict .alert")) == warnings and drawn_at(tab, 4) == "translate(330 50)"
  expect headline(tab) == "Rack is out" and tab.is_visible("There are no steps to make.")
}

test "a job that gets stuck partway can be called off" {
  var start = corridor()
  (start.cabinets[0].weight, start.cabinets[1].has_wheels) = (600, true)
  tab = open_room(start)
  tab.click("Step 1 is done")
  click_and_search(tab, "One helper fewer")
  expect tab.is_visible("It takes 3 helpers to move it.")
  click_and_search(tab, "Call it off, and put things back")
  expect steps_to_do(tab) == ["Roll 60 cm west, back in place"]
}

test "a job that was called off leaves no ticks for the next, once all are back" {
  tab = open_room(small_room(a: 600))
  tab.click("Step 1 is done")
  click_and_search(tab, "One helper fewer")
  click_and_search(tab, "Call it off, and put things back")
  expect headline(tab) == "Putting things back" and numbers(tab) == ["1", "2"]
  expect steps_to_do(tab) == ["Roll 70 cm east, back in place"]
  tab.click("Step 2 is done")
  expect headline(tab) == "Which cabinet should come out?"
  use_menu(tab, 1, "Get this one out")
  expect ticked(tab) == [] and figures(tab)[0] == "0" and numbers(tab) == ["1"]
  expect steps_to_do(tab) == ["Roll south, out through the door"]
}

test "two tabs share a job, and Undo in one doesn't erase the other's tick" {
  first = open_room(corridor())
  second = open_tab("/")
  first.click("One helper more")
  let_it_search()
  expect not first.is_disabled("Undo")
  second.click("Step 1 is done")
  expect first.is_checked("Step 1 is done") and first.is_disabled("Undo")
}

test "the page goes on working when the browser won't save" {
  tab = open_room(corridor())
  tab.set_storage_full(true)
  click_and_search(tab, "One helper more")
  tab.click("Step 1 is done")
  expect figures(tab) == ["1", "2", "3"] and tab.texts(css("output")) == ["4"]
}

test "the page says how many helpers would find a way, and takes that plan in one click" {
  tab = open_room(corridor())
  for _ in 0..3 { tab.click("One helper fewer") }
  expect tab.is_disabled("One helper fewer")
  wait(1s)
  tab.click("With 3, there's a way")
  expect tab.texts(css("output")) == ["3"] and figures(tab) == ["1", "3", "3"]
  wait(1s)
  expect tab.is_visible("Count yourself if you're pushing")
}

test "the page says how many helpers would put more back, and taking that keeps the ticks" {
  tab = open_room(small_room(b: 500))
  tab.click("Step 1 is done")
  click_and_search(tab, "One helper fewer")
  expect reason(tab) == "B (B) won't be put back, since it needs 3 helpers."
  wait(1s)
  tab.click("With 3, more can be put back")
  expect ticked(tab) == ["1"] and reason(tab) == ""
  expect steps_to_do(tab) == ["Roll south, out through the door", "Roll 70 cm east, back in place"]
}

test "a room with nowhere to park is told so, even after a longer search" {
  set_time_limit(120s)
  var start = corridor()
  start.floor.patches = [wall(60, 0, 120, 400)]
  tab = open_room(start)
  tab.click("Search for longer")
  expect headline(tab) == "Searching for a way…"
  let_it_search()
  expect tab.has_text(css(".verdict"), "a way may still exist")
}

test "a longer search keeps a plan that it can't better" {
  tab = open_room(corridor())
  tab.click("Search for longer")
  expect headline(tab) == "Searching for a way…"
  let_it_search()
  expect figures(tab) == ["1", "3", "3"]
}

test "clicking and typing at random breaks nothing" {
  set_time_limit(3m)
  tab = open_room(corridor())
  tab.click(each("Plan", "Draw"))
  tab.run_random_steps(40)
  expect tab.count(css("#floor")) == 1
}

test "a job that's called off is retraced, when neither cabinet could go straight home" {
  // The first waits in the alcove while the second is parked in its place.
  alcove = [wall(60, 0, 120, 100), wall(60, 160, 120, 400)]
  cabinets = [rack(30, 30, depth: 60, weight: 600), rack(30, 300)]
  tab = open_room(storeroom(cabinets, patches: alcove, width: 120, door_width: 60))
  tab.click("Step 4 is done")
  click_and_search(tab, "One helper fewer")
  tab.click("Call it off, and put things back")
  click_and_search(tab, "One helper more")
  expect steps_to_do(tab).size == 4
  tab.click("Step 8 is done")
  expect (drawn_at(tab, 0), drawn_at(tab, 1)) == ("translate(30 30)", "translate(30 300)")
}

test "a job can't be called off once its cabinet has left" {
  tab = open_room(corridor())
  tab.click("Step 2 is done")
  pick(tab, 1)
  enter(tab, "Depth (cm)", "100")
  show_plan(tab)
  expect headline(tab) == "The drawing needs mending"
  expect not tab.is_visible("Call it off, and put things back")
}
