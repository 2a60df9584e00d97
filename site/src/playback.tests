import test_tabs { css, wait }
import ./job
import ./page_helpers { box, drawn_at, let_it_search, open_room, store_job }
import ./sample_rooms { corridor, rack, storeroom }
import ./sketch

with test_tabs

fn caption(tab: test_tabs.BrowserTab) -> List<Text> {
  tab.texts(css(".caption small, .caption strong"))
}

test "the next step is spelled out, and its lane is marked on the floor" {
  tab = open_room(corridor())
  expect caption(tab) == ["Next is step 1 of 3 · 3 helpers", "Tape drive: Drag 60 cm east"]
  expect box(tab, ".swept") == "0 160 120 80"
  expect box(tab, ".target") == "60 160 60 80"
  expect tab.attribute(css(".arrow"), "transform") == "translate(30 200) rotate(0)"
  expect tab.attribute(css(".trail"), "points") == "30,40 30,460"
  expect tab.count(css(".home")) == 0
  tab.click("Mark done")
  expect caption(tab)
    == ["Next is step 2 of 3 · 2 helpers", "PDP-11: Roll south, out through the door"]
  expect tab.attribute(css(".arrow"), "transform") == "translate(30 40) rotate(90)"
  expect box(tab, ".home") == "0 160 60 80"
}

test "playing shows the whole plan, and ticks nothing off" {
  tab = open_room(corridor())
  tab.click("Play")
  wait(300ms)
  expect drawn_at(tab, 1) != "translate(30 200)" and drawn_at(tab, 1).ends_with(" 200)")
  wait(5s)
  expect caption(tab) == ["Preview", "This is how the room will be left."]
  expect drawn_at(tab, 0) == "translate(30 460)" and not tab.is_checked("Step 1 is done")
  tab.click("Back to now")
  expect drawn_at(tab, 0) == "translate(30 40)"
}

test "a pause puts the moving cabinet back at the start of its step" {
  tab = open_room(corridor())
  tab.click("Play")
  wait(1500ms)
  tab.click("Pause")
  wait(5s)
  expect (drawn_at(tab, 0), drawn_at(tab, 1)) == ("translate(30 40)", "translate(90 200)")
}

test "steps can be picked from the list, the slider or the buttons" {
  tab = open_room(corridor())
  tab.click("Mark done")
  tab.click(css("#step-3 .what"))
  expect caption(tab)[0] == "Preview of step 3 of 3 · 3 helpers" and tab.is_disabled("Mark done")
  expect tab.texts(css("[aria-current=step] .count")) == ["3"]
  tab.click("Previous step")
  expect not tab.is_disabled("Mark done")
  tab.click("Next step")
  tab.click("Next step")
  wait(3s)
  expect tab.value("Steps to look ahead") == "2"
  tab.type("Steps to look ahead", "1")
  expect (drawn_at(tab, 0), drawn_at(tab, 1)) == ("translate(30 460)", "translate(90 200)")
}

test "a replan in the middle of playing goes back to how things stand" {
  tab = open_room(corridor())
  tab.click("Play")
  wait(1500ms)
  tab.click("One helper more")
  wait(2s)
  expect tab.is_visible("Play") and drawn_at(tab, 1) == "translate(30 200)"
}

test "a turn shows its circle, and turns the way that it says" {
  tab = open_room(storeroom([rack(100, 100, width: 120, depth: 50)], door_at: 70, door_width: 60))
  expect caption(tab)[1] == "Rack: Turn a quarter clockwise"
  expect tab.attribute(css(".swept"), "r") == "65"
  expect tab.attribute(css(".arrow"), "transform") == "translate(100 100) scale(1 1)"
  tab.click("Next step")
  wait(450ms)
  angle = (tab.attribute(css(".case"), "transform") else "").replace("rotate(", "").replace(")", "")
  expect 30.0 < (angle.to_float() else 0.0) < 60.0
  tab.click("Back to now")
  tab.click("Mark done")
  expect tab.attribute(css(".case"), "transform") == "rotate(90)"
}

test "the arrow and the trail follow the step that's shown" {
  tab = open_room(storeroom([rack(200, 200), rack(50, 50)]))
  expect tab.attribute(css(".trail"), "points") == "200,200 70,200 70,460"
  expect tab.attribute(css(".arrow"), "transform") == "translate(200 200) rotate(180)"
  tab.type("Steps to look ahead", "1")
  expect tab.attribute(css(".trail"), "points") == "70,200 70,460"

  by_north_door = sketch.with_door(storeroom([rack(50, 100)]), :north, 0, 100)
  store_job(tab, job.Job(by_north_door))
  let_it_search()
  expect caption(tab)[1] == "Rack: Roll north, out through the door"
  expect tab.attribute(css(".arrow"), "transform") == "translate(50 100) rotate(270)"
}
