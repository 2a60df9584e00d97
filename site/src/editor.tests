import test_tabs { BrowserTab, css }
import ./job
import ./page_helpers {
  box, drawn_at, enter, headline, let_it_search, open_room, steps_to_do, store_job,
}
import ./sample_rooms { rack, storeroom, weak }
import ./viewport

with test_tabs

const start = storeroom([rack(50, 100), rack(200, 200)], patches: [weak(250, 300, 350, 350, 100)])

fn open_drawing() -> BrowserTab {
  tab = open_room(start)
  tab.click("Draw")
  tab
}

// Points at a place on the floor, which is given in centimetres.
fn aim(tab: BrowserTab, x: Int, y: Int) {
  frame = viewport.of(start)
  scale = tab.bounding_box(css("#sheet")).width / F64(frame.width())
  tab.point_at(css("#sheet"), F64(x - frame.left) * scale, F64(y - frame.top) * scale)
}

fn begin_drag(tab: BrowserTab, from: (Int, Int), to: (Int, Int)) {
  aim(tab, from.0, from.1)
  tab.pointer_down()
  aim(tab, to.0, to.1)
}

fn drag_across(tab: BrowserTab, from: (Int, Int), to: (Int, Int)) {
  begin_drag(tab, from, to)
  tab.pointer_up()
}

test "a drag moves a cabinet as it goes, and is one step of Undo" {
  tab = open_drawing()
  begin_drag(tab, (210, 190), (250, 190))
  expect drawn_at(tab, 1) == "translate(240 200)"
  aim(tab, 310, 130)
  tab.pointer_up()
  expect drawn_at(tab, 1) == "translate(300 140)"
  tab.click("Undo")
  expect drawn_at(tab, 1) == "translate(200 200)" and tab.is_disabled("Undo")
}

test "a shaky click picks a cabinet, and doesn't move it" {
  tab = open_drawing()
  drag_across(tab, (200, 200), (202, 201))
  expect box(tab, ".picked") == "170 160 60 80" and tab.is_disabled("Undo")
}

test "walls and cabinets are drawn from any corner, and stop at the room's edge" {
  tab = open_drawing()
  tab.click("Wall")
  drag_across(tab, (410, 60), (300, 20))
  expect box(tab, ".wall") == "300 20 100 40"
  tab.click("Cabinet")
  drag_across(tab, (120, 20), (240, 100))
  expect drawn_at(tab, 2) == "translate(180 60)"
    and box(tab, "#cabinet-2 .body") == "-60 -40 120 80"
}

test "a weak spot is stretched by its corner, and the door is carried to another wall" {
  tab = open_drawing()
  drag_across(tab, (300, 320), (300, 320))
  drag_across(tab, (350, 350), (380, 390))
  expect box(tab, ".weak") == "250 300 130 90"
  drag_across(tab, (50, 410), (405, 150))
  expect box(tab, ".doorway") == "400 100 20 100"
}

test "a typed door is as wide once it's carried to another wall" {
  tab = open_drawing()
  enter(tab, "Opening (cm)", "76")
  drag_across(tab, (50, 410), (405, 150))
  expect box(tab, ".doorway") == "400 110 20 76"
}

test "cabinets that are dropped on each other are marked, and get no plan" {
  tab = open_drawing()
  drag_across(tab, (200, 200), (90, 120))
  let_it_search()
  expect tab.count(css(".cabinet.clash")) == 2
  tab.click("Plan")
  expect headline(tab) == "The drawing needs mending"
}

test "a drag is dropped if another tab changes the room under it" {
  tab = open_drawing()
  begin_drag(tab, (200, 200), (300, 200))
  store_job(tab, job.Job(storeroom([rack(50, 100)])))
  tab.pointer_up()
  expect tab.count(css(".cabinet")) == 1 and drawn_at(tab, 0) == "translate(50 100)"
}

test "moving a parked cabinet by hand clears the ticks, but it's still put back" {
  tab = open_room(storeroom([rack(50, 100), rack(50, 350)], patches: [
    weak(250, 300, 350, 350, 100),
  ]))
  tab.click("Mark done")
  tab.click("Draw")
  drag_across(tab, (130, 350), (200, 100))
  let_it_search()
  expect tab.has_text(css(".toast"), "they're cleared")
  tab.click("Plan")
  expect tab.count(css(".steps .done")) == 0
  expect (steps_to_do(tab).last() else "").ends_with("back in place")
}

test "during a drag, a home is outlined only for a cabinet that was away from it, and still is" {
  tab = open_room(storeroom([rack(50, 100), rack(50, 350), rack(300, 100)]))
  tab.click("Mark done")
  tab.click("Draw")
  begin_drag(tab, (300, 100), (300, 200))
  expect tab.texts(css(".home-tag")) == ["B"]
  tab.press("escape")
  tab.pointer_up()
  begin_drag(tab, (130, 350), (200, 350))
  expect box(tab, ".home") == "20 310 60 80"
  aim(tab, 70, 350)
  expect drawn_at(tab, 1) == "translate(50 350)" and tab.count(css(".home")) == 0
  tab.pointer_up()
  begin_drag(tab, (50, 350), (200, 350))
  expect drawn_at(tab, 1) == "translate(200 350)" and tab.count(css(".home")) == 0
  tab.pointer_up()
  expect box(tab, ".home") == "20 310 60 80"
}

test "Escape drops a drag, and the arrows then nudge what was clicked" {
  tab = open_drawing()
  begin_drag(tab, (200, 200), (300, 200))
  tab.press("escape")
  aim(tab, 320, 200)
  tab.pointer_up()
  expect drawn_at(tab, 1) == "translate(200 200)" and tab.is_disabled("Undo")
  drag_across(tab, (200, 200), (200, 200))
  tab.press("left")
  expect drawn_at(tab, 1) == "translate(190 200)"
}

test "a drag lands where it's aimed while the picture is zoomed in" {
  tab = open_drawing()
  tab.click("Zoom in")
  test_tabs.wait(1s)
  drag_across(tab, (200, 200), (240, 260))
  expect drawn_at(tab, 1) == "translate(240 260)"
}

test "a drag that begins while a field has the focus keeps the entry, and then takes the arrows" {
  tab = open_drawing()
  drag_across(tab, (200, 200), (200, 200))
  tab.type("Weight (kg)", "900")
  drag_across(tab, (50, 100), (100, 100))
  tab.press("right")
  expect tab.texts(css(".weight")) == ["200 kg", "900 kg"]
  expect drawn_at(tab, 0) == "translate(110 100)"
}
