import json
import test_tabs { BrowserTab, css, open_blank_tab }
import ./page_helpers { corridor, drawn_at, let_it_search, open_room }
import ./job

with test_tabs

test "every panel fits a phone" {
  tab = open_room(corridor())
  tab.resize(360, 740)
  for pane in ["Cabinets", "Draw", "Plan"] {
    tab.click(pane)
    expect not tab.overflows_horizontally(css("html"))
  }
}

fn draw_by_touch() -> BrowserTab {
  tab = open_blank_tab()
  tab.add_touch_screen()
  tab.store(:local, "storeroom", json.encode(job.Job(corridor())))
  tab.visit("/")
  let_it_search()
  tab.tap("Draw")
  tab
}

// Where a place on the floor is, in pixels. The drawing is 184 cm wide, and starts 32 cm west and
// north of the room.
fn pixels(tab: BrowserTab, cm: Int) -> F64 {
  F64(cm + 32) * tab.bounding_box(css("#sheet")).width / 184.0
}

fn tap_floor(tab: BrowserTab, x: Int, y: Int) {
  tab.finger_down(css("#sheet"), pixels(tab, x), pixels(tab, y))
  tab.finger_up()
}

fn drag_tape_drive(tab: BrowserTab) {
  tab.finger_down(css("#sheet"), pixels(tab, 30), pixels(tab, 200))
  tab.finger_move(css("#sheet"), pixels(tab, 30), pixels(tab, 300))
  tab.finger_up()
}

test "a finger drags a cabinet" {
  tab = draw_by_touch()
  drag_tape_drive(tab)
  expect drawn_at(tab, 1) == "translate(30 300)"
}

test "a weight that's typed is kept when a finger picks the next cabinet" {
  tab = draw_by_touch()
  tap_floor(tab, 30, 40)
  tab.type("Weight (kg)", "900")
  tap_floor(tab, 30, 200)
  expect tab.texts(css(".weight")) == ["900 kg", "150 kg"] and tab.value("Name") == "Tape drive"
}
