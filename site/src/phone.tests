import json
import test_tabs { css, open_blank_tab }
import ./page_helpers { corridor, drawn_at, let_it_search, open_room }
import ./job

with test_tabs

test "every panel fits a phone" {
  tab = open_room(corridor())
  tab.resize(360, 740)
  for pane in ["Cabinets", "Draw", "Plan"] {
    tab.click(pane)
    expect not tab.overflows_horizontally(css("html"))
  }
}

test "a finger drags a cabinet" {
  tab = open_blank_tab()
  tab.add_touch_screen()
  tab.store(:local, "storeroom", json.encode(job.Job(corridor())))
  tab.visit("/")
  let_it_search()
  tab.tap("Draw")

  // The drawing is 184 cm wide, and starts 32 cm west and north of the room.
  scale = tab.bounding_box(css("#sheet")).width / 184.0
  tab.finger_down(css("#sheet"), 62.0 * scale, 232.0 * scale)
  tab.finger_move(css("#sheet"), 62.0 * scale, 332.0 * scale)
  tab.finger_up()
  expect drawn_at(tab, 1) == "translate(30 300)"
}
