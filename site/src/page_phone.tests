// The page on a small screen, and under a finger.
import test_tabs { BrowserTab, css, open_blank_tab, wait }
import ./job
import ./page_helpers { drawn_at, let_it_search, open_room, saved_job, store_job }
import ./room { Room }
import ./sample_rooms { corridor }

with test_tabs

test "every panel fits a phone" {
  tab = open_room(corridor())
  tab.resize(360, 740)
  for pane in ["Cabinets", "Draw", "Plan"] {
    tab.click(pane)
    expect not tab.overflows_horizontally(css("html"))
  }
}

fn draw_by_touch() -> BrowserTab {
  tab = open_blank_tab()
  tab.add_touch_screen()
  store_job(tab, job.Job(corridor()))
  tab.visit("/")
  let_it_search()
  tab.tap("Draw")
  tab
}

// Where a place on the floor is, in pixels. The drawing is 184 cm wide, and starts 32 cm west and
// north of the room.
fn pixels(tab: BrowserTab, cm: Int) -> F64 {
  F64(cm + 32) * tab.bounding_box(css("#sheet")).width / 184.0
}

fn tap_floor(tab: BrowserTab, x: Int, y: Int) {
  // Two taps with no time between them would zoom in.
  wait(1s)
  tab.finger_down(css("#sheet"), pixels(tab, x), pixels(tab, y))
  tab.finger_up()
}

fn drag_tape_drive(tab: BrowserTab) {
  tab.finger_down(css("#sheet"), pixels(tab, 30), pixels(tab, 200))
  tab.finger_move(css("#sheet"), pixels(tab, 30), pixels(tab, 300))
  tab.finger_up()
}

test "a finger drags a cabinet" {
  tab = draw_by_touch()
  drag_tape_drive(tab)
  expect drawn_at(tab, 1) == "translate(30 300)"
}

test "a weight that's typed is kept when a finger picks the next cabinet" {
  tab = draw_by_touch()
  tap_floor(tab, 30, 40)
  tab.type("Weight (kg)", "900")
  tap_floor(tab, 30, 200)
  expect tab.texts(css(".weight")) == ["900 kg", "150 kg"] and tab.value("Name") == "Tape drive"
}

type Leaving = bare_floor | other_cabinet | a_wall | the_door | a_drag | new_tool | other_panel

fn leave_by(tab: BrowserTab, way: Leaving) {
  match way {
    :bare_floor => tap_floor(tab, 30, 330)
    :other_cabinet => tap_floor(tab, 30, 200)
    :a_wall => tap_floor(tab, 90, 330)
    :the_door => tap_floor(tab, 30, 410)
    :a_drag => drag_tape_drive(tab)
    :new_tool => tab.tap("Weak floor")
    :other_panel => tab.tap("Cabinets")
  }
}

test "whatever a finger does next, an entry counts just as if Enter had been pressed" {
  set_time_limit(5m)
  (x, y, field, entry) = each((30, 40, "Name", "Nova"), (90, 40, "Down (cm)", "100"))
  tab = draw_by_touch()
  for way in Leaving.all {
    var outcomes = List<(Room?, List<Text>)>()
    for presses_enter in [true, false] {
      store_job(tab, job.Job(corridor()))
      tab.tap("Plan")
      tab.tap("Draw")
      tap_floor(tab, x, y)
      tab.type(field, entry)
      if presses_enter { tab.press("enter") }
      leave_by(tab, way)
      outcomes.push((saved_job(tab)?.room, tab.texts(css(".side h2"))))
    }

    expect outcomes[0].0 != corridor() and outcomes[1] == outcomes[0]
  }
}
