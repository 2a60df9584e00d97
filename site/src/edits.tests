import test_tabs { css }
import ./examples { Example }
import ./page_helpers {
  click_and_search, drawn_at, enter, figures, headline, open_room, reason, show_plan, steps_to_do,
  use_menu,
}
import ./sample_rooms { corridor, small_room }

with test_tabs

test "a machine is pinned from the floor, and the plan leaves it alone" {
  tab = open_room(corridor())
  tab.click("Tape drive (B), 150 kg")
  expect tab.is_visible("150 kg · takes 3 helpers")
  click_and_search(tab, "Pin it in place")
  expect tab.count(css("#cabinet-1 .pin")) == 1 and steps_to_do(tab) == []
  expect tab.is_visible(
    "Every way is shut by something that can't be moved. Tape drive (B) is pinned."
  )
  tab.press_in("Tape drive (B), 150 kg, pinned", "enter")
  click_and_search(tab, "Unpin it")
  expect figures(tab) == ["1", "3", "3"]
}

test "a cabinet whose wheels are marked as broken is dragged, by as many as its weight takes" {
  tab = open_room(small_room())
  use_menu(tab, 1, "Mark its wheels as broken")
  expect steps_to_do(tab)[0] == "Drag 70 cm west"
    and tab.texts(css("#step-1 .hands")) == ["2 to move it"]
  tab.click("Cabinets")
  enter(tab, "Or drags, with no wheels", "40")
  show_plan(tab)
  expect steps_to_do(tab)[0] == "Drag 70 cm west"
    and tab.texts(css("#step-1 .hands")) == ["3 to move it"]
  tab.click("Cabinets")
  enter(tab, "Or drags, with no wheels", "39")
  show_plan(tab)
  expect reason(tab) == "Every way is shut by something that can't be moved. B (B) needs 4 helpers."
}

test "a parked cabinet can be kept where it stands, without losing the ticks" {
  tab = open_room(corridor())
  tab.click("Mark done")
  use_menu(tab, 1, "Keep it where it now stands")
  expect steps_to_do(tab) == ["Roll south, out through the door"]
    and tab.is_checked("Step 1 is done")
}

test "a cabinet that's kept where it stands ends up there, even if that's another's place" {
  set_time_limit(120s)
  tab = open_room(Example.cellar.room().on_rails())
  tab.click("Step 3 is done")
  kept_at = drawn_at(tab, 1)
  use_menu(tab, 1, "Keep it where it now stands")
  tab.click("Step {3 + steps_to_do(tab).size} is done")
  expect headline(tab) == "PDP-11/45 is out" and drawn_at(tab, 1) == kept_at
}

test "once one cabinet is out, another can be chosen" {
  tab = open_room(corridor())
  tab.click("Step 3 is done")
  use_menu(tab, 1, "Get this one out")
  expect headline(tab) == "There's a way out for Tape drive" and tab.count(css(".cabinet")) == 1
  expect steps_to_do(tab) == ["Drag south, out through the door"]
}

test "cabinets that are still parked when the next one is chosen are all put back" {
  set_time_limit(120s)
  tab = open_room(Example.cellar.room())
  while headline(tab) != "PDP-11/45 is out" { tab.click("Mark done") }
  use_menu(tab, 4, "Get this one out")
  expect headline(tab) == "There's a way out for Honeywell 316"
  expect tab.texts(css(".verdict .alert")) == []
}

test "the list of cabinets shows the helpers that each takes, as wheels and strengths change" {
  tab = open_room(corridor())
  tab.click("Cabinets")
  expect tab.texts(css("tbody td"))
    == ["A PDP-11", "350", "2", "", "", "B Tape drive", "150", "3", "", ""]
  expect tab.count(css("#cabinet-1 .wheel")) == 0
  tab.click("Tape drive has working wheels")
  expect tab.count(css("#cabinet-1 .wheel")) == 4
  enter(tab, "Each helper rolls (kg)", "100")
  expect tab.texts(css("tbody td:nth-child(3)")) == ["4", "2"]
  enter(tab, "Each helper rolls (kg)", "0")
  expect tab.texts(css("tbody td:nth-child(3)")) == ["4", "2"]
}

test "a tick in a sorted list goes to the right cabinet" {
  tab = open_room(corridor())
  tab.click("Cabinets")
  tab.click("kg")
  expect tab.texts(css("tbody td:nth-child(2)")) == ["150", "350"]
  tab.click("Tape drive is pinned")
  expect tab.count(css("#cabinet-1 .pin")) == 1 and tab.count(css(".pin")) == 1
}
