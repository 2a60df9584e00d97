// The example in README.md, followed word for word.
import test_tabs { BrowserTab, open_tab, wait }
import ./page_helpers { enter, headline, movers, show_plan, steps_to_do }

with test_tabs

fn add_cabinet(tab: BrowserTab, name: Str, from_west: Int, from_north: Int) {
  tab.click("Cabinet")
  tab.click("Or add one in a free spot")
  enter(tab, "Name", name)
  enter(tab, "From west wall (cm)", "{from_west}")
  enter(tab, "From north wall (cm)", "{from_north}")
}

test "a newcomer gets one cabinet out by following the README" {
  set_time_limit(3m)
  tab = open_tab("/")
  tab.click("Rooms")
  tab.click("An empty room")
  add_cabinet(tab, "Tape drive", 10, 160)
  add_cabinet(tab, "PDP-11", 400, 165)
  enter(tab, "Weight (kg)", "350")
  tab.click("Get this one out")
  show_plan(tab)
  expect headline(tab) == "There's a way out for PDP-11"
  expect movers(tab) == ["Tape drive", "PDP-11", "Tape drive"]
  expect steps_to_do(tab)
    == ["Roll 80 cm north", "Roll west, out through the door", "Roll 80 cm south, back in place"]
  tab.click("Play")
  wait(10s)
  tab.click("Back to now")
  for _ in 0..3 { tab.click("Mark done") }
  expect headline(tab) == "PDP-11 is out, and the rest are in their places"
}
