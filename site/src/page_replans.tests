// Replanning during a long job, as the page does it.
import test_tabs { BrowserTab, css }
import ./examples { Example }
import ./page_helpers {
  figures, headline, let_it_search, movers, numbers, open_room, pick, reason, saved_plan, show_plan,
  steps_to_do, ticked, use_menu,
}
import ./sample_rooms { in_rows }

with test_tabs

fn remove(tab: BrowserTab, index: Int) {
  pick(tab, index)
  tab.click("Remove")
  show_plan(tab)
}

// Its plan has 111 steps, of which the last rolls N home.
fn long_job(ticks: Int) -> BrowserTab {
  tab = open_room(in_rows([
    "B C D E . F A", ". G H I J K L", "M . N O P Q R", ". . S T U V W", ". . . X . Y Z",
  ]))
  tab.click("Step {ticks} is done")
  tab
}

const last_step = "Roll 60 cm east, back in place"

test "with one step left, removing a cabinet that never moved leaves that step" {
  set_time_limit(3m)
  tab = long_job(110)
  remove(tab, 1)
  expect movers(tab) == ["N"] and steps_to_do(tab) == [last_step]
}

test "with one step left, the next cabinet comes out with no others but that one moved" {
  set_time_limit(3m)
  tab = long_job(110)
  use_menu(tab, 12, "Get this one out")
  expect movers(tab) == ["M", "N"]
  expect steps_to_do(tab) == ["Roll south, out through the door", last_step]
}

test "with one step left, choosing one cabinet and then another instead moves no others" {
  set_time_limit(3m)
  tab = long_job(110)
  use_menu(tab, 5, "Get this one out")
  expect headline(tab) == "There's a way out for F"

  // A has gone from the list, so M is one place further up.
  use_menu(tab, 11, "Get this one out")
  expect movers(tab) == ["M", "N"]
  expect steps_to_do(tab) == ["Roll south, out through the door", last_step]
}

test "a finished job isn't carried into the next, once the cabinet that left is removed" {
  set_time_limit(3m)
  tab = open_room(Example.society.room())
  tab.click("Step 21 is done")
  remove(tab, 0)
  use_menu(tab, 12, "Get this one out")
  expect headline(tab) == "There's a way out for GEC 4080" and figures(tab)[..2] == ["1", "6"]
  expect numbers(tab) == ["1", "2", "3", "4", "5", "6"] and ticked(tab) == []
}

test "a finished job of 111 steps isn't carried into the next, once its cabinet is removed" {
  set_time_limit(3m)
  tab = long_job(111)
  remove(tab, 0)
  use_menu(tab, 11, "Get this one out")
  expect movers(tab) == ["M"] and numbers(tab) == ["1"]
}

test "before the first tick, removing a cabinet that the plan doesn't move keeps the plan" {
  set_time_limit(3m)
  tab = open_room(in_rows([
    ". . B C D E A", ". F . G H I J", "K L . . M . N", "O P Q R . S .", ". . T U V W .",
  ]))
  shown = (movers(tab), steps_to_do(tab))
  expect figures(tab)[..2] == ["6", "23"] and not shown.0.has("B")
  remove(tab, 1)
  expect (movers(tab), steps_to_do(tab)) == shown
}

test "a way out isn't lost when a parked cabinet is pinned, or the helper for it leaves" {
  set_time_limit(3m)
  (weight, why) = each((500, "needs 3 helpers"), (150, "is pinned"))
  var start =
    in_rows(["B C . D E F A", "G H I J K L M", ". N O . . P Q", ". R . S T U V", ". W X . Y Z AA"])
  start.cabinets[17].weight = weight
  tab = open_room(start)
  expect figures(tab)[1] == "86"
  tab.click("Step 5 is done")
  if weight == 500 { tab.click("One helper fewer") } else { use_menu(tab, 17, "Pin it in place") }

  for _ in 0..2 {
    let_it_search()
    expect headline(tab) == "There's a way out for A" and ticked(tab).size == 5
    expect tab.value("Room for a person (cm)") == "40"
    expect reason(tab) == "R (R) won't be put back, since it {why}."
    expect saved_plan(tab).end().strays() == [17]
    tab.reload()
  }
}
