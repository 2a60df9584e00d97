import test_tabs { css, wait }
import ./page_helpers { drawn_at, open_room, pick }
import ./sample_rooms { corridor }

with test_tabs

test "the keys tick and undo, but don't tick during a preview" {
  tab = open_room(corridor())
  tab.press("n")
  wait(2s)
  tab.press("d")
  expect not tab.is_checked("Step 1 is done")
  tab.press("b")
  tab.press("d")
  expect tab.is_checked("Step 1 is done")
  tab.press("ctrl+z")
  expect not tab.is_checked("Step 1 is done")
  tab.press("ctrl+shift+z")
  expect tab.is_checked("Step 1 is done")
}

test "what's picked can be nudged and removed, but not from inside a field" {
  tab = open_room(corridor())
  pick(tab, 1)
  tab.press("right")
  tab.press("up")
  expect drawn_at(tab, 1) == "translate(40 190)"
  tab.press_in("Name", "delete")
  expect tab.count(css(".cabinet")) == 2
  tab.press_in("Wall 2", "enter")
  tab.press("delete")
  expect tab.count(css(".wall")) == 1 and tab.attribute(css(".wall"), "y") == "0"
}

test "the help opens and closes" {
  tab = open_room(corridor())
  tab.click("Help")
  expect tab.is_visible("How it works")
  tab.click("Close")
  expect not tab.is_visible("How it works")
}
