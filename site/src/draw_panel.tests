import test_tabs { BrowserTab, css }
import ./page_helpers {
  drawn_at, enter, figures, headline, let_it_search, open_room, pick, steps_to_do,
}
import ./sample_rooms { corridor, small_room }

with test_tabs

fn add(tab: BrowserTab, tool: Str) {
  tab.click(tool)
  tab.click("Or add one in a free spot")
}

fn edit_tape_drive() -> BrowserTab {
  tab = open_room(corridor())
  pick(tab, 1)
  tab
}

test "a room is drawn from nothing with the keyboard, and gets a plan" {
  tab = open_room(corridor())
  tab.click("Rooms")
  tab.click("An empty room")
  tab.click("Replace it")
  expect tab.attribute("Move", "aria-pressed") == "true"
  let_it_search()
  tab.click("Plan")
  expect headline(tab) == "Which cabinet should come out?"
  tab.click("Draw")
  add(tab, "Cabinet")
  enter(tab, "Name", "  Nova 3 ")
  enter(tab, "Weight (kg)", "410")
  enter(tab, "From west wall (cm)", "400")
  enter(tab, "From north wall (cm)", "160")
  expect drawn_at(tab, 0) == "translate(430 200)"
  tab.click("Get this one out")
  let_it_search()
  expect tab.is_visible("The plan has 1 step to go, and moves 0 other cabinets.")

  add(tab, "Weak floor")
  enter(tab, "Down (cm)", "400")
  let_it_search()
  tab.click("Plan")
  expect tab.is_visible("Every way to the door crosses floor that's too weak for it.")
  tab.click("Draw")
  enter(tab, "Bears up to (kg)", "410")
  let_it_search()
  tab.click("Plan")
  expect headline(tab) == "There's a way out for Nova 3" and figures(tab) == ["0", "1", "3", "0"]
  expect steps_to_do(tab) == ["Roll west, out through the door"]
}

test "a figure that makes no sense changes nothing" {
  tab = edit_tape_drive()
  for (field, typed) in [
    ("Name", "   "),
    ("Weight (kg)", "0"),
    ("Weight (kg)", ""),
    ("Width (cm)", "5"),
    ("West to east (cm)", "99"),
    ("West to east (cm)", "125.5"),
    ("Opening (cm)", "9000"),
  ] {
    enter(tab, field, typed)
    expect tab.is_disabled("Undo")
  }
}

test "a half-typed weight goes to the cabinet that it was typed for" {
  tab = edit_tape_drive()
  tab.type("Weight (kg)", "99")
  tab.press_in(css("#cabinet-0"), "enter")
  expect tab.value("Weight (kg)") == "350" and tab.texts(css("#cabinet-1 .weight")) == ["99 kg"]
}

test "a cabinet can be turned, removed and brought back" {
  tab = edit_tape_drive()
  tab.click("Turn it")
  expect tab.attribute(css("#cabinet-1 .case"), "transform") == "rotate(90)"
  expect drawn_at(tab, 1) == "translate(40 200)"
  tab.click("Remove")
  expect tab.count(css(".cabinet")) == 1 and not tab.is_visible("Turn it")
  tab.click("Undo")
  expect tab.count(css(".cabinet")) == 2
}

test "the room and its door follow their fields" {
  tab = edit_tape_drive()
  enter(tab, "West to east (cm)", "300")
  tab.type("Door's wall", "east")
  enter(tab, "Opening (cm)", "90")
  enter(tab, "Starts at (cm)", "2000")
  expect tab.texts(css(".measure, .door-width")) == ["North · 3 × 4 m", "90 cm"]
  expect tab.attribute(css(".doorway"), "x") == "300" and tab.value("Starts at (cm)") == "310"
}

test "the door can't be put in a wall that's too short for it" {
  tab = edit_tape_drive()
  tab.type("Door's wall", "east")
  enter(tab, "Opening (cm)", "121")
  expect tab.texts(css("option[disabled]")) == ["north", "south"]
}

test "each size field changes its own side, and a wall's has to be above 0" {
  tab = edit_tape_drive()
  enter(tab, "Width (cm)", "50")
  enter(tab, "Depth (cm)", "70")
  expect ["width", "height"].map(it => tab.attribute(css("#cabinet-1 .body"), it) else "")
    == ["50", "70"]
  tab.press_in("Wall 1", "enter")
  enter(tab, "Across (cm)", "31")
  enter(tab, "Across (cm)", "0")
  expect ["width", "height"].map(it => tab.attribute(css(".picked"), it) else "") == ["31", "160"]
}

test "a measured position is kept, so a cabinet can be drawn in a bay that it just fits" {
  tab = edit_tape_drive()
  enter(tab, "Width (cm)", "50")
  enter(tab, "From west wall (cm)", "70")
  expect tab.value("From west wall (cm)") == "70"

  tab.press_in("Wall 2", "enter")
  enter(tab, "From north wall (cm)", "236")
  expect tab.value("From north wall (cm)") == "236"
}

test "the panel names cabinets that overlap by a centimetre, but plans for ones that only touch" {
  tab = open_room(small_room())
  pick(tab, 1)
  for (top, words) in [
    ("95", "Overlapping: A (A) and B (B)."),
    ("96", "The plan has 4 steps to go, and moves 0 other cabinets."),
  ] {
    enter(tab, "From north wall (cm)", top)
    let_it_search()
    expect tab.texts(css(".outlook")) == [words]
  }
}
