import test_tabs { BrowserTab, css, open_blank_tab, open_tab, wait }
import ./cabinet { Crew }
import ./page_helpers {
  enter, figures, headline, let_it_search, open_room, open_saved, saved_job, steps_to_do, store_job,
  use_menu,
}
import ./room { Room }
import ./sample_rooms { corridor, into_alcove, out_of_corridor }

with test_tabs

fn open_file(tab: BrowserTab, text: Str) {
  tab.add_file("room.json", "application/json", text.bytes)
  tab.click("Rooms")
  tab.click("Open a file…")
  tab.drop_files(css(".drop-zone"), ["room.json"])
  let_it_search()
}

test "a saved file brings back the room, the helpers and the ticks" {
  tab = open_room(corridor())
  tab.click("Mark done")
  tab.click("Rooms")
  tab.click("Save as a file")
  saved = tab.downloads()[0].text()
  tab.click("Rooms")
  tab.click("An empty room")
  tab.click("Replace it")
  open_file(tab, saved)
  expect figures(tab) == ["1", "2", "3"] and tab.is_checked("Step 1 is done")
}

test "a saved file brings back the room for a person and the margin" {
  tab = open_room(Room { ..corridor(), person: 45, margin: 7 })
  tab.click("Rooms")
  tab.click("Save as a file")
  other = open_room(Example.empty.room())
  open_file(other, tab.downloads()[0].text())
  expect (other.value("Room for a person (cm)"), other.value("Margin (cm)")) == ("45", "7")
}

// As the page saved it before there were settings, but with a step more than it needs, and with B
// parked flush against the east wall.
const from_before_settings = """
  \{"room":\{"floor":\{"width":360,"depth":400,"door":\{"side":"south","start":0,"width":100},
  "patches":[\{"rect":\{"left":0,"top":150,"right":360,"bottom":250},"ground":\{"weak":419}}]},
  "cabinets":[
  \{"name":"A","width":60,"depth":76,"weight":300,"has_wheels":true,"is_pinned":false,
  "pose":\{"x":50,"y":58,"is_turned":false},"home":\{"x":50,"y":58,"is_turned":false}},
  \{"name":"B","width":60,"depth":60,"weight":120,"has_wheels":true,"is_pinned":false,
  "pose":\{"x":330,"y":120,"is_turned":false},"home":\{"x":330,"y":200,"is_turned":false}}],
  "wanted":0},"crew":\{"helpers":3,"rolls":200,"drags":70},"earlier":[],
  "done":[
  \{"cabinet":1,"from":\{"x":330,"y":200,"is_turned":false},"to":\{"x":330,"y":120,"is_turned":false}}],
  "ahead":[
  \{"cabinet":0,"from":\{"x":50,"y":58,"is_turned":false},"to":\{"x":30,"y":58,"is_turned":false}},
  \{"cabinet":0,"from":\{"x":30,"y":58,"is_turned":false},"to":\{"x":30,"y":460,"is_turned":false}},
  \{"cabinet":1,"from":\{"x":330,"y":120,"is_turned":false},"to":\{"x":330,"y":200,"is_turned":false}}],
  "outlook":"planned"}
  """

test "a room or file from before the settings opens with 0 and 0, its ticks and steps, and no marks" {
  is_file = each(false, true)
  tab = if is_file { open_room(Example.empty.room()) } else { open_saved(from_before_settings) }
  if is_file { open_file(tab, from_before_settings) }
  expect (tab.value("Room for a person (cm)"), tab.value("Margin (cm)")) == ("0", "0")
  expect tab.is_checked("Step 1 is done") and tab.count(css(".tight")) == 0
  expect steps_to_do(tab)
    == ["Roll 20 cm west", "Roll south, out through the door", "Roll 80 cm south, back in place"]
}

test "a file's plan is worked out again if it leaves a cabinet out, or breaks a rule" {
  var saved = Job(corridor())
  (saved.ahead, saved.outlook) = ([into_alcove, out_of_corridor][each(0, 1)..], :planned)
  tab = open_room(Example.empty.room())
  open_file(tab, json.encode(saved))
  expect steps_to_do(tab).size == 3
}

test "a file that isn't a storeroom is turned away, and the room stays" {
  tab = open_room(corridor())
  open_file(tab, `{"room": 3}`)
  expect tab.has_text(css(".toast"), "“room.json” isn't a storeroom that this page saved.")
  expect figures(tab) == ["1", "3", "3"]
}

test "a saved plan that breaks the rules is never shown" {
  tab = open_room(corridor())
  var forged = Job(corridor())
  (forged.ahead, forged.outlook) = ([out_of_corridor], :planned)
  store_job(tab, forged)
  tab.reload()
  expect steps_to_do(tab) == []
  let_it_search()
  expect steps_to_do(tab).size == 3
}

test "opening another room can be undone" {
  tab = open_room(corridor())
  tab.click("Mark done")
  tab.click("Rooms")
  tab.click("A narrow cellar")
  tab.click("Replace it")
  tab.click("Undo")
  expect figures(tab) == ["1", "2", "3"]
}

test "a slip in the Rooms menu doesn't lose a room of one's own" {
  tab = open_room(corridor())
  tab.click("Rooms")
  tab.click("A narrow cellar")
  tab.reload()
  let_it_search()
  expect headline(tab) == "There's a way out for PDP-11"
}

test "any work in a room is replaced only after a yes, and an untouched example needs none" {
  set_time_limit(3m)
  (work, replacement) = (each("nothing", "a tick", "a pin"), each("An empty room", "a file"))
  tab = open_room(Example.cellar.room())
  if work == "a tick" { tab.click("Mark done") }
  if work == "a pin" { use_menu(tab, 2, "Pin it in place") }

  before = saved_job(tab)?.room
  answers: List<Text> = if work == "nothing" { [""] } else { ["Keep this room", "Replace it"] }
  for answer in answers {
    if replacement == "a file" {
      open_file(tab, json.encode(Job(Example.empty.room())))
    } else {
      tab.click("Rooms")
      tab.click(replacement)
    }

    if answer != "" {
      expect saved_job(tab)?.room == before
      tab.click(answer)
    }

    expect saved_job(tab)?.room
      == if answer == "Keep this room" { before } else { Example.empty.room() }
  }
}

test "what a helper can manage is still set after starting on an empty room" {
  tab = open_room(corridor())
  tab.click("Cabinets")
  enter(tab, "Each helper rolls (kg)", "100")
  tab.click("Rooms")
  tab.click("An empty room")
  tab.click("Replace it")
  tab.click("Cabinets")
  expect tab.value("Each helper rolls (kg)") == "100"
}

test "no room in the menu changes who's there, or what they can manage" {
  set_time_limit(3m)
  crew = Crew { helpers: 0, rolls: 90, drags: 45 }
  var before = Job(Example.empty.room())
  before.set_crew(crew)
  tab = open_room(Example.empty.room())
  store_job(tab, before)
  for example in Example.all {
    tab.click("Rooms")
    tab.click(example.label)
    expect saved_job(tab)?.room == example.room() and saved_job(tab)?.crew == crew
  }
}

test "a saved room that can't be read doesn't just turn into the example" {
  set_time_limit(120s)
  tab = open_saved(json.encode(Job(corridor())).replace(`"wanted":0`, `"wanted":7`))
  expect tab.has_text(css("body"), "The room that was saved here couldn't be read")
}

test "whatever was saved is either opened, or offered back whole as a file" {
  set_time_limit(3m)
  whole = json.encode(Job(Example.empty.room()))
  saved = each(
    whole,
    whole[..whole.size / 2],
    whole.replace("600", "6000"),
    whole.replace("unsearched", "from_a_later_version"),
  )
  tab = open_saved(saved)
  wait(1m)
  expect tab.is_visible("Save it as a file") == (saved != whole)
  if saved != whole {
    tab.click("Save it as a file")
    expect tab.downloads().map(it => it.text()) == [saved]
  }
}
