// What the page tests share.
import json
import test_tabs { BrowserTab, css, open_blank_tab, wait }
import ./cabinet { Cabinet }
import ./fixtures { rack, store, wall }
import ./job { Job }
import ./plan { Plan }
import ./room { Room }

// A corridor with one alcove. The only plan is to push the tape drive into the alcove, take the
// PDP-11 out, and push the tape drive back. They need 3 helpers and 2.
pub fn corridor() -> Room {
  cabinets: List<Cabinet> = [
    Cabinet { ..rack(30, 40, weight: 350), name: "PDP-11" },
    Cabinet { ..rack(30, 200, weight: 150), name: "Tape drive", has_wheels: false },
  ]
  store(
    cabinets,
    patches: [wall(60, 0, 120, 160), wall(60, 240, 120, 400)],
    width: 120,
    door_width: 60,
  )
}

pub fn open_room(start: Room) -> BrowserTab {
  tab = open_blank_tab()
  tab.store(:local, "storeroom", json.encode(Job(start)))
  tab.visit("/")
  let_it_search()
  tab
}

pub fn enter(tab: BrowserTab, field: Str, text: Str) {
  tab.type(field, text)
  tab.press("enter")
}

pub fn let_it_search() { wait(100ms) }

pub fn saved_job(tab: BrowserTab) -> Job? {
  json.try_decode<Job>(try tab.stored(:local, "storeroom"))
}

pub fn saved_plan(tab: BrowserTab) -> Plan {
  saved_job(tab)?.plan() else panic("the page saves its job")
}

pub fn reason(tab: BrowserTab) -> Text { tab.texts(css(".verdict .alert")).join("") }
pub fn headline(tab: BrowserTab) -> Text { tab.texts(css(".verdict h2")).join("") }
pub fn figures(tab: BrowserTab) -> List<Text> { tab.texts(css(".figures dd")) }
pub fn steps_to_do(tab: BrowserTab) -> List<Text> { tab.texts(css(".steps li:not(.done) .how")) }

// Where each cabinet is drawn, by the order of the list.
pub fn drawn_at(tab: BrowserTab, index: Int) -> Text {
  tab.attribute(css("#cabinet-{index}"), "transform") else "nowhere"
}
