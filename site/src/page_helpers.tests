// What the page tests share.
import json
import test_tabs { BrowserTab, css, open_blank_tab, wait }
import ./job { Job }
import ./plan { Plan }
import ./room { Room }

pub fn store_text(tab: BrowserTab, saved: Str) { tab.store(:local, "storeroom", saved) }

// A page that's open hears this as another tab's save.
pub fn store_job(tab: BrowserTab, saved: Job) { store_text(tab, json.encode(saved)) }

pub fn open_saved(saved: Str) -> BrowserTab {
  tab = open_blank_tab()
  store_text(tab, saved)
  tab.visit("/")
  let_it_search()
  tab
}

pub fn open_room(start: Room) -> BrowserTab { open_saved(json.encode(Job(start))) }

pub fn enter(tab: BrowserTab, field: Str, text: Str) {
  tab.type(field, text)
  tab.press("enter")
}

pub fn let_it_search() { wait(100ms) }

pub fn click_and_search(tab: BrowserTab, button: Str) {
  tab.click(button)
  let_it_search()
}

pub fn show_plan(tab: BrowserTab, reloads: Bool = false) {
  if reloads { tab.reload() } else { tab.click("Plan") }
  let_it_search()
}

// Goes to Draw, where the cabinet's fields then show.
pub fn pick(tab: BrowserTab, index: Int) {
  tab.click("Draw")
  tab.press_in(css("#cabinet-{index}"), "enter")
}

// Uses the menu that a click on a cabinet opens under Plan.
pub fn use_menu(tab: BrowserTab, index: Int, item: Str) {
  tab.click(css("#cabinet-{index}"))
  click_and_search(tab, item)
}

pub fn saved_job(tab: BrowserTab) -> Job? {
  json.try_decode<Job>(try tab.stored(:local, "storeroom"))
}

pub fn saved_plan(tab: BrowserTab) -> Plan {
  saved_job(tab)?.plan() else panic("the page saves its job")
}

pub fn reason(tab: BrowserTab) -> Text { tab.texts(css(".verdict .alert")).join("") }
pub fn headline(tab: BrowserTab) -> Text { tab.texts(css(".verdict h2")).join("") }
pub fn figures(tab: BrowserTab) -> List<Text> { tab.texts(css(".figures dd")) }
pub fn steps_to_do(tab: BrowserTab) -> List<Text> { tab.texts(css(".steps li:not(.done) .how")) }
pub fn numbers(tab: BrowserTab) -> List<Text> { tab.texts(css(".steps li .count")) }
pub fn ticked(tab: BrowserTab) -> List<Text> { tab.texts(css(".steps li.done .count")) }

// The name of the cabinet in each step still to do.
pub fn movers(tab: BrowserTab) -> List<Text> { tab.texts(css(".steps li:not(.done) strong")) }

pub type Mark = tight | together

// The words of this mark on each step that's listed, or nothing for one that has none.
pub fn marks(tab: BrowserTab, mark: Mark) -> List<Text> {
  List.filled_by(
    tab.count(css(".steps li")),
    i => tab.texts(css("#step-{i + 1} .{mark.name}")).join(""),
  )
}

// The same for the step that's under the drawing.
pub fn mark_in_hand(tab: BrowserTab, mark: Mark) -> Text {
  tab.texts(css(".caption .{mark.name}")).join("")
}

// The left, top, width and depth of a rectangle in the drawing.
pub fn box(tab: BrowserTab, selector: Str) -> Text {
  ["x", "y", "width", "height"].map(name => tab.attribute(css(selector), name) else "").join(" ")
}

// Where each cabinet is drawn, by the order of the list.
pub fn drawn_at(tab: BrowserTab, index: Int) -> Text {
  tab.attribute(css("#cabinet-{index}"), "transform") else "nowhere"
}
