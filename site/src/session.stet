// The job that's open, which is saved in the browser, and the search that keeps its plan fresh.
import browser
import storage
import worker
import extra/undo
import widgets/toasts
import ./cabinet { Cabinet, Crew }
import ./examples { Example }
import ./floor { Span }
import ./job { Job }
import ./outline
import ./planner { Offer }
import ./request { Request, usual_effort }
import ./room { Room, Step }

const slot_name = "storeroom"

live slot =
  storage.slot(slot_name, Job(Example.society.room()), on.outside_change: notice_other_tab())

pub live current = @slot.value
pub live plan = @current.plan()
pub live listing = outline.of(@current, @plan)
pub live is_searching = @current.needs_search()

var history = undo.History<Job>.new(max_steps: 200)
pub live can_undo = @history.can_undo()
pub live can_redo = @history.can_redo()

// The job as this tab last left it.
var own: Job? = none

var effort = usual_effort

// Undo mustn't erase another tab's work. But a tab that only finished the search first did none.
fn notice_other_tab() {
  is_same = @own is some(own)
    and (own.room, own.crew, own.done) == (@current.room, @current.crew, @current.done)
  if not is_same { @history.clear() }
}

fn save(next: Job) {
  @slot.set(next)
  @own = next
  @effort = usual_effort
}

// Makes a change as one step of Undo.
fn change(make_change: fn(edit Job)) {
  @slot.read_again()
  var next = copy @current
  @history.change(edit next, make_change)
  if next != @current { save(next) }
}

pub fn undo_last() {
  var next = copy @current
  if @history.undo(edit next) { save(next) }
}

pub fn redo_last() {
  var next = copy @current
  if @history.redo(edit next) { save(next) }
}

pub fn open(fresh: Job) { change(it => it = copy fresh) }
pub fn set_crew(crew: Crew) { change(it => it.set_crew(crew)) }
pub fn redraw(drawing: Room) { change(it => it.redraw(drawing)) }
pub fn resize(width: Span, depth: Span) { change(it => it.resize(width, depth)) }

// In each of these three, another tab may just have removed the cabinet.
pub fn change_cabinet(index: Size, edited: Cabinet) {
  change(it => if index < it.room.cabinets.size { it.change_cabinet(index, edited) })
}

pub fn remove_cabinet(index: Size) {
  change(it => if index < it.room.cabinets.size { it.remove_cabinet(index) })
}

pub fn want(index: Size) {
  change(it => if index < it.room.cabinets.size { it.want(index) })
}

// Ticks or unticks steps until this many are done.
pub fn set_done(count: Int) {
  change(it => {
    for _ in it.done.size..count { it.tick() }
    for _ in count..it.done.size { it.untick() }
  })
}

pub fn search_longer() {
  @slot.change(it => it.outlook = :unsearched)
  @effort = 10 * usual_effort
}

fn request_for(asked: Job) -> Request {
  Request {
    room: asked.room,
    crew: asked.crew,
    earlier: asked.earlier,
    done: asked.done,
    ahead: asked.ahead,
    effort: @effort,
  }
}

// A save that can't be read is soon written over, since the first search saves its answer.
task notice_unreadable_save {
  run while @slot.is_unreadable

  if Storage.get(:local, slot_name) is some(text) { offer_back(text) }
}

action offer_back(text: Text) {
  overlap if running

  message = "The room that was saved here couldn't be read, so it isn't the one shown."
  if await toasts.show_with_button(message, "Save it as a file", kind: :error, duration: 0s) {
    Files.download(File([text], "unreadable-storeroom.json"))
  }
}

// A job that was saved with no way out may have been searched by an earlier version of the page.
task search_again_on_opening {
  if @current.outlook == :stuck { @slot.change(it => it.outlook = :unsearched) }
}

task search {
  run while @is_searching
  restart on @current

  asked = @current
  request = request_for(asked)

  // If no worker will start, a page that stalls for a second is better than one with no plan.
  found = await worker.run(() => planner.best_steps(request)) else planner.best_steps(request)
  @slot.change(it => if it == asked { it.settle(found) })
  @effort = usual_effort
}

// What a search with no check for people found, and the stuck job that it was for.
var last_unchecked: (Job, List<Step>?)? = none

pub live is_trying_unchecked = @current.outlook == :stuck
  and @current.room.person > 0
  and not (@last_unchecked is some((asked, _)) and asked == @current)

pub live unchecked_steps = if @last_unchecked is some((asked, found)) and asked == @current {
  found
} else {
  none
}

task search_unchecked {
  run while @is_trying_unchecked
  restart on @current

  asked = @current
  request = Request { ..request_for(asked), room: Room { ..asked.room, person: 0 } }
  found = await worker.run(() => planner.best_steps(request)) else planner.best_steps(request)
  @last_unchecked = (asked, found)
}

pub fn accept_unchecked() {
  steps = @unchecked_steps else return
  change(it => {
    it.redraw(Room { ..it.room, person: 0 })
    it.settle(steps)
  })
}

// An offer, and the job that it was worked out for.
var last_offer: (Job, Offer)? = none

pub live offer = if @last_offer is some((asked, found)) and asked == @current {
  some(found)
} else {
  none
}

task look_for_offer {
  run while not @is_searching
  restart on @current

  // There's no need to search after each of a quick run of changes.
  await sleep(500ms)
  asked = @current
  request = request_for(asked)
  present = if asked.outlook == :planned { some(asked.ahead) } else { none }
  found = await worker.run(() => planner.with_more_helpers(request, present)) else return
  @last_offer = found.map(it => (asked, it))
}

pub fn accept_offer() {
  taken = @offer else return
  change(it => {
    it.set_crew(Crew { ..it.crew, helpers: taken.helpers })
    it.settle(taken.steps)
  })
}
