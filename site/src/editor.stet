// Which side panel is open, and the state of drawing: the tool, what's picked and any drag.
import widgets/toasts
import ./edits
import ./gesture { Drag, Grip, Point, Tool }
import ./playback
import ./room { Room, max_cabinets }
import ./session
import ./sketch { Thing }

pub table Pane | label: Str {
  plan         | "Plan"
  draw         | "Draw"
  cabinets     | "Cabinets"
}

pub var pane = Pane.plan
pub var tool = Tool.select
var last_picked: Thing? = none
var drag: Drag? = none

pub live is_drawing = @pane == :draw
pub live is_dragging = @drag is not none

// Undo, or another tab, may have removed it.
pub live picked = if @last_picked is some(thing)
    and sketch.rect_of(session.current.room, thing) is not none {
  @last_picked
} else {
  none
}

// A drag shows as it goes, but is only saved when it ends. It's dropped if the room changes
// under it, since what it holds may have gone.
var dragged_in: Room? = none

live outcome = if @dragged_in == session.current.room {
  @drag?.outcome(session.current.room)
} else {
  none
}

pub live drawing = @outcome?.0 else session.current.room
pub live outlined = if @outcome is some((_, thing)) { some(thing) } else { @picked }

// A dragged cabinet's home stays behind until the drag is saved, which doesn't make it a stray.
pub live strays = @drawing.strays().filter(index => {
  session.current.room.cabinets.get(index) is some(was) and was.pose != was.home
})

pub fn show(pane: Pane) {
  (@pane, @tool, @drag) = (pane, :select, none)
  playback.go_to(0)
}

pub fn choose_tool(tool: Tool) { (@tool, @drag) = (tool, none) }
pub fn pick(thing: Thing?) { @last_picked = thing }

pub fn grip_at(at: Point) -> Grip? { gesture.grip_at(session.current.room, @tool, @picked, at) }

// Returns false if there was nothing there to take hold of.
pub fn press(at: Point) -> Bool {
  grip = grip_at(at) else {
    pick(none)
    return false
  }

  (@drag, @dragged_in) = (Drag { grip, from: at }, session.current.room)
  true
}

pub fn drag_to(at: Point) {
  if edit @drag is some(held) { held.to = at }
}

pub fn cancel_drag() { @drag = none }

pub fn release() {
  if @drag is none { return }
  if @dragged_in == session.current.room { keep(@outcome) }
  @drag = none
}

pub fn add_anywhere() { keep(gesture.added_anywhere(session.current.room, @tool)) }

fn keep(outcome: (Room, Thing)?) {
  (changed, thing) = outcome
    else return toasts.show("A room can hold {max_cabinets} cabinets at most.", kind: :warning)
  edits.redraw(changed)
  (@last_picked, @tool) = (thing, :select)
}

pub fn nudge(dx: Int, dy: Int) {
  if @picked is some(thing) {
    edits.redraw(sketch.shifted(session.current.room, thing, dx, dy))
  }
}

pub fn turn() {
  if @picked is some(:cabinet(index)) { edits.redraw(sketch.turned(session.current.room, index)) }
}

pub fn remove() {
  thing = @picked else return
  edits.remove(thing)
  pick(none)
}

// The cabinets may be renumbered, if the last one to be wanted has left.
pub fn want(index: Size) {
  session.want(index)
  pick(session.current.room.wanted.map(wanted => Thing.cabinet(wanted)))
}
