// The changes to the drawing that several controls share.
import widgets/toasts
import ./cabinet { Cabinet }
import ./floor { Span }
import ./room { Room }
import ./session
import ./sketch { Thing }

pub fn redraw(drawing: Room) { warn_if_ticks_go(() => session.redraw(drawing)) }

pub fn resize(width: Span, depth: Span) { warn_if_ticks_go(() => session.resize(width, depth)) }

fn warn_if_ticks_go(make_change: fn()) {
  had_ticks = not session.current.done.is_empty()
  make_change()
  if had_ticks and session.current.done.is_empty() {
    toasts.show(
      "The ticked steps no longer lead to this drawing, so they're cleared. The plan starts from here."
    )
  }
}

pub fn change_cabinet(index: Size, make_change: fn(edit Cabinet)) {
  var cabinet = copy session.current.room.cabinets.get(index) else return
  make_change(edit cabinet)
  warn_if_ticks_go(() => session.change_cabinet(index, cabinet))
}

pub fn set_pinned(index: Size, is_pinned: Bool) {
  change_cabinet(index, it => it.is_pinned = is_pinned)
}

pub fn set_wheels(index: Size, has_wheels: Bool) {
  change_cabinet(index, it => it.has_wheels = has_wheels)
}

pub fn remove(thing: Thing) {
  if thing is :cabinet(index) { return warn_if_ticks_go(() => session.remove_cabinet(index)) }
  redraw(sketch.without(session.current.room, thing))
}
