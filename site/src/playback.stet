// Looking ahead through the plan. This only changes what's drawn, and never ticks anything off.
import ./cabinet_view { Placing }
import ./room { Step }
import ./session

var cursor = 0

// How far through its step the moving cabinet is, from 0 to 1.
var progress = 0.0

// How many of the plan's steps are shown as made.
pub live position = min(@cursor, session.plan.steps.size)
pub live shown = session.plan.rooms[@position]
pub live step = session.plan.steps.get(@position)
pub live step_number = session.current.done.size + @position + 1
pub live is_playing = play.running
pub live is_ahead = @position > 0 or @is_playing

pub live moving: (Size, Placing)? = if @is_playing and @step is some(step) {
  (step.cabinet, Placing.along(step, @progress))
} else {
  none
}

pub fn go_to(position: Int) {
  play.stop()
  (@cursor, @progress) = (position.clamp(0, session.plan.steps.size), 0.0)
}

pub fn toggle() {
  if @is_playing { return go_to(@position) }
  if @step is none { go_to(0) }
  play(session.plan.steps.size)
}

// A second press doesn't wait for the first step to finish.
pub fn step_forward() {
  if @is_playing { go_to(@position + 1) }
  play(@position + 1)
}

pub fn step_back() { go_to(@position - 1) }

// During a preview the step that's shown isn't the next to make, so nothing is ticked.
pub fn mark_done() {
  if not @is_ahead { session.set_done(session.current.done.size + 1) }
}

// In milliseconds. Even the shortest push lasts long enough to follow.
fn duration_of(step: Step) -> F64 {
  if step.is_turn() { 900.0 } else { 450.0 + 2.5 * F64(step.distance()) }
}

action play(until: Int) {
  restart if running

  while @position < until and @step is some(step) {
    var last_frame = await Window.next_frame()
    while @progress < 1.0 {
      now = await Window.next_frame()

      // A hidden tab gets no frames, so the gap is limited.
      @progress = min(@progress + min(now - last_frame, 250.0) / duration_of(step), 1.0)
      last_frame = now
    }

    (@cursor, @progress) = (@position + 1, 0.0)
    if @position < until { await sleep(200ms) }
  }
}

task return_to_now {
  restart on session.current

  go_to(0)
}
