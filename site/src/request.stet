// What the search is asked, how much work it may do, and which steps count as a way out.
import ./cabinet { Crew }
import ./draft { Draft }
import ./moves { Move, steps_in }
import ./plan { Plan }
import ./retracing { can_retrace }
import ./room { Room, Step }

// Up to about a second's work, in the units of a Meter.
pub const usual_effort = 24_000_000

// `earlier` and then `done` have the moves that led to this room, and `ahead` those of the last
// plan, if there was one.
pub data Request {
  room: Room,
  crew: Crew,
  earlier: List<Move> = [],
  done: List<Step> = [],
  ahead: List<Step> = [],
  effort: Int = usual_effort,
}

// Each kind of work may spend one part in so many of the effort, each time that it's done, so the
// parts don't add up to one. The search for a way out gets it all, and the rest get less, so that
// they add little to the wait.
pub table Work        | one_part_in: Int {
  // Searching for a way out.
  clearing            | 1
  // Searching for one that's less tight.
  finding_roomier_way | 2
  // All the work for each larger number of helpers.
  trying_more_helpers | 2
  // Each search for a way back.
  finding_way_back    | 4
  // Dropping needless trips from a whole plan, and from just its way out.
  tidying_plan        | 4
  tidying_way_out     | 8
  // Pushing corrected cabinets to where the last plan expects them, and again for tidying that.
  resuming            | 8
  // Shifting tight steps sideways.
  easing              | 8
  // Finding a way out's routes again, with the margin.
  rerouting           | 16
}

pub fn Request.effort_for(self, work: Work) -> Int { @effort / work.one_part_in }

pub spec fn Request.history(self) -> [Step] { steps_in(@earlier) + @done }

// Whether undoing the ticks would put everything back, alone or with all that came before them.
pub spec fn Request.has_way_back(self) -> Bool {
  can_retrace(@room, @crew, @done) or can_retrace(@room, @crew, @history())
}

// Whether the draft gets any wanted cabinet out, and undoing its steps leads back to any way back
// that there was.
pub spec fn is_way_out(cleared: Draft, request: Request) -> Bool {
  cleared.comes_from(request.room)
    and (cleared.room.wanted is none or cleared.room.is_wanted_out())
    and stays_open(cleared, request, request.done)
    and stays_open(cleared, request, request.history())
}

spec fn stays_open(cleared: Draft, request: Request, past: [Step]) -> Bool {
  not can_retrace(request.room, request.crew, past)
    or can_retrace(cleared.room, request.crew, past + cleared.steps)
}

// Returns none unless the rules allow all of these steps, and they get any wanted cabinet out.
pub fn as_way_out(request: Request, steps: [Step]) -> Draft? {
  spec allowed = Plan.checked(request.room, request.crew, steps)
  spec gets_out = request.room.wanted is none or allowed.end().is_wanted_out()
  claim (result is not none) == (allowed.steps == steps and gets_out)
  claim if result is some(cleared) { cleared.steps == steps and is_way_out(cleared, request) }

  cleared = try as_far_as_allowed(request, steps)
  if cleared.steps.size == steps.size { cleared } else { none }
}

// The steps up to the first that breaks a rule, or none unless those get any wanted cabinet out.
pub fn as_far_as_allowed(request: Request, steps: [Step]) -> Draft? {
  spec allowed = Plan.checked(request.room, request.crew, steps)
  claim (result is not none) == (request.room.wanted is none or allowed.end().is_wanted_out())
  claim if result is some(cleared) {
    cleared.steps == allowed.steps and is_way_out(cleared, request)
  }

  checked = Plan.checked(request.room, request.crew, steps)
  proof if can_retrace(request.room, request.crew, request.done) {
    retracing.no_plan_shuts_the_way_back(checked, request.done, checked.steps.size)
  }

  proof if can_retrace(request.room, request.crew, request.history()) {
    retracing.no_plan_shuts_the_way_back(checked, request.history(), checked.steps.size)
  }

  draft = Draft { room: checked.end(), steps: checked.steps }
  if draft.gets_out() { draft } else { none }
}
