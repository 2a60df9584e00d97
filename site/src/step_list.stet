// The steps, each with a box to tick once it has been made.
import icons { Icon }
import ./chip { Chip }
import ./outline { Line, Phase }
import ./playback
import ./session
import ./wording

pub view StepList() {
  // On a narrow screen the list is below the drawing, and scrolling to it would hide that.
  task follow_step {
    restart on playback.step_number

    if Window.matches_media("(min-width: 901px)") {
      Window.scroll_into_view("step-{playback.step_number}")
    }
  }

  <div class="steps">
    for phase in Phase.all {
      lines = session.listing.lines.filter(line => line.phase == phase)
      if lines.is_empty() { continue }
      <section>
        <h3>{phase.title}</h3>
        <ol>
          for line in lines { <StepRow line={line}/> }
        </ol>
      </section>
    }
    if session.plan.steps.any(step => session.current.room.wanted != step.cabinet) {
      <p class="more">
        "A shorter plan may exist. "
        <button class="link" on.click={session.search_longer()}>"Search for longer"</button>
      </p>
    }
  </div>
}

// Steps only make sense in order, so a tick also ticks those before it, and likewise for unticking.
view StepRow(line: Line) {
  room = session.current.room
  mover = room.cabinets.get(line.step.cabinet) else return

  <li
    id="step-{line.number}"
    class.done={line.is_done}
    aria-current={if playback.step_number == line.number { "step" } else { none }}
  >
    <input
      type="checkbox"
      aria-label="Step {line.number} is done"
      checked={line.is_done}
      on.change={session.set_done(if checked { line.number } else { line.number - 1 })}
    />
    <button
      class="plain what"
      disabled={line.is_done}
      on.click={playback.go_to(line.number - session.current.done.size - 1)}
    >
      <span class="count">{line.number}</span>
      <Chip index={line.step.cabinet}/>
      <span class="words">
        <strong>{mover.name}</strong>
        <span class="how">{wording.instruction(room, line.step)}</span>
        if line.partner is some(partner) {
          <span class="together">{wording.together(partner)}</span>
        }
        if line.squeeze is some(squeeze) {
          <span class="tight">{wording.tightness(room, squeeze)}</span>
        }
      </span>
      if not line.is_done {
        <span class="hands" data-tip={wording.people(line.helpers)}>
          <Icon name={icons.users}/>{line.helpers}<span class="sr-only">" to move it"</span>
        </span>
      }
    </button>
  </li>
}
