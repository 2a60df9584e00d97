// The bar under the drawing, which says what the step shown is, and moves through the plan.
import icons { Icon }
import ./chip { Chip }
import ./playback
import ./session
import ./wording

pub view Player() {
  live count = session.plan.steps.size

  <div class="under-floor">
    <div class="caption">
      <Caption/>
      <div class="buttons">
        if playback.is_ahead {
          <button on.click={playback.go_to(0)}>"Back to now"</button>
        }
        if @count > 0 {
          <button class="primary" disabled={playback.is_ahead} on.click={playback.mark_done()}>
            <Icon name={icons.check}/>"Mark done"
          </button>
        }
      </div>
    </div>
    <div class="controls">
      <button
        class="ghost icon"
        aria-label="Previous step"
        data-tip="Look at the step before"
        disabled={playback.position == 0}
        on.click={playback.step_back()}
      >
        <Icon name={icons.step_back}/>
      </button>
      <button class="play" disabled={@count == 0} on.click={playback.toggle()}>
        if playback.is_playing {
          <Icon name={icons.pause}/>"Pause"
        } else {
          <Icon name={icons.play}/>"Play"
        }
      </button>
      <button
        class="ghost icon"
        aria-label="Next step"
        data-tip="Look at the next step"
        disabled={playback.step is none}
        on.click={playback.step_forward()}
      >
        <Icon name={icons.step_forward}/>
      </button>
      <input
        type="range"
        aria-label="Steps to look ahead"
        min="0"
        max={@count}
        disabled={@count == 0}
        value={playback.position}
        on.input={playback.go_to(value)}
      />
    </div>
  </div>
}

view Caption() {
  live total = session.listing.lines.size

  if playback.step is some(step) {
    mover = playback.shown.cabinets[step.cabinet]
    line = session.listing.lines.get(playback.step_number - 1)
    <Chip index={step.cabinet}/>
    <p>
      <small>
        "{if playback.is_ahead { "Preview of" } else { "Next is" }} step {playback.step_number} of {@total}"
        " · {wording.people(session.current.crew.needed_for(mover))}"
        if line?.partner is some(partner) {
          " · "<span class="together">{wording.together(partner)}</span>
        }
        if line?.squeeze is some(squeeze) {
          " · "<span class="tight">{wording.tightness(playback.shown, squeeze)}</span>
        }
      </small>
      <strong>"{mover.name}: {wording.instruction(playback.shown, step)}"</strong>
    </p>
  } else if playback.is_ahead {
    <p><small>"Preview"</small><strong>"This is how the room will be left."</strong></p>
  } else if session.is_searching {
    <p class="muted">"Working out the steps…"</p>
  } else if session.current.room.is_wanted_out() and session.current.room.strays().is_empty() {
    <p>
      <small>"To get another one out, click it on the floor."</small>
      <strong>"That's the job done. Put the kettle on."</strong>
    </p>
  } else {
    <p class="muted">"There are no steps to make."</p>
  }
}
