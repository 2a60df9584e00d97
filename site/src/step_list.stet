// The steps, each with a box to tick once it has been made.
import icons { Icon }
import ./chip { Chip }
import ./outline { Line, Phase }
import ./session
import ./wording

pub view StepList() {
  <div class="steps">
    for phase in Phase.all {
      lines = session.listing.lines.filter(line => line.phase == phase)
      if lines.is_empty() { continue }
      <section>
        <h3>{phase.title}</h3>
        <ol>
          for line in lines { <StepRow line={line}/> }
        </ol>
      </section>
    }
  </div>
}

// Steps only make sense in order, so a tick also ticks those before it, and likewise for unticking.
view StepRow(line: Line) {
  store = session.current.room
  mover = store.cabinets.get(line.step.cabinet) else return

  <li id="step-{line.number}" class.done={line.is_done}>
    <input
      type="checkbox"
      aria-label="Step {line.number} is done"
      checked={line.is_done}
      on.change={session.set_done(if checked { line.number } else { line.number - 1 })}
    />
    <div class="what">
      <span class="count">{line.number}</span>
      <Chip index={line.step.cabinet}/>
      <span class="words">
        <strong>{mover.name}</strong>
        <span class="how">{wording.instruction(store, line.step)}</span>
      </span>
      if not line.is_done {
        <span class="hands" title={wording.people(line.helpers)}>
          <Icon name={icons.users}/>{line.helpers}<span class="sr-only">" to move it"</span>
        </span>
      }
    </div>
  </li>
}
