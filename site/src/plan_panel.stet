// The side panel for carrying out the job: who's there, what the search found, and the steps.
import icons { Icon }
import ./cabinet { Crew, Helpers, max_helpers }
import ./room { Room }
import ./session
import ./snag
import ./step_list { StepList }
import ./wording

pub view PlanPanel() {
  live is_busy = session.is_searching or session.is_trying_unchecked

  <HelperCount/>
  <Allowances/>
  <div class="verdict" role="status" aria-busy={@is_busy}>
    if @is_busy {
      <h2><span class="spinner"></span>"Searching for a way…"</h2>
    } else if session.current.outlook == :stuck {
      <Stuck/>
    } else {
      <Planned/>
    }
  </div>
  for i, spot in session.current.room.overloaded() key i {
    <p class="alert danger overload">{wording.overload(session.current.room, spot)}</p>
  }
  <StepList/>
}

view HelperCount() {
  live crew = session.current.crew

  fn add(more: Int) {
    helpers = Helpers.of(@crew.helpers + more) else return
    session.set_crew(Crew { ..@crew, helpers })
  }

  <div class="helpers">
    <div>
      <strong>"Helpers present"</strong>

      if session.offer is some(offer) {
        <button class="link offer" on.click={session.accept_offer()}>
          {wording.offer_text(offer)}
        </button>
      } else {
        <small class="muted">"Count yourself if you're pushing"</small>
      }
    </div>
    <button
      class="icon"
      aria-label="One helper fewer"
      disabled={@crew.helpers == 0}
      on.click={add(-1)}
    >
      <Icon name={icons.minus}/>
    </button>
    <output aria-label="Helpers present">{@crew.helpers}</output>
    <button
      class="icon"
      aria-label="One helper more"
      disabled={@crew.helpers == max_helpers}
      on.click={add(1)}
    >
      <Icon name={icons.plus}/>
    </button>
  </div>
}

view Allowances() {
  live room = session.current.room

  <div class="allowances">
    <label>
      "Room for a person (cm)"
      <input
        type="number"
        min="0"
        max="100"
        value={@room.person}
        on.change={session.redraw(Room { ..@room, person: value })}
      />
    </label>
    <label>
      "Margin (cm)"
      <input
        type="number"
        min="0"
        max="30"
        value={@room.margin}
        on.change={session.redraw(Room { ..@room, margin: value })}
      />
    </label>
  </div>
}

view Planned() {
  live room = session.current.room
  live listing = session.listing
  live remaining = session.plan.steps.size

  <h2>{headline(@room, @remaining, @listing.left_out.size)}</h2>
  if @remaining > 0 {
    <dl class="figures">
      <div><dt>"Others moved"</dt><dd>{@listing.shifted.size}</dd></div>
      <div><dt>"Steps to go"</dt><dd>{@remaining}</dd></div>
      <div><dt>"Helpers needed"</dt><dd>{@listing.most_helpers}</dd></div>
      if @room.margin > 0 {
        <div>
          <dt>"Tight steps"</dt><dd>{@listing.lines.count(it => it.squeeze is not none)}</dd>
        </div>
      }
    </dl>
  } else if @room.wanted is none and @listing.left_out.is_empty() {
    <p class="muted">
      if @room.cabinets.is_empty() {
        "Draw the cabinets first, and then choose the one to get out."
      } else {
        "Choose a cabinet on the floor, and press “Get this one out”."
      }
    </p>
  }
  for index in @listing.left_out {
    reason = wording.why_fixed(@room, session.current.crew, index)
    <p class="alert warning">
      "{wording.title(@room, index)} won't be put back, since "
      if reason is some(why) { "it {why}." } else { "no way back was found." }
    </p>
  }
}

fn headline(room: Room, remaining: Int, left_out: Int) -> Text {
  wanted = room.wanted
    else return if remaining > 0 { "Putting things back" } else { "Which cabinet should come out?" }
  name = room.cabinets[wanted].name
  if not room.is_wanted_out() { return "There's a way out for {name}" }
  if remaining == 0 and left_out == 0 {
    "{name} is out, and the rest are in their places"
  } else {
    "{name} is out"
  }
}

view Stuck() {
  live room = session.current.room
  live crew = session.current.crew
  live reason = snag.find(@room, @crew)

  if @room.wanted is some(wanted) and @reason is not some(:clashes(_)) {
    <h2>"No way out found for {@room.cabinets[wanted].name}"</h2>
  } else {
    <h2>"The drawing needs mending"</h2>
  }
  if @reason is some(found) {
    <p class="alert danger">{wording.explain(@room, @crew, found)}</p>
  } else if session.unchecked_steps is not none {
    <p class="alert warning">
      "People can't get to what has to be moved, in any way that the search found. There's a plan if that isn't checked, which sets the room for a person to 0."
    </p>
  } else {
    <p class="alert warning">
      "There seems to be nowhere to park what's in the way. The search can't try everything, so a way may still exist."
    </p>
  }
  <div class="row">
    if session.unchecked_steps is not none {
      <button on.click={session.accept_unchecked()}>"Use the plan with no check"</button>
    }
    if @reason is none {
      <button on.click={session.search_longer()}>"Search for longer"</button>
    }
    if @room.wanted is not none and not @room.is_wanted_out() and not @room.strays().is_empty() {
      <button on.click={session.redraw(Room { ..@room, wanted: none })}>
        "Call it off, and put things back"
      </button>
    }
  </div>
}
