// Which of two drafts is better. `beats` is the usual answer. The three after it are each for one
// stage of the search, and say how they differ from it, and why.
import ./draft { Draft, Tightness }

// Leaving one more cabinet alone is worth this many more steps, but not hundreds.
const steps_per_cabinet = 12

// Avoiding a tight step is worth this many more steps.
const steps_per_tight = 2

// What a draft asks of the helpers, counted in steps. Its tightness also settles a tie.
data Bother { in_steps: Int, tightness: Tightness }
Bother is Ordered

fn bother(draft: Draft, counts_tight: Bool = true) -> Bother {
  tightness = if counts_tight { draft.tightness() } else { Tightness {} }
  in_steps =
    draft.steps.size + steps_per_cabinet * draft.moved() + steps_per_tight * tightness.steps
  Bother { in_steps, tightness }
}

// Lower is better, and each field matters more than all those after it. `uprooted` counts the
// strays that were in their places before the draft's steps.
data Score { still_inside: Int, uprooted: Int, strays: Int, bother: Bother }
Score is Ordered

// Tight steps count only against a rival that moves as many cabinets, so avoiding them is never
// worth moving another. That also means that three drafts can beat each other in a ring, so the
// order in which they're compared matters.
fn score(draft: Draft, rival: Draft) -> Score {
  // So a draft that finishes the job beats any that doesn't.
  claim result.still_inside >= 0 and 0 <= result.uprooted <= result.strays
  claim draft.is_complete() == (result.still_inside == 0 and result.strays == 0)

  strays = draft.room.strays()
  Score {
    still_inside: if draft.gets_out() { 0 } else { 1 },
    uprooted: strays.count(index => {
      draft.steps.first_where(it => it.cabinet == index)?.from == draft.room.cabinets[index].home
    }),
    strays: strays.size,
    bother: bother(draft, counts_tight: draft.room.margin > 0 and draft.moved() == rival.moved()),
  }
}

fn distance(draft: Draft) -> Int { draft.steps.sum(step => step.distance()) }

// The lower score wins, or else the shorter distance.
pub fn beats(draft: Draft, rival: Draft) -> Bool {
  claim if rival.is_complete() and result { draft.is_complete() }
  claim if draft.is_complete() and not result { rival.is_complete() }

  (score(draft, rival), distance(draft)) < (score(rival, draft), distance(rival))
}

// For replacing a whole plan. Distance is left out, since someone may be following that plan, and
// a shorter push isn't worth changing its steps for.
pub fn clearly_beats(draft: Draft, rival: Draft) -> Bool {
  claim if rival.is_complete() and result { draft.is_complete() }
  claim if draft.is_complete() and not result { rival.is_complete() }

  score(draft, rival) < score(rival, draft)
}

// For two ways out that have yet to be tidied or put anything back, so only their bother says
// anything. A search with a margin is there to lose tight steps, so those always count, and it may
// never move more cabinets.
pub fn is_better_way_out(draft: Draft, rival: Draft) -> Bool {
  bother(draft) < bother(rival) and (draft.room.margin == 0 or draft.moved() <= rival.moved())
}

// For one draft before and after a sideways shift, which moves no other cabinet and adds at most
// two steps. Tightness comes first, so that a push is added even just to centre a cabinet in a gap.
pub fn is_easier(draft: Draft, rival: Draft) -> Bool {
  (draft.tightness(), draft.steps.size) < (rival.tightness(), rival.steps.size)
}
