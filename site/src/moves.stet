// What a job remembers of the ticks that were cleared, since they may be the only way back.
import json { Json }
import ./removal { renumbered, steps_without }
import ./room { Room, Step }

// A step that was ticked, or a correction to the drawing. That goes from where a cabinet was drawn
// to where it was drawn next, so it needn't be a step that the rules allow.
pub data Move { step: Step, is_correction: Bool }
Move is Json

pub fn steps_in(moves: [Move]) -> List<Step> { moves.map(move => move.step) }

pub fn as_moves(steps: [Step], is_correction: Bool = false) -> List<Move> {
  claim steps_in(result) == steps

  steps.map(step => Move { step, is_correction })
}

pub fn moves_without(moves: [Move], gone: Size) -> List<Move> {
  claim steps_in(result) == steps_without(steps_in(moves), gone)

  var kept = List<Move>()
  for at, move in moves {
    invariant steps_in(kept) == steps_without(steps_in(moves[..at]), gone)

    if move.step.cabinet == gone { continue }
    kept.push(Move {
      ..move,
      step: Step { ..move.step, cabinet: renumbered(move.step.cabinet, gone) },
    })
  }

  kept
}

spec fn is_just(step: Step, before: Room, after: Room) -> Bool {
  before.cabinets.get(step.cabinet)?.pose == step.from
    and step.to != step.from
    and after == before.after(step)
}

// How a redrawing moves the cabinets that leave their homes behind, or that have moved in these
// steps. Any other has nothing to do with the way back.
pub fn corrections(before: Room, after: Room, history: [Step]) -> List<Step> {
  require before.cabinets.size <= after.cabinets.size

  claim every step in result {
    before.cabinets.get(step.cabinet)?.pose == step.from
      and after.cabinets[step.cabinet].pose == step.to
      and step.to != step.from
  }

  // If just one cabinet has moved, and its home hasn't, that's the only correction.
  claim every step: Step {
    if is_just(step, before, after) { result == [step] }
  }

  var found = List<Step>()
  for index, cabinet in before.cabinets {
    invariant every step: Step {
      if is_just(step, before, after) {
        found == if step.cabinet < index { [step] } else { [] }
      }
    }

    (to, home) = (after.cabinets[index].pose, after.cabinets[index].home)
    if to != cabinet.pose and (home == cabinet.home or history.any(step => step.cabinet == index)) {
      found.push(Step { cabinet: index, from: cabinet.pose, to })
    }
  }

  found
}
