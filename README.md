# Computer Storeroom Shuffle

A web page that finds the pushes and turns to get one heavy cabinet out of a packed storeroom, moving few of the others, and then to put those back. It has no server, and keeps its work in the browser. It's written in Stet, whose pages are experimental, and it has only been tried in Chromium.

    stet run --watch    # serves it at http://127.0.0.1:8080
    stet test
    stet prove
    stet release        # writes the site to site/dist

## Using it

- **Draw** the room: drag out cabinets, walls and weak floor, drag the door along the walls, and type in sizes, weights and which wheels work. The Rooms menu has three examples and an empty room, and saves, opens and prints.
- Under **Plan**, click a cabinet to get it out, or to pin it. Play the plan to see it through, and tick off each step as it's made.
- Change the **helpers**, a pin or anything else at any time, and it replans from where things stand. If there's no plan it says why, and it tells you when more helpers would do better.
- **Cabinets** lists what each one takes to move, and sets how much one helper can manage.

## The rules

The search only proposes steps. Each step still to do is checked by `Room.allows` every time the plan is worked out or loaded, and is shown only if it passes. These are **proved** of any steps that pass, in safety.stet, plan.stet and job.stet:

- At no point of a push, and at no angle of a turn, is any part of the cabinet in a wall, in another cabinet, or on floor that's too weak for it.
- A pinned machine is where it started after every step.
- The helpers present can move each step's cabinet, with nobody taking more than the weight set for one person.
- The first step starts from the room as it stands, and each later one exactly where the one before left everything. A tick makes just the next step.
- A plan that's up to date for a wanted cabinet ends with that cabinet outside.

It's also proved, in sketch.stet, that storing an edited cabinet doesn't shift it, so long as it's inside the outer walls. That the page's fields go that way, and keep the ticks, is only tested.

These are **only tested**:

- That a plan is found. A check that refused every step would meet the proofs. One cabinet's routes are compared, on small rooms, with a model that tries every centimetre, but the search for what to move aside is a randomised one with a limit. It can miss a plan that exists, or one that moves fewer cabinets, and the page says so.
- That the other cabinets are put back. The page names any that can't be, as when a helper has left.
- That walls, weak floor or cabinets that can't be moved are blamed only when they shut every way. That's compared with the same model.
- The other reasons given when there's no plan, unticking, editing, saving, and all that the page draws and says, including the words for each step.

## What it takes for granted

The brief left these open, so check them against your store.

- **The weights that a helper can move are guesses:** 200 kg each on wheels, and 70 kg without. A turn takes as many people as a push. Working wheels are taken to swivel.
- **No room is left for people, or for error.** A cabinet may brush past another, and nobody checks that there's somewhere to stand and push. Draw things a little large to allow for that.
- **A weak spot's limit is for one cabinet at a time,** and doesn't count the people. Two light cabinets may be parked on it together. One that already stands on floor that's too weak for it is never moved.
- Pushes run parallel to the walls, for any whole number of centimetres. A cabinet gets through any gap that's at least as wide as it is, and an odd size counts as the next even one.
- A turn is a quarter turn on the spot, and needs the whole circle round the corners to be clear. Any spot that whole centimetres can reach will do, however awkward. So "no way" means none by such pushes and turns.
- The drawing tools work on a 10 cm grid, but a ticked step leaves a cabinet exactly where it says. Pinning it, or changing its name, weight or wheels, doesn't shift it or clear the ticks. Moving it in the drawing puts it back on the grid, in the direction that it's moved.
- There's one door, and only the wanted cabinet goes through it. To park others in a corridor, draw that as part of the room.
- Leaving one more cabinet alone is worth twelve more steps.
- Ticking a step ticks those before it. Moving or removing a cabinet in the drawing, or resizing the room, clears the ticks, but parked cabinets still know their places. Choosing the next cabinet takes the one that has left off the drawing.
- A job with no way out is searched again each time that the page opens.
- A room is 1 to 20 m each way, with up to 100 cabinets of 30 cm to 3 m a side.

## The code

It's all in site/src, with each file's tests and styles beside it.

| Part | Files |
|-|-|
| The rules | geometry, floor, cabinet, room, plan and job, with the proofs in safety and turning |
| The search, which runs as Wasm in a worker | lines, chart and route move one cabinet, clearing makes a way, trips puts things back, planner joins them up, and snag says why there's no plan |
| Edits and words | sketch, gesture, outline, wording, viewport and examples |
| State | session, playback, editor, edits, files and keys |
| Views | app, and the rest |

It uses Stet's look, icons, tabs, menus, dialog, toasts, tooltips, shortcuts, uploads, data_table, zoomable and undo. It leaves out extra/panes, since on a phone the panel has to flow below the drawing, and panes always fill their parent.
