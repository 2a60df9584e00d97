# Computer Storeroom Shuffle

A web page that finds the pushes and turns to get one heavy cabinet out of a packed storeroom, moving few of the others, and then to put those back. It has no server, and keeps its work in the browser. It's written in Stet, whose pages are experimental, and it has only been tried in Chromium.

    stet run --watch    # serves it at http://127.0.0.1:8080
    stet test
    stet prove
    stet release        # writes the site to site/dist

## Using it

- **Draw** the room: drag out cabinets, walls and weak floor, drag the door along the walls, and type in sizes, weights and which wheels work. The Rooms menu has three examples and an empty room, and saves, opens and prints. The browser keeps one room, so it asks before replacing one that has any work in it.
- Under **Plan**, click a cabinet to get it out, or to pin it. Play the plan to see it through, and tick off each step as it's made.
- Change the **helpers**, a pin or anything else at any time, and it replans from where things stand. If there's no plan it says why, and it tells you if it finds that more helpers would do better.
- Also under Plan, set the **room for a person** and the **margin**. The drawing shows a place to stand for the step in hand, and the walk there. Tight steps are marked and counted. If there's a plan only when people aren't checked for, the page says so and offers it, and taking it sets the room for a person to 0.
- Two steps in a row that **two teams** can make at once each say so, as in "Together with step 2". It's only a mark: the drawing and Play still show one step at a time, and a tick still ticks those before it.
- **Cabinets** lists what each one takes to move, and sets how much one helper can manage. The helpers stay as they are for a new room, but a file brings its own.

## The rules

The search only proposes steps. Two things are **checked as the page runs**: each step still to do, by `Room.allows`, every time the plan is worked out or loaded; and that a saved job's ticks join up. A step that fails isn't shown, and a job that fails isn't opened. If that's the browser's own save, the page says so, and offers it as a file.

### Proved

In all of these, a cabinet's odd size counts as the next even one.

Of any steps that pass the check (safety.stet, people.stet, walking.stet, plan.stet and job.stet):

- All through a push or a turn, the cabinet keeps out of walls and other cabinets, and off any weak spot that its weight would take over the limit.
- No step takes a weak spot over its limit, or moves a cabinet on one that's over it already. A spot gets a warning, with its true load, exactly when it's over.
- A pinned machine is where it started after every step.
- The helpers present can move each step's cabinet, with nobody taking more than the weight set for one person.
- Unless the room for a person is 0, a person of that size can walk from outside the door to a place flush against 20 cm of each step's cabinet, before the step and, unless it leaves, after it. The walk goes through no wall, and no cabinet that's still in the building. If there's such a walk, the check finds it. Whether people can keep up with the cabinet during the step isn't checked.
- The first step starts from the room as it stands, and each later one exactly where the one before left everything.
- A plan that's up to date for a wanted cabinet ends with that cabinet outside. No other leaves the room.

Of the words for a step still to do (reading.stet):

- Pushing the way and the distance that they say, or turning in the sense that they say, makes exactly the step that was checked. Its letters name that cabinet and no other.
- The push out of the room names the door's side, and has no distance, since it goes on until the cabinet is outside.
- A push says "Roll" if the wheels work, and "Drag" if not. A step in the room says "back in place" exactly when it ends at the cabinet's home, which is where it's to be put back.

Of the tight marks, with the steps made one at a time (margin.stet, marking.stet and outline.stet):

- A step still to do is marked exactly when it passes nearer than the margin to a wall, the door frame, another cabinet in the building, or floor that would be over its limit, as things will stand by then. For a push, only what's alongside counts. No ticked step is marked.
- The mark has the smallest gap, rounded down, and names something at that distance. Its words, such as "the door frame" for the door's wall, and the count of tight steps are only tested.

Of the pairs for two teams (teams.stet, teamwork.stet and outline.stet):

- Two paired steps are next to each other, are both still to do, and name each other. They move different cabinets, and their helpers, added together, are present.
- Stop either push of a pair at any whole centimetre, even before it starts, and the other step still passes the check. So it hits nothing, overloads no floor, and can be walked up to before and after.
- Wherever that push has stopped, the other step passes no nearer to anything than its mark says, or than the margin if it has none. That includes floor that only the other team's weight makes too weak for it.
- The circles of two paired turns don't overlap, and a weak spot that both steps of a pair reach bears both cabinets, with all else that stands on it.
- Pairing goes in order from the first step still to do. It's only tested that no safe pair is turned down, that people can get past the other team's turn, and that a step keeps its gap from that turn.

Of putting things back (planner.stet, retracing.stet and outline.stet):

- If a job starts with everything at home, and only the ticks change, every plan that the search gives puts all the other cabinets back.
- After any other change it still does, so long as undoing the ticked steps is allowed and brings everything home. That can stop being so when a helper leaves, a cabinet is pinned, the room for a person grows or the drawing changes.
- Correcting where a parked cabinet stands, by one allowed push or turn, keeps the way back.
- Whenever there's a plan, the cabinets listed as not being put back are exactly those that it leaves in the building and away from home.
- The list of steps is the ticked ones and then the checked ones, in order, each with the fewest helpers who can move its cabinet.

Of replanning, unless the drawing has a cabinet in a wall or in another (planner.stet and job.stet):

- If the steps last shown, less those of a removed cabinet, are all still allowed, get the cabinet out and put the rest back, a replan gives those steps or a better plan that does all that too. The search's answer is weighed against them on every call, and the weighing itself is only tested.
- If they're still allowed as far as the wanted cabinet's leaving, the search never answers that there's no way out. That its steps then pass the check, and put back all that they move from their places, is only tested.

Of ticks and edits (job.stet, removal.stet and sketch.stet):

- In every job, each ticked step ends where that cabinet's next one starts, or else where the cabinet now stands.
- A tick makes just the next step, and unticking takes back just the last. Neither a search's answer nor a change of helpers moves a cabinet or changes a tick.
- After a change to the helpers or the drawing, there are no steps to do until a search has answered. Its answer is used whole or not at all. Only removing the cabinet that has left needs no search.
- Moving a cabinet in the drawing, or resizing the room, clears the ticks. Adding a cabinet, drawing a wall or weak floor, moving the door, and changing the room for a person or the margin all keep them.
- A tick leaves its cabinet parked, unless the step ends at its home. However a parked cabinet is then moved in the drawing, even onto its home, it keeps that home and is still parked. That this lasts through a reload, an untick or a removal, and ends when it should, is only tested, against a model.
- Ticks that a redrawing clears are remembered, so long as a cabinet is parked.
- Removing a cabinet drops only its own ticks. If undoing the ticked steps would bring everything home, it still would after that, or after another cabinet is chosen to come out.
- Choosing the next cabinet gives just the same job whether or not the one that has left is removed first. That no search comes between and changes it is only tested.
- Changing a cabinet's name, weight, wheels or pin moves nothing and keeps the ticks. A new size that's inside the outer walls keeps the ticks and the cabinet's centre, so its distances from the walls change.
- A cabinet that has left isn't brought back by a new size or a turn, or by a move that leaves its centre outside the room.
- A cabinet, wall or weak spot whose position is typed goes exactly there, if that's inside the outer walls.
- A size that's typed for the room, the door, a wall or a weak spot is kept exactly, if it fits, and so is the door's start. Moving a thing never changes its size, and resizing the room leaves a door, wall or weak spot alone if it still fits.

The proofs don't say that a plan is found, or that it's short or moves few cabinets. Nor do they cover a call that panics, the controls, or what gets to the screen.

### Only tested

- That each control calls the right rule, and that the right words, letters and warnings get to the screen. One test follows a whole plan by reading only the page.
- That a plan is found. A check that refused every step, or a search that always gave up, would meet the proofs. One cabinet's routes are compared, on small rooms, with a model that tries every centimetre, but the search for what to move aside is a randomised one with a limit. It can miss a plan that exists, or one that moves fewer cabinets, and the page says so. When a cabinet on the shortest way won't go, it goes on to other ways.
- That a plan is found when people are checked for. The search is weaker then in very crowded rooms, so "people can't get to what has to be moved" means in any way that it found.
- That the place to stand and the walk that are drawn are clear. They're found apart from the check, and compared with a model that tries every centimetre.
- That plans avoid tight steps, aim for the middle of a gap, and move no more cabinets for the margin. That's a search with a limit too, so a long plan may keep a tight step that could be avoided or centred.
- That no pair is missed, and that while one team's cabinet is turning, people can get to the other's and its step keeps its gap. These are compared with a model that stops each push at every centimetre. The marks' words, and that they leave the plan and the ticks alone, are tested on the page.
- How strong and how costly that search is (clearing.tests). It's scored on the examples over 40 seeds, at a quarter or a sixteenth of the page's effort, and on 100 crowded rooms. Its cost is judged by the work that it counts and the memory that it asks for, so a slowdown that shows in neither would pass.
- That a way back is found after a resize, or after a correction that takes more than one push to undo, such as a drag round a corner or two cabinets that have changed places. The routes back are searched for, with a limit, so one can be missed after many cabinets are thoroughly mixed up in a crowded room. The test scatters them at random.
- That a way back is found when the ticked steps can't simply be undone. It may not be, and then the cabinet is named. But one that's in its place now is never the one left out.
- That choosing the next cabinet, partway through putting back, moves only what's in its way and what the last plan still had to. If that plan has been replaced, as when a second cabinet is chosen instead, and the parked ones can't be sent straight home, the ticks may be undone to let them by.
- That walls, weak floor or cabinets that can't be moved are blamed only when they shut every way, and that a cabinet is named if its load on weak floor is what does. That's compared with the same model as the routes.
- The other reasons given when there's no plan or no way back, the headings, the other edits, Undo, saving, and all that the page draws.

## What it takes for granted

The brief left these open, and the owner has settled only some, so check them against your store.

- **The weights that a helper can move are guesses:** 200 kg each on wheels, and 70 kg without. A turn takes as many people as a push. Working wheels are taken to swivel.
- **Room for a person** is 20 to 100 cm, or 0 for no check. A person is a square of that size, lined up with the walls, who comes in by the door, may stand in the doorway, and fits any gap that's at least that wide. Walls and cabinets stop them, but weak floor and the cabinet that has left don't.
- A cabinet is reached if a person can walk to a place that's flush against at least 20 cm of one of its sides. One place is enough, however many helpers it takes. Each step's cabinet has to be reached before the step and, unless it leaves, after it. So a cabinet may be moved just to let people by, and is then put back like any other.
- **The margin** is 0 to 30 cm, and never forbids a step. A step is tight if it passes nearer than that to a wall, the door frame, another cabinet or floor that's too weak for it. A push is measured sideways from the strip that it sweeps, so what's only ahead or behind doesn't count. A turn is measured from its circle, and rounded down.
- Avoiding a tight step is worth two more steps, but never worth moving another cabinet. Where a gap or the door is too narrow for the margin, the plan aims for its middle, even if it takes a short push to line up. But a replan adds no such push to a plan that's been shown, since that would be a step more and just as tight.
- Both settings are saved with the room, and changing either keeps the ticks. An empty room and the society's store start with 40 and 5, the cellar and the barn with 0 and 5, and a room that was saved before there were settings with 0 and 0.
- **A weak spot's limit is for all that's on it at once,** but doesn't count the people. Each cabinet with any part on it counts with its whole weight, and the moving one counts wherever its push or its turning circle reaches. Exactly the limit is allowed, and each drawn spot is judged by itself, even where two overlap.
- **A pair** is two steps in a row, both still to do, that move different cabinets and whose helpers, added together, are present. Steps are paired from the first one still to do, each in one pair at most, and the plan is never changed to make more.
- Each team of a pair goes at its own pace, so either may start first or stop partway, and every rule has to hold even then. So the floor that the two pass over mustn't overlap, though it may touch, and a weak spot that both reach has to bear both at once. Unless the room for a person is 0, each cabinet has to be reached, before and after its step, wherever the other has got to, which for a turn is its whole circle. With that check, a cabinet's way out is paired only if a person can pass it in the doorway.
- Two steps are no pair if, with the other team stopped anywhere, either would pass something nearer than the margin and also nearer than its own mark says. The other team's turn fills its whole circle. The marks themselves, and the place to stand and the walk that are drawn, are for one step at a time.
- A cabinet may be moved off a weak spot just to let another cross, and is then put back like any other. If a spot is over its limit as things stand, no cabinet on it is moved, and the Plan tab warns of it.
- Pushes run parallel to the walls, for any whole number of centimetres. A cabinet gets through any gap that's at least as wide as it is, and an odd size counts as the next even one.
- A turn is a quarter turn on the spot, clockwise or anticlockwise as seen from above, and needs the whole circle round the corners to be clear. Any spot that whole centimetres can reach will do, however awkward. So "no way" means none by such pushes and turns.
- Dragging and the arrow keys work on a 10 cm grid, but a typed size or position is exact, and a ticked step leaves a cabinet exactly where it says. Pinning it, or changing its name, weight or wheels, doesn't shift it or clear the ticks. Dragging or nudging it puts its centre back on the grid, along whichever of the two directions it's moved in. One that's made so large that it meets an outer wall is nudged clear, on the side that it was, which counts as moving it.
- A door, wall or weak spot that's too large for the room is cut down to fit, and one that would stick out is slid back in. The door can't be moved to a wall that's shorter than it.
- There's one door, and only the wanted cabinet goes through it. To park others in a corridor, draw that as part of the room.
- Leaving one more cabinet alone is worth twelve more steps. A replan is weighed against the steps last shown, and has to beat them by more than its distances. No older plan is remembered, so pinning a cabinet and then unpinning it can leave a longer plan than before, where Undo wouldn't.
- **A parked cabinet** is one that the ticks left away from its home. It keeps that home through any corrections, even one that lands on it. That ends when a ticked step puts it back, when it's kept where it now stands, or when it's at home as the next cabinet is chosen. Moving any other cabinet in the drawing moves its home too.
- Ticking a step ticks those before it. Moving a cabinet in the drawing, or resizing the room, clears the ticks, and the plan starts from the new drawing. They're still remembered, and saved, so everything is put back as long as the parked cabinets that were moved can be pushed to where the ticks left them, and undoing the ticks would work from there. Choosing the next cabinet takes the one that has left off the drawing, which shifts the later letters, and clears the ticks if the others are all back. It clears them just the same if that one was removed already, or the job was called off.
- A job that's stuck can be called off, which puts things back, unless its cabinet has already left.
- A browser that's killed, and not just closed, can lose its last minute of saves, so check the ticks afterward.
- A file whose plan finishes the job opens with just those steps. Any other is searched again.
- A job with no way out is searched again each time that the page opens.
- A room is 1 to 20 m each way, with up to 100 cabinets of 30 cm to 3 m a side. The door is 40 cm to 4 m wide, and a wall or weak spot may be typed as thin as 1 cm.

## Known limits

In the drawing:

- **An arrow key can move a cabinet the opposite way,** if it's against an outer wall and off the grid. One that's 64 wide and flush with the west wall goes 8 cm east when it's nudged west. Type its position to put it back.
- **Cabinets of an odd size can't be drawn side by side as measured.** Two that are 61 wide, at 0 and at 61, are called overlapping. In a room 400 wide, one that's typed at 339 goes to 338.
- **A new size keeps a cabinet's centre, and not its typed position.** One that's 61 wide at 200 is at 191 once its width is corrected to 80, so type the size first.
- **Enlarging the room can delete the cabinet that has left,** if the room grows over it. The later letters shift, the notice speaks only of the ticks, and only Undo brings it back.
- **Stretching a weak spot by its south-east corner moves the opposite corner** onto the grid. One at 105, 155 goes to 110, 160, so some weak floor is no longer marked. The same goes for a wall.

In the plan:

- **The walk that's drawn can cross the other team's path,** since it's drawn for one step at a time. It does at step 2 in the society's store.
- **With the room for a person at 0, nothing is moved aside to let a parked cabinet home.** If a forgotten rack is drawn across its way back, the page says that no way back was found, and may offer no longer search. With 40, it moves the rack.
- **With it at 0, the search for a way out can be worse too.** It can miss a plan that it finds with 40, or give a much longer one.
- **Correcting a parked cabinet's size can leave it with no way back,** since its home isn't shifted to suit. If that home is now partly in a wall, the page says only that no way back was found.

In print:

- **A drawing that's zoomed in prints zoomed in,** so the steps may name letters that aren't on the paper.
- **The browser's own Print prints a preview as if it were the room,** if you're looking ahead at a later step. "Print the plan", in the Rooms menu, ends the preview first.

## The code

It's all in site/src, with each file's tests and styles beside it.

| Part | Files |
|-|-|
| The rules | geometry, floor, cabinet, people, room, margin, plan, teams, moves and job, with the longer proofs in safety, turning, walking, marking, teamwork, reading, retracing and removal |
| The search, which runs as Wasm in a worker | lines, chart, stops, berths and route move one cabinet, walks finds a person's way, clearing makes a way, trips puts things back, unwinding does so through corrections, easing shifts tight steps, planner joins them up, and snag says why there's no plan |
| Edits and words | sketch, gesture, outline, wording, viewport and examples |
| State | session, playback, editor, edits, files and keys |
| Views | app, and the rest |

It uses Stet's look, icons, tabs, menus, dialog, toasts, tooltips, shortcuts, uploads, data_table, zoomable and undo. It leaves out extra/panes, since on a phone the panel has to flow below the drawing, and panes always fill their parent.
