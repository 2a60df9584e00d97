# Computer Storeroom Shuffle

This web page helps you get one heavy cabinet out of a packed storeroom. You draw the room, and the page finds pushes and turns that clear a way, take the cabinet out and put the others back. It moves few of the others, and it plans again whenever something changes, such as the number of helpers.

The page has no server, and keeps your work in the browser. It's written in Stet, whose pages are experimental, and it has only been tried in Chromium.

## Getting one cabinet out

You need Stet, and Node 22.15 or later. Run this in the project's folder, and open http://127.0.0.1:8080.

    stet run --watch

The first visit shows an example room with its plan. To make a plan of your own:

1. Open the **Rooms** menu, and choose **An empty room**. It's 6 by 4 metres, with a door in the west wall.
2. Press **Cabinet** under the drawing, and then **Or add one in a free spot**. Name it Tape drive, and put it 10 cm from the west wall and 160 cm from the north wall, where it blocks the door. Press Enter after each entry.
3. Add another in the same way. Name it PDP-11, make it 350 kg, and put it 400 cm from the west wall and 165 cm from the north wall.
4. Press **Get this one out**, and open the **Plan** tab. It says "There's a way out for PDP-11", and lists three steps:

       1  Tape drive   Roll 80 cm north
       2  PDP-11       Roll west, out through the door
       3  Tape drive   Roll 80 cm south, back in place

5. Press **Play** if you'd like to watch them, and then **Back to now**. Press **Mark done** as you make each one. After the third, the page says "PDP-11 is out, and the rest are in their places".

For a real store, use the **Draw** tab to drag out cabinets, walls and weak floor, to drag the door along the walls, and to type in what you've measured. Under **Plan**, set how many helpers are present, and click a cabinet to get it out, or to pin it if it's too fragile to move. **Cabinets** lists how many helpers each one takes. The **Rooms** menu has three examples, and it also saves, opens and prints.

## What's proved, and what's only tested

The search only proposes steps. The page checks each step that's still to do, every time a plan is worked out or loaded, and doesn't show one that fails. It's proved that any steps which pass that check keep these promises:

- All through a push or a turn, the cabinet keeps out of walls and other cabinets, and off any floor that its weight would take over the limit.
- A pinned machine never moves.
- The helpers present can move each step's cabinet, with nobody taking more than the weight set for one person.
- People can walk up to each step's cabinet, through no wall or cabinet, unless you've turned that check off.
- The first step starts from the room as it stands, and each later one exactly where the one before left everything.
- An up-to-date plan ends with the cabinet that you chose outside, and no other leaves the room.
- Doing what a step's words say makes exactly the step that was checked, and its letters name that cabinet and no other.

It's only tested that a plan is found at all, and that it's short and moves few cabinets. A page that never gave a plan would meet every proof. The search is randomised and has a limit, so it can miss a plan that exists, or a better one, and the page says so.

It's also only tested that each control does the right thing, that the right words, marks and pictures get to the screen, and that Undo and saving work. No proof covers a call that panics.

Some of the rules below are proved too, and they say so. Take any other as tested at most.

## The rules

The brief left many of these open, so check them against your own store. Lengths are in centimetres. They use these words:

- The **wanted** cabinet is the one that you've chosen to get out.
- A **tick** records that a step has been made. You tick a step with its box, or with Mark done.
- A cabinet's **home** is the place where it's to be put back. At first, that's where you drew it.
- A cabinet is **parked** when the ticked steps have left it away from its home.
- A **correction** is a move that you make in the drawing, and not by a tick.

### The room and its drawing

A room is 1 to 20 m each way, and holds up to 100 cabinets of 30 cm to 3 m a side. A wall or a weak spot may be typed as thin as 1 cm. There's one door, 40 cm to 4 m wide, so to park cabinets in a corridor, draw that as part of the room.

A cabinet's odd size counts as the next even one, in every rule and every proof. A drawing with a cabinet in a wall, or in another cabinet, gets no plan until it's mended.

Dragging and the arrow keys work on a 10 cm grid. A cabinet that's dragged or nudged has its centre put back on the grid, but only along the line that it's moved on. A tick leaves a cabinet exactly where its step says, on the grid or not.

A door, wall or weak spot that's too large for the room is cut down to fit, and one that would stick out is slid back in. The door can't be moved to a wall that's shorter than it. A cabinet that's made so large that it meets an outer wall is nudged clear, on the side that it was, which counts as a correction.

These are proved:

- A typed position is kept exactly, if the thing is then inside the outer walls. So is the door's start, and a typed size of the room, the door, a wall or a weak spot, if it fits.
- Moving a thing never changes its size, and resizing the room leaves a door, wall or weak spot alone if it still fits.
- Changing a cabinet's name, weight, wheels or pin moves nothing. A new size keeps its centre, if it's still inside the outer walls.
- A cabinet that has left isn't brought back by being resized or turned, or by a move that leaves its centre outside the room.

### Pushes, turns and helpers

A push runs parallel to the walls, for any whole number of centimetres, and a cabinet gets through any gap that's at least as wide as it is. A turn is a quarter turn on the spot, clockwise or anticlockwise as seen from above, and needs the whole circle round the corners to be clear. Any spot that whole centimetres can reach will do, however awkward. So "no way" means no way by such pushes and turns.

Each helper is taken to manage 200 kg on wheels, and 70 kg without. Those are guesses, which you can change under Cabinets. A turn takes as many people as a push, and working wheels are taken to swivel. The page tells you if it finds that more helpers would do better.

These are proved:

- The list has the ticked steps and then the checked ones, in order, each with the fewest helpers who can move its cabinet.
- In a step still to do, a push says "Roll" if the wheels work, and "Drag" if not. The push out of the room names the door's side and has no distance, since it goes on until the cabinet is outside. Any other step says "back in place" exactly when it ends at the cabinet's home.

### Weak floor

A weak spot's limit is for all the cabinets on it at once, and doesn't count the people. A cabinet with any part on it counts with its whole weight, and the moving one counts wherever its push or its turning circle reaches. Exactly the limit is allowed, and each spot is judged by itself, even where two overlap.

It's proved that no cabinet is moved on a spot that's already over its limit, and that exactly those spots get a warning under Plan, with their true loads.

### Room for a person

The room for a person is set under Plan, and is 20 to 100, or 0 for no check. A person is a square of that size, lined up with the walls, who comes in by the door, may stand in the doorway, and fits any gap that's at least that wide. Walls and cabinets stop them, but weak floor and the cabinet that has left don't.

To walk up to a cabinet is to get from outside to a place that's flush against at least 20 cm of one of its sides. One place is enough, however many helpers it takes. That has to be possible before each step and, unless the cabinet leaves, after it. It's proved that the check finds such a walk if there is one. Whether people can keep up with the cabinet during the step isn't checked.

The drawing shows a place to stand for the step in hand, and the walk there. Those are found apart from the check, so they're only tested.

The search is weaker in very crowded rooms when it checks for people. So "people can't get to what has to be moved" means in any way that it found. If there's a plan only without the check, the page says so and offers it, and taking it sets the room for a person to 0.

### The margin

The margin is set under Plan too. It's 0 to 30, and never forbids a step. A step is **tight** if it passes nearer than that to a wall, the door frame, another cabinet in the building, or floor that's too weak for it. A push is measured sideways from the strip that it sweeps, so what's only ahead or behind doesn't count. A turn is measured from its circle.

It's proved that a step still to do is marked exactly when it's tight, as things will stand by then if the steps are made one at a time, and that no ticked step is marked. It's also proved that the mark has the smallest gap, rounded down, and names something at that distance. Its words and the count of tight steps are only tested.

### Two teams

Two steps in a row that two teams can make at once are a **pair**, and each says so, as in "Together with step 2". That's only a mark. The plan is never changed to make more pairs, and the drawing, Play, the ticks and the tight marks still go one step at a time.

Each team goes at its own pace, so either may start first or stop partway, and every rule has to hold even then. A turn that's under way fills its whole circle. So the floor that the two pass over may touch but not overlap. Unless the room for a person is 0, a cabinet's way out is paired only if a person can pass it in the doorway.

These are proved:

- Steps are paired in order from the first one still to do, each in one pair at most. The two are next to each other, are both still to do, and name each other. They move different cabinets, and their helpers, added together, are present.
- If either push is stopped at any whole centimetre, even before it starts, the other step still passes the check. It also passes no nearer to anything than its mark says, or than the margin if it has none. That includes floor that only the other team's weight makes too weak for it.
- The circles of two turns don't overlap, and a weak spot that both steps reach bears both cabinets, with all else that stands on it.

It's only tested that no safe pair is turned down, that people can get past the other team's turn, and that a step keeps its gap from that turn.

### Which plan you get

Leaving one more cabinet alone is worth twelve more steps. Avoiding a tight step is worth two more steps, but is never worth moving another cabinet. Where a gap or the door is too narrow for the margin, a new plan aims for its middle, even if it takes a short push to line up. A long plan may still keep a tight step that could be avoided or centred.

You can change anything at any time, and the page replans from where things stand. A replan is weighed only against the steps last shown, and has to beat them by more than its distances. So a plan that's been shown gains no push just to centre a cabinet, since that's a step more and just as tight. And pinning a cabinet and then unpinning it can leave a longer plan than before, though Undo brings back the old one.

A cabinet may be moved just to let people by, or to let another cross weak floor, and is then put back like any other. When a cabinet on the shortest way won't go, the search goes on to other ways. If there's no plan, the page says why. It blames walls, weak floor or cabinets that can't be moved only when they shut every way, and it names a cabinet whose load on weak floor is what does.

These are proved, the last two for a drawing that needs no mending:

- After a change to the helpers or the drawing, there are no steps to do until a search has answered, and its answer is used whole or not at all. Only removing the cabinet that has left needs no search.
- If the steps last shown, less those of a removed cabinet, still do the whole job within the rules, a replan gives those steps or a better plan that does it too. That's checked on every call, and the weighing itself is only tested.
- If they're still allowed as far as the wanted cabinet's leaving, the search never answers that there's no way out. It's only tested that its steps then pass the check, and put back all that they move from their homes.

### Ticks and homes

Ticking a step also ticks those before it. These are proved:

- Each ticked step ends where that cabinet's next one starts, or else where the cabinet now stands.
- One tick makes just the next step, and unticking takes back just the last. Neither a search's answer nor a change of helpers moves a cabinet or changes a tick.
- A correction, or resizing the room, clears the ticks, and the plan starts from the new drawing. They're still remembered for the way back, so long as a cabinet is parked.
- Removing a cabinet drops only its own ticks. Any other change to the drawing that moves no cabinet keeps them all, such as adding a cabinet, moving a wall or the door, or changing the room for a person or the margin.
- A tick leaves its cabinet parked, unless the step ends at its home. A parked cabinet keeps its home and stays parked through any correction, even one that lands on that home. Any other cabinet takes its home along.

A cabinet stops being parked when a ticked step puts it back, when you choose "Keep it where it now stands", or when it's at home as the next cabinet is chosen. It's only tested that it stays parked until then, through a reload, an untick or a removal.

### Putting things back

These are proved:

- If a job starts with everything at home, and only the ticks change, every plan that the search gives puts all the other cabinets back.
- After any other change it still does, so long as undoing the ticked steps is allowed and brings everything home. That can stop being so when a helper leaves, a cabinet is pinned, the room for a person grows or the drawing changes. Removing a cabinet, or choosing another to come out, doesn't stop it.
- The same goes for undoing all the remembered ticks and corrections. Correcting a parked cabinet by one allowed push or turn doesn't stop that from working.
- Whenever there's a plan, the cabinets listed as not being put back are exactly those that it leaves in the building and away from home.

Otherwise a way back is searched for, and may not be found. But a cabinet that's at home now is never the one left out.

After a resize or a larger correction, such as a drag round a corner, the search tries to push the parked cabinets to where the ticks left them, and to undo the ticks from there. If that can be done, everything is put back, though the way can be missed once many cabinets are thoroughly mixed up in a crowded room.

A job that's stuck can be called off, which puts things back, unless its cabinet has already left.

### The next cabinet

Choosing the next cabinet takes the one that has left off the drawing, which shifts the later letters. It clears the ticks if the others are all back, and it does so too if the last job was called off. It's proved that the next job is just the same whether or not you remove the one that has left first. That no search comes between and changes it is only tested.

If you choose partway through putting back, the new plan moves only what's in its way and what the last plan still had to. If you then change your mind and choose another, that old way back is gone. So where the parked cabinets can't go straight home, the ticks may be undone, and one that's already back may be moved to let them by.

### Saving

The browser keeps one room, so the page asks before replacing one that has any work in it. The remembered ticks, the room for a person and the margin are saved with it. A browser that's killed, and not just closed, can lose its last minute of saves, so check the ticks afterward.

The helpers stay as they are for a new room, but a file brings its own. An empty room and the society's store start with 40 for a person and a margin of 5. The cellar and the barn start with 0 and 5, and a room that was saved before there were such settings opens with 0 and 0.

A file whose plan finishes the job opens with just those steps, and any other is searched again. A job with no way out is searched again each time that the page opens. A save is checked as it's read, and isn't opened if its ticks don't join up. If that's the browser's own save, the page says so, and offers it as a file.

## Known limits

In the drawing:

- **An arrow key can move a cabinet the opposite way,** if it's against an outer wall and off the grid. One that's 64 wide and flush with the west wall goes 8 cm east when it's nudged west. Type its position to put it back.
- **Cabinets of an odd size can't be drawn side by side as measured.** Two that are 61 wide, at 0 and at 61, are called overlapping. In a room 400 wide, one that's typed at 339 goes to 338.
- **A new size changes a cabinet's typed position,** since it's the centre that's kept. One that's 61 wide at 200 is at 191 once its width is corrected to 80, so type the size first.
- **Enlarging the room can delete the cabinet that has left,** if the room grows over it. The later letters shift, the notice speaks only of the ticks, and only Undo brings it back.
- **Stretching a weak spot by its south-east corner moves the opposite corner** onto the grid. One at 105, 155 goes to 110, 160, so some weak floor is no longer marked. The same goes for a wall.

In the plan:

- **The walk that's drawn can cross the other team's path,** since it's drawn for one step at a time. It does at step 2 in the society's store.
- **With the room for a person at 0, nothing new is moved aside to let a parked cabinet home.** If a forgotten rack is drawn across its way back, the page says that no way back was found, and may offer no longer search. With 40, it moves the rack.
- **With it at 0, the search for a way out can be worse too.** It can miss a plan that it finds with 40, or give a much longer one.
- **Correcting a parked cabinet's size can leave it with no way back,** since its home isn't shifted to suit. If that home is now partly in a wall, the page says only that no way back was found.

In print:

- **A drawing that's zoomed in prints zoomed in,** so the steps may name letters that aren't on the paper.
- **The browser's own Print prints a preview as if it were the room,** if you're looking ahead at a later step. "Print the plan", in the Rooms menu, ends the preview first.

## The code

These commands test it, prove its claims, and write the finished site to site/dist.

    stet test
    stet prove
    stet release

The code is all in site/src, and a view's styles are in the .css file beside it.

| Part | Files |
|-|-|
| The rules for a step | geometry, floor, cabinet and people describe the room. room has the check, `Room.allows`, and plan holds steps that have passed it. margin finds tight steps, and teams finds pairs. |
| The job, which is what's saved | job has the ticks, job_edits has what an edit does to them, and parking has the homes. moves remembers cleared ticks, and removal renumbers steps when a cabinet goes. |
| Proofs, which aren't built into the page | safety, turning, walking, marking, teamwork, reading, retracing and job_proofs have the longer ones. Other claims are beside their code. |
| The search, which runs as Wasm in a worker | planner answers a request, and offer tries more helpers. clearing finds a way out, and ways_back puts things back, with the help of trips and unwinding. easing shifts tight steps. A plan in the making is a draft, and ranking says which of two is better. snag says why there's no plan. |
| Routes, for the search | route moves one cabinet, using lines, chart, stops and berths. walks finds a person's way. |
| Edits and words | sketch and gesture change the drawing, and viewport frames it. outline lists the steps, and wording puts things into words. examples has the rooms in the menu. |
| State | session, playback, editor, edits, files and keys hold the page's state and act on it. |
| Views | app lays out top_bar, stage, legend, player, tool_bar and the three panels, which are plan_panel, draw_panel and inventory. Those use floor_view, cabinet_view, cabinet_menu, draw_layer, step_marks, step_list and chip. |

The page uses Stet's look, icons, tabs, menus, dialog, toasts, tooltips, shortcuts, uploads, data_table, zoomable and undo. It leaves out extra/panes, since on a phone the panel has to flow below the drawing, and panes always fill their parent.

## The tests

| Files | What goes there |
|-|-|
| x.tests, beside x.stet | These test that file. For a view or the page's state, they open the page. reading.tests follows a whole plan by reading only the page. |
| page_*.tests | These open the page to test one topic that spans several files: access, corrections, gaps, loads, margin, measures, phone, replans, teams, and the example in this README. |
| long_jobs.tests | These run ticks, edits and the search in turn, without the page. One scatters parked cabinets at random, and expects them all put back. |
| sample_rooms.tests, plan_helpers.tests and page_helpers.tests | These have the rooms, the random steps and the page's helpers that tests share. |
| model.tests | This has slow, plain models that try every centimetre. Routes in small rooms, the reasons for no plan, people's walks and tight gaps are compared with them. |

teams.tests has its own model, which stops each push at every centimetre, and parking.tests has one of homes. long_jobs.tests weighs plans for itself. Keep these, and each `spec fn`, apart from the code that they check, however alike they look.

clearing.tests scores the search on the examples over 40 seeds, with a fraction of the page's effort, and on 100 crowded rooms. It judges the search's cost by the work that it counts and the memory that it asks for, so a slowdown that shows in neither would pass.
