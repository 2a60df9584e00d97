# Reviews

## 2027-01-09, at 9d06d21

Two bugs, both seen on the built page in Chromium. Lengths are in cm, and "at 170, 340" is from the west wall and then the north wall.

### Bug 1: correcting a parked cabinet can lose its home, and the page says that all is back

**Input.** The room is 400 by 400, with an 80 door in the south wall that starts at 160. A is wanted, and is 76 by 76 and 300 kg, at 162, 20. B is 60 by 60 and 120 kg, at 170, 340. Both have wheels, there are 3 helpers, and the person and the margin are 0. The plan rolls B 70 west, takes A out and rolls B back. Tick steps 1 and 2. Then pick B under Draw, and correct where it's parked in either of these ways:

- It's really at 240, 340, east of the door. Press the right arrow key 14 times.
- It's really at 170, 200. Type 170 in "From west wall", and then 200 in "From north wall".

**Right.** One step is left: "Roll 70 cm west, back in place", or "Roll 140 cm south, back in place". README.md says that everything is put back as long as a corrected cabinet can be pushed to where the ticks left it, and B can. The page does give those steps if 240 is typed, or if the two fields are filled in the other order.

**The page** has no steps, and says "A is out, and the rest are in their places", also after a reload. B is 70 or 140 cm from where it belongs, and nothing shows where that was. The only notice is the usual one that the ticks are cleared. Both corrections pass through B's home on the way.

### Bug 2: late in a long job, a replan takes out cabinets that are already back

**Input.** The room is 500 by 400, with a 90 door in the south wall that starts at 0. There are 3 helpers, a person is 40 and the margin 5. Each cabinet is 60 by 70 and 150 kg, on wheels, at 10 + 70 × column, 5 + 80 × row, counting from 0. A is wanted, and the others are added in reading order.

    B C D E . F A
    . G H I J K L
    M . N O P Q R
    . . S T U V W
    . . . X . Y Z

The plan has 111 steps. Tick step 110, which leaves only "N: Roll 60 cm east, back in place". Then do either of these:

- Under Draw, remove B, which the plan never moves.
- Click M, and choose "Get this one out".

**Right.** With B removed, the same one step. With M chosen, two steps, which is what the page gives for the same drawing with no ticks. SPEC.md asks to move few of the others, and here only N is out of its place.

**The page** lists 88 steps with B removed, and 74 with M chosen. Each plan moves 13 cabinets, most of them out of their places and back for nothing. "Search for longer" gets 1 and 2, but the page only says that a shorter plan may exist, as it does for any plan that moves another cabinet. Of 28 generated rooms whose plans had 35 steps or more, removing an untouched cabinet before the last step did this in 9, leaving 21 to 191 steps. The three examples didn't show it.

A removal can also throw away a good plan before the first tick. In the same room with the rows `..xxxxA`, `.x.xxxx`, `xx..x.x`, `xxxx.x.` and `..xxxx.`, the plan has 23 steps and moves 6 others, but not B. Remove B, and it has 57 steps and moves 8.

### For the owner to decide

README.md names the first three, so they look deliberate.

- **Paired cabinets can scrape past each other with no tight mark.** In the cellar with 6 helpers and its margin of 5, steps 12 and 13 are a pair, and neither is tight. If step 13's team starts first, it drags the Honeywell 316 along the HP 3000 with 0 cm to spare.
- **The walk that's drawn can cross the other team's path.** In the society's store, tick step 1. The walk for step 2 runs across the floor that its partner, step 3, rolls the Argus 700 over.
- **Cabinets of an odd size can't be drawn side by side as measured.** Two that are 61 wide (24 inches), at 0 and at 61, are called overlapping, so there's no plan until one is shifted. In a room 400 wide, one that's typed at 339, flush with the east wall, goes to 338.
- **A new size keeps a cabinet's centre, and not its typed position.** One that's 61 wide at 200 is at 191 once its width is corrected to 80.
- **Enlarging the room can delete the cabinet that has left.** In bug 1's room, tick step 2 and change 400 north to south to 410. A is gone and B becomes A, and the notice speaks only of the ticks. Undo is the only way back.
- **A drawing that's zoomed in prints zoomed in,** so the printed steps name letters that aren't on the paper.

### Tried, with nothing found

- The page's words and marks for 117 plans in random rooms, followed by a separate program: 1,245 steps, 238 tight marks and 196 pairs. It checked collisions, loads, pins, helpers, gaps and that all ends up back. It didn't check people's walks, and looked for missed pairs only with the person at 0.
- 1,500 random sessions of 25 ticks, unticks, edits and replans, run on the rules and the search without the page. There was no panic, no proposed plan that broke a rule, no step without a walk to draw, and no save that didn't read back.
- Twelve rooms of 94 to 100 cabinets, up to 20 m each way, with a person of up to 100 and a margin of up to 30. Each had its answer within about 6 seconds.
- Two tabs, replacing a room and undoing that, full storage, refused numbers, a field left half entered, odd names, and shortcuts behind a dialog or a menu.

## 2027-01-09, a second look, at 183813f

Three more bugs, all seen on the released page in Chromium. They're numbered on from the two above, which haven't been fixed. Unless it says otherwise, there are 3 helpers, every cabinet has wheels, A is wanted, and the door is in the south wall.

### Bug 3: when a helper leaves or a parked cabinet is pinned, the page can lose a way out that still works

**Input.** The room, door, settings and cabinets are as in bug 2, but laid out like this, and R weighs 500 kg.

    B C . D E F A
    G H I J K L M
    . N O . . P Q
    . R . S T U V
    . W X . Y Z AA

The plan has 86 steps. Steps 1 to 5 park R, and step 49 takes A out. Tick step 5, and press "One helper fewer". Pinning R instead does the same, and then it can weigh 150 kg like the rest.

**Right.** A way out, with R named as not being put back. Steps 6 to 49 don't move R and need one helper each, and the page's own check passes all 44 with R pinned. SPEC.md has the volunteer pin machines and replan for the helpers present. README.md allows that a search may miss a plan, but this one was on the screen a moment before.

**The page** drops every step, and says "No way out found" and "People can't get to what has to be moved, in any way that the search found". It offers to turn off the check for people, or to call the job off. "Search for longer" finds 101 steps, and unpinning R after that gives 191, where there had been 81 to go.

It's rare. Of 510 such pins, 4 lost the way out, all in this room, which was one of 31 packed ones. The examples and the scattered rooms didn't show it.

### Bug 4: removing the cabinet that has left carries the finished job into the next one

**Input.** In the society's store, tick step 21, which finishes the job. Under Draw, remove the PDP-11/70, which is outside. Under Plan, click the GEC 4080, and choose "Get this one out".

**Right.** Six steps numbered from 1, with "Others moved" at 1, since only the ASR 33 is in the way. That's what the page gives without the removal, and README.md says that choosing the next cabinet clears the ticks if the others are all back.

**The page** says "Others moved" is 5, and numbers the steps from 15. The last job's 14 ticked steps are listed before them, under "Clear the way". The barn and the cellar keep their old ticks too.

After a long job the plan itself is wrong, as in bug 2, though nothing is out of its place. In bug 2's room, tick all 111 steps, remove A, and choose the cabinet that was M. It can roll straight out, and that one step is the plan without the removal. With it, there are 74 steps.

### Bug 5: an arrow key can move a cabinet the opposite way

**Input.** In a room of 400 by 400, a cabinet of 64 by 64 is at 0, 100, flush with the west wall. Pick it under Draw, and press the left arrow key.

**Right.** It stays where it is. Help calls that key "Nudge it west".

**The page** moves it 8 cm east, and further presses don't bring it back.

### For the owner to decide

README.md names the first three as gaps.

- **With the room for a person at 0, nothing is moved aside to let a parked cabinet home.** The room is 400 by 400, with a 100 door that starts at 0 and a wall of 320 by 200 at 80, 0. A is 76 by 76 and 300 kg, at 2, 2, and B is 60 by 60 and 120 kg, at 10, 120. The margin is 0. Tick step 3, and draw a forgotten rack of 60 by 80 at 10, 190. B "won't be put back, since no way back was found", and there's no "Search for longer". With a person of 40, the page moves the rack aside and finishes in four steps. The cellar and the barn start with 0.
- **With it at 0, the search for a way out can be worse too,** though any plan for 40 would do.
  - The room is 180 by 210, with a 90 door that starts at 70, and the margin is 0. A is 60 by 76 at 120, 10; B is 60 by 80 at 0, 20; C is 76 by 76 at 104, 90; and D is 60 by 76 at 30, 130. They weigh 150, 300, 150 and 500 kg. With 0 there "seems to be nowhere to park", even after a longer search. With 40 there's a plan of 13 steps.
  - The room is 480 by 1100, with a 100 door that starts at 190. Ten rows of eight cabinets, each 60 by 70 and 150 kg, are packed against the north wall, and the fifth in the back row is wanted. With 0 and 0, the plan has 166 steps and moves 16 others. With 40 and 5, it has 39 and moves 9.
- **Correcting a parked cabinet's size can leave it with no way back.** In the society's store, tick step 14, and change the TU16's depth from 76 to 81. Its home is now 1 cm into the east wall, and the page says only that no way back was found. The same change before the first tick gives a whole plan.
- **The browser's own Print prints a preview as if it were the room.** In the society's store, click step 8 in the list, and print without using the Rooms menu. The drawing has five cabinets already parked, above a list that starts at step 1, and nothing says that it's a preview.
- **Stretching a weak spot by its south-east corner moves the opposite corner.** One that's at 105, 155 goes to 110, 160, so 5 cm of weak floor on each of two sides is no longer marked.

### Tried, with nothing found

- 327 replans partway through a job, after a pin, a helper leaving, "Keep it where it now stands", or correcting one or two parked cabinets by up to 8 cm each way. No cabinet that was in its place was left out, and no correction lost the way back.
- 218 small rooms, each at five settings of the person and the margin. The margin never cost a plan or moved another cabinet.
- Rooms with a known answer, with a person of 40: corridors with up to 18 recesses, and solid blocks of up to 100 cabinets. Each plan moved just the cabinets that it had to.
- A helper leaving halfway through plans of up to 245 steps, which was answered within 6 seconds. A room of 20 m each way, with 100 cabinets and 150 pillars all off the grid, took 12.
- Replanning once the site can't be reached, printing 111 steps to a PDF in dark mode, scrolling a list of 100 cabinets, and sizes and weights with a decimal point.
