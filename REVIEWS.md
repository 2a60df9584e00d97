# Reviews

## 2027-01-09, at 9d06d21

Two bugs, both seen on the built page in Chromium. Lengths are in cm, and "at 170, 340" is from the west wall and then the north wall.

### Bug 1: correcting a parked cabinet can lose its home, and the page says that all is back

**Input.** The room is 400 by 400, with an 80 door in the south wall that starts at 160. A is wanted, and is 76 by 76 and 300 kg, at 162, 20. B is 60 by 60 and 120 kg, at 170, 340. Both have wheels, there are 3 helpers, and the person and the margin are 0. The plan rolls B 70 west, takes A out and rolls B back. Tick steps 1 and 2. Then pick B under Draw, and correct where it's parked in either of these ways:

- It's really at 240, 340, east of the door. Press the right arrow key 14 times.
- It's really at 170, 200. Type 170 in "From west wall", and then 200 in "From north wall".

**Right.** One step is left: "Roll 70 cm west, back in place", or "Roll 140 cm south, back in place". README.md says that everything is put back as long as a corrected cabinet can be pushed to where the ticks left it, and B can. The page does give those steps if 240 is typed, or if the two fields are filled in the other order.

**The page** has no steps, and says "A is out, and the rest are in their places", also after a reload. B is 70 or 140 cm from where it belongs, and nothing shows where that was. The only notice is the usual one that the ticks are cleared. Both corrections pass through B's home on the way.

### Bug 2: late in a long job, a replan takes out cabinets that are already back

**Input.** The room is 500 by 400, with a 90 door in the south wall that starts at 0. There are 3 helpers, a person is 40 and the margin 5. Each cabinet is 60 by 70 and 150 kg, on wheels, at 10 + 70 × column, 5 + 80 × row, counting from 0. A is wanted, and the others are added in reading order.

    B C D E . F A
    . G H I J K L
    M . N O P Q R
    . . S T U V W
    . . . X . Y Z

The plan has 111 steps. Tick step 110, which leaves only "N: Roll 60 cm east, back in place". Then do either of these:

- Under Draw, remove B, which the plan never moves.
- Click M, and choose "Get this one out".

**Right.** With B removed, the same one step. With M chosen, two steps, which is what the page gives for the same drawing with no ticks. SPEC.md asks to move few of the others, and here only N is out of its place.

**The page** lists 88 steps with B removed, and 74 with M chosen. Each plan moves 13 cabinets, most of them out of their places and back for nothing. "Search for longer" gets 1 and 2, but the page only says that a shorter plan may exist, as it does for any plan that moves another cabinet. Of 28 generated rooms whose plans had 35 steps or more, removing an untouched cabinet before the last step did this in 9, leaving 21 to 191 steps. The three examples didn't show it.

A removal can also throw away a good plan before the first tick. In the same room with the rows `..xxxxA`, `.x.xxxx`, `xx..x.x`, `xxxx.x.` and `..xxxx.`, the plan has 23 steps and moves 6 others, but not B. Remove B, and it has 57 steps and moves 8.

### For the owner to decide

README.md names the first three, so they look deliberate.

- **Paired cabinets can scrape past each other with no tight mark.** In the cellar with 6 helpers and its margin of 5, steps 12 and 13 are a pair, and neither is tight. If step 13's team starts first, it drags the Honeywell 316 along the HP 3000 with 0 cm to spare.
- **The walk that's drawn can cross the other team's path.** In the society's store, tick step 1. The walk for step 2 runs across the floor that its partner, step 3, rolls the Argus 700 over.
- **Cabinets of an odd size can't be drawn side by side as measured.** Two that are 61 wide (24 inches), at 0 and at 61, are called overlapping, so there's no plan until one is shifted. In a room 400 wide, one that's typed at 339, flush with the east wall, goes to 338.
- **A new size keeps a cabinet's centre, and not its typed position.** One that's 61 wide at 200 is at 191 once its width is corrected to 80.
- **Enlarging the room can delete the cabinet that has left.** In bug 1's room, tick step 2 and change 400 north to south to 410. A is gone and B becomes A, and the notice speaks only of the ticks. Undo is the only way back.
- **A drawing that's zoomed in prints zoomed in,** so the printed steps name letters that aren't on the paper.

### Tried, with nothing found

- The page's words and marks for 117 plans in random rooms, followed by a separate program: 1,245 steps, 238 tight marks and 196 pairs. It checked collisions, loads, pins, helpers, gaps and that all ends up back. It didn't check people's walks, and looked for missed pairs only with the person at 0.
- 1,500 random sessions of 25 ticks, unticks, edits and replans, run on the rules and the search without the page. There was no panic, no proposed plan that broke a rule, no step without a walk to draw, and no save that didn't read back.
- Twelve rooms of 94 to 100 cabinets, up to 20 m each way, with a person of up to 100 and a margin of up to 30. Each had its answer within about 6 seconds.
- Two tabs, replacing a room and undoing that, full storage, refused numbers, a field left half entered, odd names, and shortcuts behind a dialog or a menu.
