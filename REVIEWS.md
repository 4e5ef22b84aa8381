# Reviews

## 2027-01-08, of 566a343
Places are in millimeters, and passes run in steps of 50 ms.

### What I tried
- 60 random sessions with every tool, Undo and Wipe, among working walkers, with 2,727 stones picked
  up. Nothing panicked, the work always stopped, and no old stone was carried on. The advice and the
  previews always agreed with the click.
- The 16,859 pieces that those left, against geometry of my own. None overlapped, tipped, or lacked a
  support or a side.
- Passes 0 to 99 left alone, odd outlines, and a full plot that was built, stripped and built again.
- The built page in Chromium, by mouse, finger and keys: double clicks, a change of tool in a stroke,
  keys under the dialog, long scribbles, odd numbers after `?pass=`, a reload, and small windows.
  In a test's tab, I took pictures, and took the GPU away.

### Bugs, worst first
**1. In a small window, pressing Take down wipes the outline.** Open `/?pass=3` at 320 by 454, as on a
small phone with its browser's bars, and press the middle of Take down.
- It should choose that tool. README.md says that the tools fit a phone.
- Stone and Take down lie under Undo and Wipe, and can hardly be seen. The press wiped the outline, and
  one on Stone lands on Undo. Take down's middle is also under Wipe at 360 by 400, and under Undo at
  412 by 420, as on half of a phone's screen.

**2. A walker leaves a better seat to put their stone under one that's already set.** Leave pass 40
alone until 377 s, and point at (7760, 1876).
- Stone 182 should go to (9110, 1907), where it scores 45 and was already being tried. SPEC.md has
  stones tried against the current top surface, and README.md says that they're set from above.
- Its seat at (7760, 1876) scored 11, with gaps 4, until stone 136 covered the whole of it at 368 s.
  That raised it to 50, with gaps 48, the most there can be, though the gaps below and beside it were
  the same. The walker went over, and set the stone in the covered hole. Its story says "gaps 48 good"
  and "The best of 42 seats."
- Let the work stop, and click it with Take down. A walker lifts it while 136 still lies above all of
  it, unmarked. README.md says that they lift only a stone that no other lies above.
- A stone went under an earlier one for over 100 mm on 1 of passes 0 to 99, and in 7 of the 60 sessions.

**3. The toolbar hides the heap on a small phone.** Open `/?pass=3` at 568 by 320.
- README.md says that the toolbar is clear of the heap.
- The middles of all 16 stones are under it, so a press there doesn't reach the stone. It covers 15 of
  them at 320 by 490, and 6 at 375 by 553.

**4. After a change of tool in a keyboard stroke, Enter doesn't pick a stone up.** Open `/?pass=7` at
1120 by 700. Press W, Tab, Shift+Left 36 times and Shift+Down 19 times, and then 7, Space, 6 and Enter.
- The advice says "Click to pick this stone up", and README.md says that one press does so.
- Nothing is picked up until a second Enter.

### For the owner to decide
README.md names these gaps. I tried each.
- A reload loses all the work, without asking, though New does ask.
- Later weight isn't counted. On an empty pass with seed 3, sketch through (3000, 0), (5500, 3400),
  (7500, 3400) and (4500, 0). The tower reaches 2.4 m past its foot, and its center of weight as a
  whole is 365 mm past it.
- A missing roof can be called finished. On such a pass, sketch at y = 1900 from x = 2500 to 7500, and
  draw an Opening at y = 1500 from 4000 to 6000. The wall ends in two halves, and the advice is
  "Little more will fit."
- Stripping a full plot leaves 526 stones in a heap that can show 67.

It doesn't name these.
- A Shelter that's placed on stonework marks nothing. At x = 4150 on finished pass 3, its doorway stays
  walled up.
- With over 16 new stones in the heap, as on finished pass 3, a click on the turf takes one from the
  heap, though the advice offers "a new one out of the turf".
- Zooming by the wheel or a trackpad, with the button held on a set stone, doesn't cancel picking it
  up, as a pinch on a touch screen does.
- An outline that's too thin for any stone, such as a line from (5000, 0) to (5100, 2000) on an empty
  pass, gets the advice "Take some stones down there", with none set.

## 2027-01-08, a second review, of 34b05f4
The code is the same, so the four bugs above still stand, and the numbers go on from them. "The wall"
is a sketch at y = 2500 from x = 2500 to 7500, on an empty pass with seed 3. It stops with 183 stones.

### What I tried
- Strokes as a hand draws them: loops that overshoot or fall short, lines that are gone over twice,
  low lines, and arches whose feet miss the ground. Also an arcade, a window over a door, designs that
  overlap or run off the plot, and changing my mind after a doorway was roofed.
- The built page in Chromium, with no GPU, against a native build. Their tallies agreed on 40 passes
  left alone, and after each of 180 random strokes and Undos in 12 sessions.
- 80 hours of one pass's time on that page, at 10×, with 31,465 stones brought. There was no error,
  and it ended with 18 MB of script memory, and 0.4 ms for a frame without its drawing.
- Fires on passes 100 to 199, which each ended with just one, and the counts of seats in 1,264 stories.
- Shortcuts before anything has the focus and after the dialog, the dialog opening in a stroke, strokes
  that run onto the panels, a resize under the crosshair, and the story in 13 sizes of window.
  I took pictures by day and by night in a test's tab.

### Bugs, worst first
**5. A window whose loop overshoots its start is cut down to the ground.** On the finished wall, draw an
Opening through (4700, 1700), (5300, 1700), (5300, 1200), (4700, 1200), (4700, 1700) and (5050, 1700).
- It should be the same window as without the last point, which marks 48 stones. The advice says to draw
  "a loop for a window", and this loop is closed, with no part below y = 1200.
- It marks 117, and cuts a slot 350 mm wide from the sill to the ground. The walkers strip the wall to
  its foot, and build it again with that slot. Stray chalk lines are left in the opening.
- A round one does it too. Draw a circle of radius 350 about (5000, 1700), counterclockwise from 45°.
  One turn marks 45 stones, and a sixth of a turn more marks 148.
- The preview does show the larger count, but the slot is in the same red as the edges of all those
  stones, and is hard to see.

**6. A shape that's gone over twice in one stroke isn't built.** On an empty pass with seed 3, sketch
through (3000, 0), (4000, 1500) and (5000, 0), and back through (4000, 1600) to (2900, 0).
- It should be a cairn. README.md says to sketch a line or a shape, and the walkers build up to it. The
  first three points alone get 22 stones, and all five get 33 if the feet are at y = 300.
- The outline is only the sliver between the two lines. No stone is set, and after 54 s the advice is
  "Little more will fit." Going back over exactly the same points gives no outline at all.
- So it is with a doorway. On the finished wall, an Opening through (4600, 0), (4600, 1700),
  (5400, 1700) and (5400, 0) marks 148 stones. If it goes on back through (5430, 1730), (4570, 1730) and
  (4570, 0), it marks none, and no door is made.

**7. In a low, narrow window, a stone's story runs off the screen.** Open `/?pass=3` at 360 by 400, as on
half of a phone's screen, and point at (4150, 100).
- README.md says that a story fits a phone.
- The card lies from 286 to 496 px, so about two thirds of it is cut off, and the page doesn't scroll.
  It's in the same place at 320 by 454, 412 by 420 and 480 by 320.

**8. After a resize, the keys act on another stone than the one that's shown.** Open `/?pass=3` at 1120
by 700. Press Tab, 7, Down 9 times and Left 10 times, and widen the window to 1600. Press Enter twice.
- A click should mark what its preview showed, and README.md says that the advice agrees with the click.
- Until the first Enter, it has the story of Pavel's stone, and "This would mark 5 stones." It then goes
  over to Farid's, and marks 7.
- With the Stone tool, there's no second press to warn you. Open `/?pass=7` at 1120 by 700. Press W, Tab,
  6, Shift+Left 36 times and Shift+Down 19 times, and narrow the window to 560. The advice is "Click to
  pick this stone up", and Enter picks nothing up.

**9. A sketch just off the plot uses up an Undo.** Wipe, place a Wall at x = 5000, sketch at y = 1000 from
x = 10100 to 10500, and press Undo.
- The sketch adds nothing to the outline, and README.md says that a stroke that changes nothing is no
  step. So the Wall should go.
- Nothing is seen to happen until a second Undo.

### For the owner to decide
README.md says that a hole under other stones stays open, and isn't counted as a breach.
- So a roofed doorway can't be walled up, and the page doesn't say why. On finished pass 3, place a Wall
  at x = 8000. Or cut a door in the wall, at y = 1700 from x = 4600 to 5400, let it be roofed, and Undo.
  The doorway is within the outline, yet stays empty with its fire lit, and Sketch's advice is "Little
  more will fit." In the second case, 33 old stones are left in the heap.

It doesn't name these.
- Anything below y = 250 counts as the ground. A sketch from x = 3000 to 7000 gets 13 stones at y = 260,
  and at y = 240 it's ignored without a word.
- A tall arch has to come down that far, but a squat one needn't. Before the wall is built, draw an
  Opening 800 mm wide with both feet at y = 300. It's a doorway if its top is at 1700, and a window with
  a sill and no fire if it's at 2000.
- On a touch screen, a story goes as soon as the finger lifts, so a tap only flashes it.
- Z undoes, but Ctrl+Z does nothing.
- "The best of 36 seats" counts seats that the rules refuse by the time the stone is set. On pass 0,
  stone 186 at (8650, 2185) says so, and 8 were allowed. Over passes 0 to 9, the counts are 3% too high.
