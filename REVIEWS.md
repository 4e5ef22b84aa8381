# Reviews

## 2027-01-08, of 566a343
Places are in millimeters, and passes run in steps of 50 ms.

### What I tried
- 60 random sessions with every tool, Undo and Wipe, among working walkers, with 2,727 stones picked
  up. Nothing panicked, the work always stopped, and no old stone was carried on. The advice and the
  previews always agreed with the click.
- The 16,859 pieces that those left, against geometry of my own. None overlapped, tipped, or lacked a
  support or a side.
- Passes 0 to 99 left alone, odd outlines, and a full plot that was built, stripped and built again.
- The built page in Chromium, by mouse, finger and keys: double clicks, a change of tool in a stroke,
  keys under the dialog, long scribbles, odd numbers after `?pass=`, a reload, and small windows.
  In a test's tab, I took pictures, and took the GPU away.

### Bugs, worst first
**1. In a small window, pressing Take down wipes the outline.** Open `/?pass=3` at 320 by 454, as on a
small phone with its browser's bars, and press the middle of Take down.
- It should choose that tool. README.md says that the tools fit a phone.
- Stone and Take down lie under Undo and Wipe, and can hardly be seen. The press wiped the outline, and
  one on Stone lands on Undo. Take down's middle is also under Wipe at 360 by 400, and under Undo at
  412 by 420, as on half of a phone's screen.

**2. A walker leaves a better seat to put their stone under one that's already set.** Leave pass 40
alone until 377 s, and point at (7760, 1876).
- Stone 182 should go to (9110, 1907), where it scores 45 and was already being tried. SPEC.md has
  stones tried against the current top surface, and README.md says that they're set from above.
- Its seat at (7760, 1876) scored 11, with gaps 4, until stone 136 covered the whole of it at 368 s.
  That raised it to 50, with gaps 48, the most there can be, though the gaps below and beside it were
  the same. The walker went over, and set the stone in the covered hole. Its story says "gaps 48 good"
  and "The best of 42 seats."
- Let the work stop, and click it with Take down. A walker lifts it while 136 still lies above all of
  it, unmarked. README.md says that they lift only a stone that no other lies above.
- A stone went under an earlier one for over 100 mm on 1 of passes 0 to 99, and in 7 of the 60 sessions.

**3. The toolbar hides the heap on a small phone.** Open `/?pass=3` at 568 by 320.
- README.md says that the toolbar is clear of the heap.
- The middles of all 16 stones are under it, so a press there doesn't reach the stone. It covers 15 of
  them at 320 by 490, and 6 at 375 by 553.

**4. After a change of tool in a keyboard stroke, Enter doesn't pick a stone up.** Open `/?pass=7` at
1120 by 700. Press W, Tab, Shift+Left 36 times and Shift+Down 19 times, and then 7, Space, 6 and Enter.
- The advice says "Click to pick this stone up", and README.md says that one press does so.
- Nothing is picked up until a second Enter.

### For the owner to decide
README.md names these gaps. I tried each.
- A reload loses all the work, without asking, though New does ask.
- Later weight isn't counted. On an empty pass with seed 3, sketch through (3000, 0), (5500, 3400),
  (7500, 3400) and (4500, 0). The tower reaches 2.4 m past its foot, and its center of weight as a
  whole is 365 mm past it.
- A missing roof can be called finished. On such a pass, sketch at y = 1900 from x = 2500 to 7500, and
  draw an Opening at y = 1500 from 4000 to 6000. The wall ends in two halves, and the advice is
  "Little more will fit."
- Stripping a full plot leaves 526 stones in a heap that can show 67.

It doesn't name these.
- A Shelter that's placed on stonework marks nothing. At x = 4150 on finished pass 3, its doorway stays
  walled up.
- With over 16 new stones in the heap, as on finished pass 3, a click on the turf takes one from the
  heap, though the advice offers "a new one out of the turf".
- Zooming by the wheel or a trackpad, with the button held on a set stone, doesn't cancel picking it
  up, as a pinch on a touch screen does.
- An outline that's too thin for any stone, such as a line from (5000, 0) to (5100, 2000) on an empty
  pass, gets the advice "Take some stones down there", with none set.
