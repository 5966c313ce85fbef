# Reviews

## 2027-01-09, after Flip and Copy

I drove the built page in a real Chromium, by mouse, keys and touch.

- About 2,400 random steps with every tool. Flip, Copy, Undo and Redo were checked against a plain
  model, and the picture against a reload. None differed, and nothing panicked.
- A flipped reflection against its mirror image, the slider across a tie and at its limits, both
  buttons in the middle of a drag, and a window 390 pixels wide.
- Two tabs, a killed browser, a full store, 60 copies of a bent wall, and two banks of 1,000
  strokes.

I found three bugs, and none is in Flip or Copy themselves. Each case begins on an empty canal, with
the Medium nib.

### 1. Clearing a sample that's just as it first was can destroy the kept sketch

1. Draw a block from (100, 150) to (450, 420). Press Empty canal, and then Show the sample.
2. Select the Gondola. Press Copy, and then Remove. The picture and the list are now exactly as they
   first were.
3. Press Empty canal, reload, and press Bring back last sketch.

**Right:** the block comes back. README.md says that the sample is untouched "if it's just as it
first was", and that clearing it then leaves the kept sketch alone.

**Seen:** the sample comes back, and the block is gone for good, with no warning.

The same happens if step 2 is to draw a line from (500, 700) to (560, 700) and erase it. The block
survives if step 2 is Copy and Undo, two flips, a move there and back, or drawing a line on the Rose
palace and erasing it. Nothing on the page tells these apart.

### 2. A window in a wide house joins the narrower arch in front of it

1. With the Pen, draw a house through (520, 380), (520, 280), (680, 280) and (680, 380).
2. Draw its wing through (680, 280), (1100, 280) and (1100, 380), which joins it.
3. Draw a near arch through (420, 600), (420, 180), (780, 180) and (780, 600), which stands apart.
4. Draw a Blue block from (580, 310) to (620, 340), as a window in the house.

**Right:** the window joins the house, and is reflected at (600, 440), as it is without step 2.
README.md says that a window "joins the innermost" outline.

**Seen:** it joins the arch, whose waterline is 603. It has no reflection at (600, 440), and it
leaves the house when the arch is dragged. Keep it apart and then Join them gives it to the arch
again.

### 3. Erasing a rope gives one house's window to the other, if a line was set by hand

1. With the Pen, draw a house through (100, 420), (100, 250), (300, 250) and (300, 420). Add a roof
   through (100, 250), (200, 180) and (300, 250), and a spire from (200, 180) to (200, 150).
2. Draw a second house through (600, 420), (600, 250), (800, 250) and (800, 420). With Waterline,
   drag from (700, 423) to (700, 450).
3. Draw a Blue block from (680, 380) to (720, 415), which joins the second house.
4. Draw a rope from (300, 280) to (600, 280), and erase it at (450, 280).

**Right:** houses of 3 and 2 strokes. README.md says that a window stays with its outline "if
erasing splits the object".

**Seen:** houses of 4 strokes and 1. When the second house is dragged away, its window stays behind,
as part of the first.

### For the owner to decide

These look deliberate, but could hurt. I saw each of them.

- **Should Undo stop after 200 steps?** README.md says that it lasts until a reload or another tab's
  change, and gives no limit. After a Copy and 200 flips, the Copy couldn't be undone.
- **Should Empty canal warn before it drops the kept sketch?** Clear a long drawing, draw one block,
  clear that and reload, and the long drawing is gone.
- **Should a stroke on a copy be able to take in the original?** Copy a pole, and draw a crossbar on
  the copy that reaches the first. All three become one object, and Keep it apart takes the bar off
  both. README.md allows it, but the ticket says that what's done to one "leaves the other alone".
- **Should Empty canal make room when the store is full?** Five copies of an object of 1,000 long
  strokes fill it. The cleared sketch is still kept, so a new drawing of one block can't be saved
  either, and a reload loses it. The page does say that it couldn't save, but not what to do.
