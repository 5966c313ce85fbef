# Reviews

Bugs 1 to 5 have since been fixed. The owner has left bugs 6 to 8 and the questions as they are for
now, and README.md gives them as limits.

## 2027-01-09, after Flip and Copy

I drove the built page in a real Chromium, by mouse, keys and touch.

- About 2,400 random steps with every tool. Flip, Copy, Undo and Redo were checked against a plain
  model, and the picture against a reload. None differed, and nothing panicked.
- A flipped reflection against its mirror image, the slider across a tie and at its limits, both
  buttons in the middle of a drag, and a window 390 pixels wide.
- Two tabs, a killed browser, a full store, 60 copies of a bent wall, and two banks of 1,000
  strokes.

I found three bugs, and none is in Flip or Copy themselves. Each case begins on an empty canal, with
the Medium nib.

### 1. Clearing a sample that's just as it first was can destroy the kept sketch

1. Draw a block from (100, 150) to (450, 420). Press Empty canal, and then Show the sample.
2. Select the Gondola. Press Copy, and then Remove. The picture and the list are now exactly as they
   first were.
3. Press Empty canal, reload, and press Bring back last sketch.

**Right:** the block comes back. README.md says that the sample is untouched "if it's just as it
first was", and that clearing it then leaves the kept sketch alone.

**Seen:** the sample comes back, and the block is gone for good, with no warning.

The same happens if step 2 is to draw a line from (500, 700) to (560, 700) and erase it. The block
survives if step 2 is Copy and Undo, two flips, a move there and back, or drawing a line on the Rose
palace and erasing it. Nothing on the page tells these apart.

### 2. A window in a wide house joins the narrower arch in front of it

1. With the Pen, draw a house through (520, 380), (520, 280), (680, 280) and (680, 380).
2. Draw its wing through (680, 280), (1100, 280) and (1100, 380), which joins it.
3. Draw a near arch through (420, 600), (420, 180), (780, 180) and (780, 600), which stands apart.
4. Draw a Blue block from (580, 310) to (620, 340), as a window in the house.

**Right:** the window joins the house, and is reflected at (600, 440), as it is without step 2.
README.md says that a window "joins the innermost" outline.

**Seen:** it joins the arch, whose waterline is 603. It has no reflection at (600, 440), and it
leaves the house when the arch is dragged. Keep it apart and then Join them gives it to the arch
again.

### 3. Erasing a rope gives one house's window to the other, if a line was set by hand

1. With the Pen, draw a house through (100, 420), (100, 250), (300, 250) and (300, 420). Add a roof
   through (100, 250), (200, 180) and (300, 250), and a spire from (200, 180) to (200, 150).
2. Draw a second house through (600, 420), (600, 250), (800, 250) and (800, 420). With Waterline,
   drag from (700, 423) to (700, 450).
3. Draw a Blue block from (680, 380) to (720, 415), which joins the second house.
4. Draw a rope from (300, 280) to (600, 280), and erase it at (450, 280).

**Right:** houses of 3 and 2 strokes. README.md says that a window stays with its outline "if
erasing splits the object".

**Seen:** houses of 4 strokes and 1. When the second house is dragged away, its window stays behind,
as part of the first.

### For the owner to decide

These look deliberate, but could hurt. I saw each of them.

- **Should Undo stop after 200 steps?** README.md says that it lasts until a reload or another tab's
  change, and gives no limit. After a Copy and 200 flips, the Copy couldn't be undone.
- **Should Empty canal warn before it drops the kept sketch?** Clear a long drawing, draw one block,
  clear that and reload, and the long drawing is gone.
- **Should a stroke on a copy be able to take in the original?** Copy a pole, and draw a crossbar on
  the copy that reaches the first. All three become one object, and Keep it apart takes the bar off
  both. README.md allows it, but the ticket says that what's done to one "leaves the other alone".
- **Should Empty canal make room when the store is full?** Five copies of an object of 1,000 long
  strokes fill it. The cleared sketch is still kept, so a new drawing of one block can't be saved
  either, and a reload loses it. The page does say that it couldn't save, but not what to do.

## 2027-01-09, a second look

I drove the same page in a real Chromium, and looked where the review above didn't.

- The picture against a plain model, at about 110,000 points in 40 calm scenes with a quay and five
  hand-set lines that cross. They agreed, but for a blend in one column where two lines cross.
- Drawing a rope and erasing it, between all 55 pairs of the sample's objects and 40 pairs of houses
  with guessed lines. Every stroke ended up with the same others as before.
- 1,000 separate objects, 40,000 points of scribble, 100 quays and 1,000 lamps. The lamps were the
  slowest, at a quarter of a second for each move of the pointer.
- Pressing a button again without moving, the keys wherever the focus is, a slide that reorders the
  list, a second finger, windows from 320 pixels wide up, and high contrast.
- Coming back by the Back button, storage that's blocked or cut short, and a lost graphics process.

I found five more bugs. The first loses work, and the last two are small. Each case begins on an
empty canal with the Medium nib, in a window of 1500 by 950, unless it says otherwise.

### 4. Redo moves from under the pointer, and the next click loses the drawing

1. Draw a block from (100, 150) to (450, 420), and press Empty canal.
2. Draw a block from (600, 200) to (800, 420), and a line from (900, 400) to (900, 600).
3. Press Undo three times, to look at the first block.
4. Point at Redo, 16 pixels from its right edge, and click twice without moving the mouse.

**Right:** two steps are redone, and a third click finishes the drawing from step 2. README.md says
that Undo and Redo go through Empty canal like any other step.

**Seen:** the first click empties the sheet, and Undo and Redo jump 30 pixels to the left. So the
second lands on Show the sample, and Redo is disabled. The drawing from step 2 is gone for good,
since neither Undo nor Bring back last sketch has it.

Undo does the same. Draw two blocks, and keep clicking 16 pixels from its right edge. Once the sheet
is empty the pointer is on Redo, so the first block comes and goes for ever. At a phone's width the
buttons stay put.

### 5. The picture stays broken after the browser's graphics restart

A browser wipes its canvases when its graphics process restarts, as after a driver's reset. I ran
Chromium with `--enable-gpu --use-angle=swiftshader --enable-unsafe-swiftshader
--ignore-gpu-blocklist --enable-gpu-rasterization`.

1. Open the sample, in a window of 1280 by 800 with two device pixels to each.
2. Send DevTools' command `Browser.crashGpuProcess`, and wait ten seconds.
3. Choose Night, and draw a line from (900, 600) to (900, 700).

**Right:** the picture is as it was, since the browser gives the canvas back and the sketch is whole.

**Seen:** after step 2 there's only water, with reflections of things that aren't there. The objects
and the land come back at the next stroke, and the sky at a change of light. But the picture stays
shrunk to 61%, in the top left corner, so the new line shows far from the pointer. Nothing says
what's wrong. A reload mends it, at the cost of Undo.

### 6. Erasing a mooring rope gives the gondola the pole's name

1. On the sample, draw a line from (278, 520) to (460, 535), which ties the Gondola to the Blue pole.
2. Erase it at (370, 528).

**Right:** the pole is still Blue pole, and the gondola is Gondola, or at least has a new name.

**Seen:** the gondola is listed as Blue pole, and the pole as Sketch 11. That's saved, and there's no
way to rename either.

### 7. Escape doesn't give up a stroke that's drawn with Shift

Hold Shift, drag the Pen from (600, 500) to (700, 500), press Escape, and then let go of the mouse
and of Shift.

**Right:** nothing is drawn, as without Shift. README.md says that "Escape gives up a gesture".

**Seen:** the stroke is drawn and saved.

### 8. The paints are blank in high contrast

Open the page with forced colors, as in a Windows contrast theme. I used Chromium's emulation.

**Right:** each paint shows its color, and each nib its size, since that's all there is to pick by.

**Seen:** all but the chosen paint are the same white circle, and all but the chosen nib are empty.

### For the owner to decide

README.md allows these, or doesn't say. I saw each of them.

- **Should a stripe on a pole be able to join the palace behind it?** Draw a block from (300, 100) to
  (800, 420), a pole as a block from (540, 300) to (560, 600), and a line from (534, 340) to
  (566, 340). It overshoots the pole by 6 pixels, joins the palace, and is hidden behind the pole.
  Keep it apart leaves it hidden, and the pole is never offered.
- **Should a lamp that's painted over still make a streak?** Hang one on a wall, and cover it with a
  block. The wall is blank, but the streak stays.
- **Should the page say so when it can't read the saved sketch?** I cut the saved text short by
  hand. The page opened on the sample, as on a first visit, with no word of it. The damaged text is
  set aside in the browser's storage, but nothing on the page leads to it.
