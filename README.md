# Canal Reflection Pen

Sketch a canal, and everything that you draw gets its own rippling reflection, measured from the
place where it meets the water. Lamps stretch into streaks, and a gondola that you drag sends a wake
through it all.

It's a web page written in Stet, whose pages are experimental. It has been tried only in Chromium.

    stet run --watch    # serves it at http://127.0.0.1:8080, and needs Node 22.15 or later
    stet test           # runs the tests, many of them in Chromium
    stet test --scripts # also runs test/, which restarts the graphics of a Chromium of its own
    stet prove          # proves the claims
    stet release        # writes the site to site/dist

## Using it

It opens on a sample of Venice. Draw on that, or press **Empty canal**.

| Tool | Key | What it does |
|-|-|-|
| Pen, Shape, Block | P, S, B | Draws a line, a filled outline or a filled rectangle |
| Lamp | L | Hangs a lamp, or a string of them if you drag |
| Land | Q | Marks the area that you draw round as a quay |
| Move | M | Drags an object, which makes a wake |
| Waterline | W | Shows every waterline. Drag one, or a point of the selected one, to set it by hand |
| Erase | E | Takes whole strokes, or land if the sweep met no stroke |

The arrow keys move the selected object, Delete removes it, Escape gives up a gesture, and Ctrl+Z
undoes. A run of slides or arrow keys is one step to undo, until a second's pause. Nothing else
changes the scene while a gesture is under way. Drawing itself needs a mouse, a pen or a finger, and
the keyboard has no cursor. A touch that's interrupted gives up its stroke, since it's often a palm.
The list is always in order of each waterline's lowest row, so it may reorder during a slide.
Undo and Redo stay just where they are in the window, whatever is on the sheet or kept. For that, a
narrow window can always scroll a little.

You can choose the time of day, where Gold paint stays lit at night, set the breeze, and hold the
water still. **Save picture** downloads the moment as a PNG of 2400 by 1500. The sketch and the
weather are kept in the browser, and the sketch outlasts a crash. If another tab has changed the
sketch, this one shows that, and gives up any change that it had in hand. If the browser's graphics
restart, the whole picture comes back by itself.

**Empty canal** doesn't ask first. It keeps the sketch that it clears, with its objects, waterlines
and land, in place of any that was kept before. That's saved with the sheet, so it too outlasts a
reload or a crash, is the same in every tab, and counts toward the browser's 5 MB or so.

- Clearing the untouched sample keeps nothing, and leaves the kept sketch alone. The sample is
  untouched whenever it has just the objects, strokes, names, waterlines and land that it first had,
  however it came back to that. The order of drawing counts only where an object's strokes touch. A
  line that's set by hand is a change, even on the row that was guessed.
- While a sketch is kept, **Bring back last sketch** swaps it with the one on the sheet. If the
  sheet was empty, or was the untouched sample, none is then kept.
- Each is one step to undo, and Undo and Redo put back both the sheet and what was kept. Undo lasts
  until the page is reloaded, or another tab changes the sketch.
- Whenever Undo, Redo or a button replaces the whole sketch, nothing is selected, in any tab. Within
  a sketch, a selected object that goes is selected again if Undo or Redo brings it back.

## Flip and Copy

The selected object has these two buttons in the list. Neither joins objects or splits one, whatever
comes to touch, and neither makes a wake. Each is one step to undo, unless it changes nothing.

**Flip** turns the object over where it stands. Its leftmost and rightmost drawn points trade
columns, and everything keeps its row. It keeps its name, its paints and the order of its strokes.

- Its waterline turns over with it. One that was set by hand stays so, and a guess is still a guess.
- A second Flip gives back exactly the sketch that there was.
- It changes nothing if every stroke, and any hand-set line, would land on itself point for point,
  as a plain block or an upright pole does. Two windows that trade places are a change.

**Copy** makes a second object 40 pixels to the right. If a drawn point would then be off the sheet,
it goes 40 to the left, or else in the same place.

- The copy is named as any new object is, counts as the last one begun, and becomes the selected one.
- It has its own copy of a line that was set by hand, whose points may be carried off the sheet.
- From then on they're two ordinary objects. So a stroke across both joins just one if they overlap,
  and otherwise may join them together.

## Waterlines

A waterline runs straight from point to point, left to right, within rows 310 to 750, and level
beyond its ends. Each column of an object is mirrored in the row that the line passes through there.
Sunken ink, which shows faintly, and a lamp's streak are measured in their own column too, and a
wake starts from the line under the object's middle.

**Nearness goes by column.** In each, the object whose line is lower there is nearer, and it and its
reflection cover the other. On a tie, the one that was begun later is in front. Move and Erase pick
what shows. A quay's wall is reflected just below its edge, which counts as its waterline, and an
object wins a tie with it.

**The guess.** A building is an object with ink above the horizon in at least half the columns that
it has ink in. A string is stretched taut under its ink that's below the horizon, and the pieces
steeper than two down for one across are dropped. What's left is its waterline, to within 3 rows.
If that varies by 24 rows or less, or the object isn't a building, the guess is level. That's at its
lowest ink, leaving out a short, thin dip such as an oar, or at the horizon for a thing in the sky.
The guess is the same whichever way an object faces.

The guess has limits, and where it's wrong the line can be set by hand:

- A low wall, which is mostly below the horizon, isn't a building. It's guessed level, as a boat is.
- A string can't bend upward. It spans the steps in a row of houses that are one object, and the
  gap between two banks that a bridge has joined, so what's between hangs above its line.
- Whatever sticks out under a building, such as a step or a joined pole, pulls the string down. A
  tall thing that leans far over is taken for a wall.
- A foot that falls by 24 rows or less stays level, and one that's too steep is left out.
- Ink is measured a nib's radius straight below the pen's path, so the line shaves a little off a
  steep foot that's drawn with the Broad nib.

**By hand.** Each of these sets the line by hand, is one step to undo, and works with a finger.

- With the Waterline tool, the selected object's points can be dragged. A point stays on the water,
  and stops one column short of its neighbors. A level line's two are at its object's edges, unless
  its ink is under 40 pixels wide. Then it has none, and can only be shifted.
- Dragging the line elsewhere, or the slider, shifts all of it. The slider shows its lowest row.
  Where pieces share a line, a drag takes the selected one's.
- **Add a bend** puts a point in the middle of the widest piece, the leftmost on a tie. **Make
  level** flattens the line at its lowest row. Once a point has been dragged or added, the points
  stay where they were put, even if they're all on one row, until Make level.

A line that's set by hand travels with its object, sideways too, and there's no "guess again". Only
Undo takes it back. A shift or a move stops before any point would pass row 310 or 750. A point can
be carried off the side of the sheet, and comes back with its object. Objects whose lines differ in
any column, on the sheet or off it, are never joined, and each erased piece keeps the whole line.

Sketches from before lines could slope open with their hand-set lines as they were. The old page can
still read a new sketch, but it shows each hand-set line level at its lowest row, and saves it so.

## What the page decides

The brief leaves these open.

- **Marks that touch, or miss by 3 pixels, become one object.**
- **A window that's drawn inside an outline joins the innermost one.** The gaps are measured from
  the window's middle to each outline: straight left, right and up. One that's closer on all three
  sides is inside the other. Where neither is, the one whose three gaps add up to less takes the
  window, or on a tie the nearer. A mark that isn't 12 rows clear of an outline's waterline is a
  boat to that one, and not a window.
- **A window stays with its outline if erasing splits the object, and a boat comes loose** when its
  rope is erased. A mark is saved as the window or boat that it was drawn as, so a line that's set
  later changes neither. In a sketch that an older page saved, a mark inside an outline stays unless
  it's on the guessed water and the eraser took a stroke that touched it.
- **A stroke that crosses an object's waterline, and goes well on into the water, stands in front of
  it.** That's how a pole can overlap a palace. A stroke across objects that already overlap joins
  just one of them, and moving an object never joins it to another. Here and below, ink is measured
  against the line in that ink's own column.
- **A wide stroke can stand behind an object,** so a palace can be drawn after its pole. Its ink has
  to reach from above the horizon to below it, and be at least 100 pixels wide and twice as wide as
  the object. And the object, had it been one stroke that was drawn afterward, has to stand in front
  of it by the rule above.
- **Otherwise the order of drawing matters.** A far boat that's drawn under a near arch still joins
  it, and a window that's drawn before its outline stays apart.
- **The page can misjudge,** so the line under the picture says where the last stroke went, with
  a button that reverses it. **Join them** joins what the page would have guessed, or else just the
  object that's named. Holding Shift keeps a stroke apart from the start.
- **The lamps on a string are reflected, and its wire isn't.**

## Limits

- Undo goes back 200 steps.
- Empty canal drops the sketch that was kept without asking, and makes no room in a full store.
- A saved sketch that can't be read opens as the sample, with no message.
- A stroke can join a copy to its original, and a stripe that overshoots a pole can join the palace
  behind it.
- A lamp that's painted over still makes its streak.
- Erasing a rope doesn't always give each piece its old name.
- Escape doesn't give up a stroke while Shift is held.
- In high contrast, only the chosen paint and nib show.

## The rules, and how they're checked

The proofs are about what a given change does to a sketch, and about the water's pixels. These gaps
are shared by all the rules:

- It's only tested that each press, key and button asks for the right change to the right object,
  and that the page shows and saves the result. So are Undo, a reload, a full store, other tabs, and
  sketches that an older page saved. No test kills the browser, but one checks that the sketch is in
  the storage that Stet restores.
- What counts as touching, or as ink under the pointer, is only tested. So is all that the browser
  draws.
- The proofs don't rule out a panic, and say nothing of speed. Tests have each tool cross an object
  of 1,000 strokes, and flip and copy it, within a time limit.

**Every stroke belongs to exactly one object.** It's proved that:

- Each object is listed once, with just its own strokes, in the order they were drawn.
- Drawing adds just the one stroke, and merges no objects but those that it touches.
- No tool but the eraser loses a stroke. That takes just the ones it picked, and merges no objects.
- The outlines round a window are put in an order where none comes before one that's inside it.

Only tested are how their gaps are measured, which object a stroke then joins, which strokes the
eraser picks, and which pieces it leaves. So is that a window stays with its outline.

**A waterline set by hand is never guessed again, and keeps its shape.** It's proved that:

- A line is straight between its points, and level beyond its ends.
- A hand-set line is used in place of a guess, and no tool takes it from a stroke that remains.
- Drawing, marking land and erasing leave it on the same row in every column, and never store a
  guess as if it were set by hand. So two objects whose hand-set lines differ never join.
- Keep it apart and Join them keep the lines that were there before the stroke. A stroke passes a
  line on to no object that it doesn't touch.
- Dragging a line shifts all its points as far up or down as the pointer went, or until one meets
  row 310 or 750. Dragging a point moves that one alone, and stops it on the water and a column
  short of its neighbors.
- Add a bend keeps every point, and adds one on the line, in the middle of the leftmost widest
  piece.
- A move shifts the object and its line by the same amount, and nothing else. It goes the whole way
  if there's room, and never too far or backward.

The compiler checks that only a drag, the slider, Add a bend and Make level can set a line, though a
join, an erasure, a move, Flip and Copy carry one along. Only tested are the guess itself, where a
level line's points are, how a point follows the pointer, what the slider and Make level do to a
line, and that a move with too little room goes right up to the edge.

**Two flips give back the sketch, and Flip and Copy leave everything else alone.** It's proved that:

- Flipping an object twice gives back exactly the sketch that there was.
- Neither button changes the land, any name, which object a stroke is in, or any other object's
  strokes or hand-set line. Copy doesn't change the original.
- Flip either mirrors every point of the object and of its hand-set line, between the object's
  outermost points, or changes nothing at all.
- Copy adds one new object after all the others, with just the original's strokes in their order,
  and any hand-set line. It's 40 to the right if that fits, or else 40 to the left, or else in
  place.

It's only tested that Flip changes nothing just when the object is its own mirror image. So are the
mirroring of a guessed line and of the picture, the copy's name and selection, and that there's no
wake.

**The last drawing that was cleared can be brought back.** It's proved that:

- Empty canal and Bring back last sketch each keep what was on the sheet, unless that was empty or
  the untouched sample. Those two never take the kept sketch's place.
- The sample is untouched if it has its own strokes and land in their first order, with the same
  objects, names and hand-set lines, whatever has come and gone since.
- It isn't if it has gained or lost a stroke or a quay, or if a stroke's object has another name or
  has been given a line by hand.
- Work on the sheet leaves the kept sketch alone, and it comes back exactly as it was.

It's only tested what happens when one of the sample's strokes or quays is erased and drawn again.

**Nothing is selected once the whole sketch is replaced.** It's proved that a selection can't carry
over to the sketch that Empty canal, Show the sample or Bring back last sketch puts on the sheet.
It's only tested that the page checks this after every change, and what stays selected within a
sketch.

**In every column, nearer objects and their reflections cover farther ones.** It's proved that:

- The list goes by each line's lowest row.
- In each column, the order for painting never puts an object over one whose line is lower there.
- Of the objects with ink at a point, the one that's picked has the lowest line there.
- In each column, a reflection starts from its line's row.
- Every pixel of the water shows all the reflections that it was given, with the nearer laid over
  the farther, and then the ripple's share of open water. A solid reflection hides all the farther
  ones.

It's only tested that the page gives the water every reflection with its own line, paints in that
order, and has Move take the object that's picked. So are which wins a tie, what Erase picks, and
how see-through pixels blend.

**No reflection ever appears on land.** It's proved that:

- The water's picture is empty at every pixel that it's told is land, whatever the reflections, the
  breeze and the wake are.
- No change to an object alters the land.
- The eraser takes just the quays that it picked, or none if it took a stroke.

The compiler checks that nothing else takes a quay away, though Undo and the buttons replace the
whole sketch. Only tested are which pixels a quay covers, by comparing saved pictures pixel by
pixel, which quays the eraser picks, and the reflections of their walls.

**Reflections and streaks.** It's proved that:

- No ripple lifts a reflection above its waterline, in any column.
- Where there's no ripple, an object's reflection isn't shifted.
- By the rule for ripples, the same wave never shifts or tears a reflection less when it's nearer.
- Every lamp among an object's strokes is found.

It's only tested that the water follows that rule, so that the foreground really breaks up more. So
are the mirroring, that no breeze means no ripples, that each lamp makes a streak that glints, and
the wake.

**The water takes its color from the time of day.** It's proved only that giving the water a light
sets its colors. That they're right, and stay so, is tested on four rows of the screen after every
change of light, and in the saved picture.

**The saved picture** is only tested. The tests decode it, and compare its objects, quays and
reflections with the screen's. They also check that after each kind of change it's the same file
that a newly opened page saves, so that nothing stale is kept.

**Undo and Redo never move from under the pointer.** That's only tested, in eight sizes of window.

**The picture comes back after the graphics restart.** That's only tested, by a script that crashes
Chromium's graphics process, with the water moving and still, and then wipes each canvas in turn.

## The code

All of it is in site/src, with each file's tests beside it. The script for the graphics is in test/.

| Where | What |
|-|-|
| rules/ | Strokes, the scene, grouping, outlines, waterlines and their guess, nearness, gestures, the desk and the selection, with no vars or views |
| water/ | Waves, the wake and the water's pixels, which run as Wasm |
| paint/ | Drawing on the canvas |
| sample/ | The scene of Venice |
| sketch.stet | The page's state and its history |
| keeping.tests, selecting.tests | Page tests of the kept sketch and of the selection |
| perspective.tests, bending.tests | Page tests of lines that slope, and of shaping them by hand |
| flipping.tests, copying.tests | Page tests of Flip and Copy |
| header.tests, windows.tests | Page tests of where Undo and Redo are, and of windows in outlines |
| traveler.tests, png.tests | The steps that page tests take, and a reader for the saved picture |
| the rest | The views, starting at app.stet |

It uses Stet's look, icons, tooltips, toasts, shortcuts, storage and extra/undo. It leaves out
extra/zoomable and extra/gestures, since a drag here draws and can't also pan, and extra/sortable,
since the objects' order comes from their waterlines. It has no dialog, since a sketch that was
cleared can be brought back.
