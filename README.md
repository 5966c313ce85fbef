# Canal Reflection Pen

This is a web page for sketching a canal. Everything that you draw gets its own rippling reflection,
measured from the place where it meets the water, so a near pole and a far palace reflect from
different heights. Lamps stretch into streaks, a gondola that you drag sends a wake through it all,
and you can save the scene as a picture.

## Draw a first scene

The page is written in Stet, whose pages are experimental, and it has been tried only in Chromium.
With Stet and Node 22.15 or later installed, run this in the project's folder:

    stet run --watch

Then open http://127.0.0.1:8080. You'll see a sample of Venice.

1. Press **Empty canal**, which leaves just the sky and the water.
2. Choose **Block** and the pink paint, which is called Rose. Drag out a wide palace, from up in the
   sky to a little below the horizon. It's reflected from its foot, and is listed as Sketch 1.
3. Choose **Pen** and the brown paint, Walnut. Draw a pole, from the lower part of the palace's wall
   straight down to well out in the water. The page says "That mark stands apart from Sketch 1."
   The pole's reflection starts at its own foot, far below where the palace's does.
4. Choose **Lamp** and the yellow paint, Gold, and click the top of the pole. The page says "That
   mark joined Sketch 2.", and a streak of light shines on the water under the pole.
5. Press **Save picture**. Your browser downloads canal.png, which shows the palace, the pole and
   the lamp with their reflections, and none of the dashed guides.

To see a wake, choose **Move** and drag the pole across the water. These are all of the tools:

| Tool | Key | What it does |
|-|-|-|
| Pen, Shape, Block | P, S, B | They draw a line, a filled shape and a filled rectangle. |
| Lamp | L | It hangs a lamp, or a string of them if you drag. |
| Land | Q | It marks the area that you draw round as a quay. |
| Move | M | It drags an object, which makes a wake. |
| Waterline | W | It shows where each object meets the water, and lets you drag that line. |
| Erase | E | It takes whole strokes, or land if the sweep met no stroke. |

## What is proved, and what is only tested

A proof covers every possible sketch, while a test tries only some. These promises are proved:

- **Every stroke belongs to exactly one object.** Drawing merges only objects that the new stroke
  touches. The eraser takes just what it picked and merges nothing, and no other tool loses a
  stroke. Which object a stroke joins, what the eraser picks and which pieces it leaves are only
  tested. For windows, only the order of the outlines round them is proved.
- **A waterline that's set by hand is never guessed again.** It keeps its shape through drawing,
  erasing and moving, and dragging it or adding a bend makes just the change that's asked for. The
  guess itself, the slider, Make level and how a point follows the pointer are only tested.
- **Nearer objects and their reflections cover farther ones,** in every column. That's proved of the
  order for painting, of which object is picked at a point, and of the water's pixels. Ties, and how
  see-through pixels blend, are only tested.
- **No reflection appears on land.** The water is empty at every pixel that it's told is land, and
  only the eraser takes a quay out of a sketch. Which pixels a quay covers is only tested.
- **No ripple lifts a reflection above its waterline,** and without a ripple it isn't shifted. By
  the rule for ripples, a nearer reflection never breaks up less. That the water follows this rule
  is only tested, as are the mirroring, the streaks, the wake and the water's colors.
- **Two flips give back exactly the sketch, and Flip and Copy leave all else alone.** Flip turns
  over every point or none, and a copy has the right strokes in the right place. It's only tested
  which objects Flip leaves as they are, and how a copy is named and selected.
- **The last drawing that was cleared can be brought back exactly,** and a selection never carries
  over to another sketch. The sample counts as a drawing once its strokes, quays, names or hand-set
  lines differ, and not while it's just as it first was. Redrawing part of it is only tested.

The proofs are about what a given change does to a sketch, and about the water's pixels. They don't
rule out a panic, and they say nothing of speed. Everything else is only tested:

- Tests check that each press, key and button asks for the right change, and that the page draws and
  saves the result. They also cover what counts as touching, and the saved picture.
- They try Undo, a reload, a full store, other tabs, sketches that an older page saved, and a real
  restart of the graphics. None kills the browser, but they check that the sketch is in the storage
  that Stet restores.
- They have each tool, Flip and Copy work on an object of 1,000 strokes within a time limit.

## The exact rules

Places are given in columns and rows of the sheet, which is 1200 by 750 pixels. The horizon is on
row 310, and the water runs from there to row 750.

### The pointer and the keys

Drawing needs a mouse, a pen or a finger, since the keyboard has no cursor. The arrow keys move the
selected object, and Delete or Backspace removes it. A move goes as far as it was asked to, or else
right up to the edge of the sheet, and never bends the object.

Nothing else changes the scene while a gesture is under way. Escape gives up the gesture, and so
does a touch that's interrupted, since that's often a palm.

### Which object a stroke joins

- **Marks that touch, or miss by 3 pixels, become one object.** A stroke across objects that already
  overlap joins just one of them. Moving, flipping and copying never join objects or split one.
- **A stroke stands in front of an object** if it crosses that object's waterline and goes well on
  into the water. That's how a pole can overlap a palace.
- **A wide stroke can stand behind an object,** so a palace can be drawn after its pole. Its ink has
  to reach from above the horizon to below it, and be at least 100 pixels wide and twice as wide as
  the object. And the object, had it been one stroke that was drawn afterward, has to stand in front
  of it.
- **A window that's drawn inside an outline joins the innermost one.** The gaps are measured from
  the window's middle to each outline, straight left, right and up. The outline whose three gaps add
  up to least takes the window, or on a tie the nearer one does. A mark that isn't 12 rows clear of
  an outline's waterline is a boat to that one, and not a window.
- **Otherwise the order of drawing matters.** A far boat that's drawn under a near arch still joins
  it, and a window that's drawn before its outline stays apart.
- **The page can misjudge,** so the line under the picture says where the last stroke went, with a
  button that reverses it. **Keep it apart** makes the stroke its own object, as holding Shift does
  from the start. **Join them** joins what the page would have guessed, or else just the object
  that's named. Both keep the waterlines that were set by hand before the stroke.
- **If erasing splits an object, a window stays with its outline, and a boat comes loose** with its
  rope. A mark is saved as the window or boat that it was drawn as, so a line that's set later
  changes neither. In a sketch that an older page saved, a mark inside an outline stays unless it's
  on the guessed water and the eraser took a stroke that touched it.

### Waterlines and reflections

A waterline runs straight from point to point, from left to right. It stays on the water, and is
level beyond its ends. Everything is measured against the line in its own column: an object's
reflection, a lamp's streak, sunken ink, which shows faintly, and whether a stroke stands in front.
A wake starts from the line under the object's middle.

In each column, the object whose line is lower there is nearer, and it and its reflection cover the
other. On a tie, the one that was begun later is in front. Move and Erase pick what shows. The list
of objects is always in order of each line's lowest row, so it may reorder during a slide.

Every lamp makes a streak, but the wire of a string of lamps isn't reflected. Nothing is reflected
on a quay, and no change to an object alters the land. A quay's wall is reflected just below its
edge, which counts as its waterline, and an object wins a tie with it.

You can set the breeze, hold the water still, and choose the time of day, which gives the water its
color. Gold paint stays lit at night. Ripples break up a reflection more in the foreground and make
a streak glint, and with no breeze there are none.

### How a waterline is guessed

A building is an object with ink above the horizon in at least half the columns that it has ink in.
A string is stretched taut under its ink that's below the horizon, and the pieces steeper than two
down for one across are dropped. What's left is its waterline, to within 3 rows.

If that varies by 24 rows or less, or the object isn't a building, the guess is level. It's at the
lowest ink, leaving out a short, thin dip such as an oar, or at the horizon for a thing in the sky.

### Setting a waterline by hand

Each of these sets the line by hand, and works with a finger.

- With the Waterline tool, the selected object's points can be dragged. A point stops one column
  short of its neighbors. A level line has two points, at its object's edges. If the object's ink is
  under 40 pixels wide the line has none, and can only be shifted.
- Dragging the line elsewhere, or the slider, shifts all of it. The slider shows its lowest row.
  Where pieces share a line, a drag takes the selected one's.
- **Add a bend** puts a point on the line in the middle of its widest piece, the leftmost on a tie.
- **Make level** flattens the line at its lowest row. Until then, points that were dragged or added
  stay where they were put, even if they're all on one row.

Only Undo gives a hand-set line back to be guessed. The line travels with its object, sideways too,
so a point can be carried off the side of the sheet and come back. A shift or a move stops before
any point would leave the water. Objects whose hand-set lines differ in any column, on the sheet or
off it, are never joined. A stroke passes a line on only to objects that it touches, and each erased
piece keeps the whole line.

### Flip and Copy

The selected object has these two buttons in the list. Neither makes a wake.

**Flip** turns the object over where it stands. Its leftmost and rightmost drawn points trade
columns, and everything keeps its row. It keeps its name, its paints and the order of its strokes.
Its waterline turns over with it, and a guess is still a guess, since that's the same whichever way
an object faces. Flip changes nothing if every stroke, and any hand-set line, would land on itself
point for point, as a plain block or an upright pole does. Two windows that trade places are a
change.

**Copy** makes a second object 40 pixels to the right. If a drawn point would then be off the sheet,
it goes 40 to the left, or else in the same place. The copy is named as any new object is, counts as
the last one begun, and becomes the selected one. It has its own copy of a hand-set line, and from
then on the two are ordinary objects.

### Undo and Redo

Each gesture or button that changes the sketch is one step to undo, by the Undo button or Ctrl+Z. So
is a run of slides or arrow keys, until a second's pause. Undo and Redo put back both the sheet and
the kept sketch. They last until the page is reloaded, or another tab changes the sketch.

Whenever Undo, Redo or a button replaces the whole sketch, nothing is selected, in any tab. Within a
sketch, a selected object that goes is selected again if Undo or Redo brings it back.

The two buttons stay just where they are in the window, whatever is on the sheet or kept. For that,
a narrow window can always scroll a little.

### Clearing a sketch, and bringing it back

**Empty canal** keeps the sketch that it clears, with its objects, waterlines and land. While a
sketch is kept, **Bring back last sketch** swaps it with the one on the sheet.

An empty sheet or the untouched sample is never kept. Clearing one leaves the kept sketch alone, and
after bringing a sketch back over one, none is kept. The sample is untouched whenever it has just
the objects, strokes, names, waterlines and land that it first had, however it came back to that.
The order of drawing counts only where an object's strokes touch. A line that's set by hand is a
change, even on the row that was guessed.

### Saving

**Save picture** downloads the moment as a PNG of 2400 by 1500 pixels.

The weather, the sheet and the kept sketch are saved in the browser, which has room for 5 MB or so.
Both sketches outlast a reload or a crash, and are the same in every tab. If another tab has changed
the sketch, this one shows that, and gives up any change that it had in hand. If the browser's
graphics restart, the whole picture comes back by itself.

Sketches from before lines could slope open with their hand-set lines as they were. That older page
can still read a new sketch, but it shows each hand-set line level at its lowest row, and saves it
so.

## Limits

- Undo goes back 200 steps.
- Empty canal drops any sketch that was kept before without asking, and makes no room in a full
  store.
- A saved sketch that can't be read opens as the sample, with no message.
- A stroke can join a copy to its original, and a stripe that overshoots a pole can join the palace
  behind it.
- Erasing a rope that touched a window or a boat, or ran among outlines that are inside one another,
  doesn't always give back the objects that there were. For example, a boat that was tied to a
  window in its arch stays joined.
- Erasing a rope doesn't always give each piece its old name.
- A lamp that's painted over still makes its streak.
- Escape doesn't give up a stroke while Shift is held.
- In high contrast, only the chosen paint and nib show.

The guess has limits too, and where it's wrong you can set the line by hand:

- A low wall, which is mostly below the horizon, isn't a building. It's guessed level, as a boat is.
  So is a foot that falls only a little, and one that's too steep is left out.
- A string can't bend upward. It spans the steps in a row of houses that are one object, and the gap
  between two banks that a bridge has joined, so what's between hangs above its line.
- Whatever sticks out under a building, such as a step or a joined pole, pulls the string down. A
  tall thing that leans far over is taken for a wall.
- Ink is measured a nib's radius straight below the pen's path, so the line shaves a little off a
  steep foot that's drawn with the Broad nib.
- A level guess can differ by a row if the same shape is drawn the other way round.

## The code

    stet test           # runs the tests, many of them in Chromium
    stet test --scripts # also runs test/, which restarts the graphics of a Chromium of its own
    stet prove          # proves the claims
    stet release        # writes the site to site/dist

The program is all in site/src. AGENTS.md says where a new test goes.

| Where | What is there |
|-|-|
| app.stet, and the .stet files beside it | The views, the keys, the weather and Save picture |
| state/ | The saved sketch, its history, the selection, the pointer, and the edits that buttons make |
| rules/ | The rules, with no vars or views, such as strokes, waterlines, nearness and gestures |
| rules/scene.stet, rules/scene/ | The only code that can change a scene |
| rules/placing.stet, rules/splitting.stet | Which object a new stroke joins, and which pieces erasing leaves |
| rules/enclosure.stet | Which outline a window belongs to, for both of those |
| water/ | The waves, the wake and the water's pixels, which run as Wasm |
| paint/ | Drawing on the canvas |
| sample/ | The scene of Venice |
| bending, copying, flipping, header, keeping, perspective, tabs and windows.tests | Page tests of subjects that span several files |
| traveler, controls and png.tests | The steps that page tests take, and a reader for the saved picture |
| rules/helpers.tests | The strokes and scenes that the rules' tests share |

The page uses Stet's look, icons, tooltips, toasts, shortcuts, storage and extra/undo. It leaves out
extra/zoomable and extra/gestures, since a drag here draws and can't also pan, and extra/sortable,
since the objects' order comes from their waterlines. It has no dialog, since a sketch that was
cleared can be brought back.
