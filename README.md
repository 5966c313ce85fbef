# Canal Reflection Pen

Sketch a canal, and everything that you draw gets its own rippling reflection, measured from the
place where it meets the water. Lamps stretch into streaks, and a gondola that you drag sends a wake
through it all.

It's a web page written in Stet, whose pages are experimental. It has been tried only in Chromium.

    stet run --watch    # serves it at http://127.0.0.1:8080, and needs Node 22.15 or later
    stet test           # runs the tests, many of them in Chromium
    stet prove          # proves the claims
    stet release        # writes the site to site/dist

## Using it

It opens on a sample of Venice. Draw on that, or press **Empty canal**.

| Tool | Key | What it does |
|-|-|-|
| Pen, Shape, Block | P, S, B | Draws a line, a filled outline or a filled rectangle |
| Lamp | L | Hangs a lamp, or a string of them if you drag |
| Land | Q | Marks the area that you draw round as a quay |
| Move | M | Drags an object, which makes a wake |
| Waterline | W | Shows every waterline. Drag one to set it by hand, or use the slider in the list |
| Erase | E | Takes whole strokes, or land if the sweep met no stroke |

The arrow keys move the selected object, Delete removes it, Escape gives up a gesture, and Ctrl+Z
undoes. Drawing itself needs a mouse, a pen or a finger. You can choose the time of day, where Gold
paint stays lit at night, set the breeze, and hold the water still. **Save picture** downloads the
moment as a PNG of 2400 by 1500. The sketch and the weather are kept in the browser.

## What the page decides

The brief leaves these open.

- **Marks that touch, or miss by 3 pixels, become one object.** So does a window inside an outline.
- **A stroke that crosses an object's waterline, and goes well on into the water, stands in front of
  it.** That's how a pole can overlap a palace. A stroke across objects that already overlap joins
  just one of them, and moving an object never joins it to another.
- **The page can misjudge that,** so the line under the picture says where the last stroke went, with
  a button that reverses it. Holding Shift keeps a stroke apart from the start.
- **A waterline is guessed at an object's lowest ink,** leaving out a short, thin dip such as an oar.
  Things in the sky are mirrored in the horizon. What's under its waterline shows faintly.
- **The lower its waterline, the nearer an object is.**
- **A waterline that's set by hand travels with its object,** and there's no "guess again". Only Undo
  takes it back. Two objects with different ones are never joined, and if erasing splits an object,
  each piece keeps it.

## The rules, and how they're checked

**Every stroke belongs to exactly one object.** A stroke is stored once, with one owner. It's proved
that the list of objects has every stroke's owner just once, each with its own strokes and no others,
and that drawing, joining and splitting lose no stroke. Which object a stroke joins is only tested.

**A waterline set by hand is never guessed again.** It's proved that drawing, joining, splitting and
erasing a stroke leave every other stroke under the waterline that it had been given, that a move
shifts that line by the same amount as it shifts the strokes, and that the list of objects uses it in
place of a guess. The guess itself, and that a move stops at the edge of the sheet without bending
anything, are only tested.

**Nearer objects and their reflections cover farther ones.** It's proved that objects are listed from
far to near, that each row of water is its reflections laid over each other in the order given, and
that where one is solid, nothing under it shows. That the page passes the reflections in that order,
and draws the objects in it, is only tested.

**No reflection ever appears on land.** It's proved that the water's picture is empty at every pixel
where the land's mask has any ink, whatever the reflections, the breeze and the wake are. The browser
draws that mask and the quay on top of it, which is only tested.

Also only tested are the mirroring, that reflections break up more in the foreground (though it's
proved that the roughness grows), the streaks, the wake, Undo, saving and the controls. The tests of
the saved picture check its size and what changes it, but don't read its pixels. The proofs are about
calls that return, so they don't rule out a panic.

## The code

All of it is in site/src, with each file's tests beside it.

| Where | What |
|-|-|
| rules/ | Strokes, the scene, grouping, waterlines and gestures, with no vars or views |
| water/ | Waves, the wake and the water's pixels, which run as Wasm |
| paint/ | Drawing on the canvas |
| sample/ | The scene of Venice |
| sketch.stet | The page's state and its history |
| the rest | The views, starting at app.stet |

It uses Stet's look, icons, tooltips, toasts, shortcuts, storage and extra/undo. It leaves out
extra/zoomable and extra/gestures, since a drag here draws and can't also pan, and extra/sortable,
since the objects' order comes from their waterlines. It has no dialog, since Undo brings back a
scene that was cleared.
