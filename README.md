# Rivulets from Square Tiles

A page for making prints that read as wandering water up close, and as a word from across the room.
Square tiles in four sizes carry the water, and grow finer toward the edges of the letters.

It's written in Stet, whose pages are experimental. This one has been tried only in Chromium.

    stet run --watch    # serves the page, and needs Node 22.15 or later
    stet prove          # proves the claims
    stet test           # runs the tests, some of them in Chromium
    stet release        # writes the site to site/dist

## Using it

1. **Type a word,** of up to 16 characters. The page draws its own capitals: A to Z with common
   accents, digits and a few signs. It names anything that it has to leave out.
2. **Choose tiles** among six that bear arcs, forks and dead ends, and how many of each. If none of
   yours can turn along a letter's edge, twin arcs stand in there, and the page says so.
3. **Choose inks and a sheet,** and how hidden the word is. *Up close* zooms, *Tiles* shows the seams
   and connectors, and *Across the room* hangs the print on a wall.
4. **Click a stream to lock it,** and **Reshuffle** (R) the rest. The cards under the print lock the
   ten longest by keyboard too, and a locked stream's card can give it another ink.
5. **Save the print** as an SVG with one shape for each stream, or as a PNG.

A lock holds whole tiles, so other water on those tiles stays put too. Locks outlast a new mix of
tiles, and take the matching ink of a new palette. A new word, shape or grain lays the tiles afresh,
which releases them. Undo (Ctrl+Z or ⌘Z) takes back a change, and the browser keeps the design.

## The rules, and how they're checked

These are **proved,** for every call that returns. The claims are in site/src/rules.

| Rule | Where |
|-|-|
| The tiles cover the sheet exactly once. | tiling.stet |
| Tiles that share a stretch of border differ by at most one size step. Those that meet only at a corner aren't neighbors. | tiling.stet |
| A square is split only if a letter's edge crosses it, or if it would be two steps larger than a neighbor. Only the smallest tiles lie on an edge. | tiling.stet |
| Channels that share a mouth are in one stream and have one ink. No channel is lost in the tracing, and every stream is connected. | streams.stet, pattern.stet |
| Every tile of a locked stream is kept, and a new deal leaves the kept tiles as they were. | pattern.stet |
| Any other tile bears a chosen motif, or twin arcs if no chosen one can turn along an edge. | deal.stet |

An edge is judged at the corners of the smallest cells: it crosses a square that has some of those
points inside a letter and some outside.

These are **only tested:**

- The shapes of the letters, and where they lie on the sheet.
- Finding each tile's channels and mouths. Each mouth meets its neighbor's, connectors included.
- No water crosses a letter's edge, and channels that aren't joined never touch on a tile.
- A locked stream comes through a reshuffle with the same shape and color.
- All that the page draws, counts, saves, remembers and undoes. The page tests read the SVG back,
  and look there for gaps, overlaps, and water that breaks off or changes color.

Whether a word can be read was judged by eye. Of the PNG, only the name and size are tested.

## The code

It's all in site/src, and a print passes through it in this order.

| | |
|-|-|
| design.stet, studio.stet | The designer's choices, and the page's state |
| letters/ | From the word to a stencil |
| rules/ | From the stencil to tiles, their faces, streams and inks |
| drawing/ | From streams to SVG paths and colors |
| views/, app.stet | What's on the screen |

The browser keeps the choices and a seed, and not the picture. So a change to the lettering or the
dealing changes the prints that people have left open.

The page uses Stet's look, icons, tabs, menus, toasts, tooltips, shortcuts, zoomable and undo. It
leaves out the dialog, since Undo makes it needless to ask before releasing locks. The sliders each
have one thumb, so they're the browser's own.
