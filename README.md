# Rivulets from Square Tiles

This page makes prints that read as wandering water up close, and as a word from across the room.
You type a word and choose some square tiles. The tiles come in four sizes, grow finer toward the
edges of the letters, and join into streams that each have one color. You can lock the streams that
you like, reshuffle the rest, and save a file for a print shop.

## Start it

You need Stet, and Node 22.15 or later. Run this in the project's folder, and open the address that
it prints.

    stet run --watch

Stet's pages are experimental, and this one has been tried only in Chromium.

## Make a print

A fresh page hides the word "River" in 374 streams. These steps make an A3 print for a couple.

1. Replace the text under **Hidden word** with `Anna & Tomás`, and press Enter.
2. Under **Inks**, choose **Indigo**.
3. Under **Paper**, choose **A3**. Replace the **Margin** with `20`, and press Enter. There are now
   698 streams, and the note under the print says "The smallest tiles are 2.29 mm wide."
4. Open **Save print**. It offers an SVG, a PDF, and "PNG, 5031 × 3579 pixels at 300 dpi".
5. Choose the PDF. You get rivulets-anna-tomás.pdf, whose page is 426 by 303 mm. That's A3 with 3 mm
   more on each side for the shop to cut off, so its trim box is 420 by 297 mm.

There's more to try before you save.

- Choose among the six tiles, which bear arcs, forks and dead ends, and set how many of each you
  want. You can also choose the print's shape, how fine its grain is, and how hidden the word is.
- Click a stream to lock it, and press **Reshuffle**, or R, to change the rest.
- Change the view. **Up close** zooms, **Tiles** shows the seams and connectors, and **Across the
  room** hangs the print on a wall.
- To mend one spot, go to **Tiles**, switch on **Turn tiles**, and click or tap a tile.
- Take back a change with **Undo**, Ctrl+Z or ⌘Z.

## What's proved

Stet proves the rules below for every input, provided that the code finishes without a panic. The
last column says where in site/src the claims are.

The *sheet* is the rectangle of tiles, and the *design* is all that you've chosen. A *motif* is the
pattern on a tile, and to *deal* a tile is to pick its motif and which way it faces. A *channel* is
one piece of water on a tile, and an *opening* is where it meets the tile's border. A *connector*
leads water from a tile to two smaller ones. The *margin* is bare paper around the water, and the
*bleed* is how far a file runs past each edge of the paper.

| Rule | Where |
|-|-|
| Once a character is split into capitals and accents, no capital that the page can draw is dropped, whatever the accents are. | letters/glyph.stet |
| Text that fits in the word's 16 characters isn't cut, and what's kept of longer text does fit. | word.stet |
| The tiles cover the sheet exactly once. | rules/tiling.stet |
| Tiles that share a stretch of border differ by at most one size step. Those that meet only at a corner aren't neighbors. | rules/tiling.stet |
| A square is split only if a letter's edge crosses it, or if it would be two steps larger than a neighbor. Only the smallest tiles lie on an edge. | rules/tiling.stet |
| Where two tiles meet, one has a connector exactly when the other is smaller. Each opening faces one in a neighbor, or runs off the sheet. | rules/tile.stet |
| Whatever a tile bears, it has a channel at each of its openings, and none that ends elsewhere on its border. | rules/face.stet |
| A tile is dealt a chosen motif, unless a lock keeps it as it was. Twin arcs stand in only when every motif is off, or on a letter's edge that no chosen motif can follow. | rules/deal.stet, rules/mix.stet |
| No channel that's dealt leads from inside a letter to outside. | rules/deal.stet |
| Every channel is in a stream. Each stream is connected, has all the channels that it meets, and has nothing else. | rules/streams.stet, rules/pattern.stet |
| The print has one shape in one color for each stream, made of the outlines of its channels. Water that meets is the same color. | drawing/print.stet |
| Every locked stream comes through a reshuffle or a new mix of tiles with the same shape and color, and stays locked. | design.stet, rules/pattern.stet |
| A reshuffle or a new mix keeps only the tiles and inks of locked streams. Every other tile is dealt again, even a turned one. | design.stet, rules/pattern.stet |
| Locking or unlocking one stream changes nothing else in the design. | design.stet |
| A turn changes which way one tile faces, by one step of four, and changes no other tile. Every stream that has no water on that tile, or is locked, keeps its channels and ink. | design.stet, rules/pattern.stet |
| A turn is refused exactly when the tile is Springs, would lead water across a letter's edge, or has a locked stream on it. | design.stet, rules/turning.stet |
| Four turns of one tile in a row bring back every tile, and every stream with its ink. | rules/pattern.stet |
| A new word or sheet either keeps all the locks and turns, with their tiles and inks, or drops them all. It changes nothing else. | design.stet |
| Once a saved design is fitted to today's tiles, every lock is on a stream, and no channel crosses a letter's edge. Only the locks, kept tiles and turns that don't fit are dropped. | design.stet |
| A new paper, margin or bleed changes nothing else in the design. | design.stet |
| A margin is never over a quarter of the paper's shorter side. A new paper lowers it just that far, if it has to, and keeps the other lengths. | paper/paper.stet |
| No tile that holds part of a letter or an accent is trimmed. On any paper but "As the sheet", each is at least 5 mm from the margin or the edge. | paper/fit.stet |
| On such paper, the sheet just covers what's inside the margin, or with no margin the bleed too. It stops short only to keep those 5 mm, and is then as large as they allow. | paper/fit.stet |

These rules measure a letter only at the corners of a grid of the smallest tiles. An edge crosses a
square that has some of those points inside a letter and some outside. A tile holds part of a letter
if any of its points is inside one, and an opening counts as inside or outside by one point beside
it.

## What's only tested

Everything else is only tested, including that the code doesn't panic.

- **The lettering is tested.** The proofs take as given what's inside a letter, and how the 16
  characters are counted. Tests compare each character with its picture, check where the word and
  its accents lie, and read a word back from a saved print. They also cover how text is split and
  cut, what the field shows, and all that the hint says.
- **The clicks, swipes and keys are tested,** and so is the way that the page feeds one stage into
  the next. So nothing proves that a lock or a turn stays until you take it away. Tests lock, turn,
  zoom, undo and reopen designs, and check after every event that each lock is on a stream that's
  shown.
- **The look of a turn is tested.** No proof says that it's drawn clockwise, that a tile which turns
  once can go all the way round, or that only Springs look the same when turned.
- **The choice of inks is tested.** One function is proved to pick the ink that runs furthest, but
  by its own unproved measure of length. Tests join, part and recolor streams, and turn tiles back
  in any order.
- **Chance is tested.** The proofs say what may be dealt, but not how often. Tests show that a
  reshuffle does change the other streams, and that motifs come in proportion.
- **The drawing is tested.** The proofs take a channel's outline and an ink's color as given. Tests
  check each motif's channels, that those which aren't joined never touch, and that no two inks of a
  set match.
- **The screen and the files are tested.** The proofs end at a list of shapes, and at the scale of a
  sheet that they take to be centered. Tests measure the paper in each view and file, and look in
  the SVG for gaps, overlaps and water that breaks off. They compare the PDF's colors and points
  with the SVG's. They do the same for the PNG at every opening and on a grid of bare paper, but not
  at its other pixels.

Some things were checked only by hand. Whether a word can be read, with locks or without, was judged
by eye, and so were the pictures that the tests expect. A turn was timed at some 60% of a reshuffle.
Stopping a coasting page was tried once with scripted touch, and nothing has been tried on a real
phone. A PDF was looked at in Chromium's viewer, and hasn't been through a shop's preflight.

## The finer rules

These add to the proved rules above.

### The word and its hint

- A word has up to 16 characters, which the page draws in its own capitals. It has A to Z with
  common accents, all of Vietnamese and Romanian, digits and a few signs. Đ serves for Icelandic Ð
  too.
- An accent is any combining mark, typed as part of its letter or after it. Each is drawn on its own
  letter, and a second goes beyond the first. A horn fits only an O or a U.
- An accent takes none of the 16 characters, provided that Unicode has one character for it and its
  letter, as it does for all of Vietnamese and Romanian. A heart, ❤ or ♥, is one character, with or
  without the U+FE0F that an emoji keyboard adds.
- The field loses nothing that fits. What's typed or pasted is cut to the room that's left, with no
  message, and what's in the field already stays.
- A letter has those of its accents that the page can draw, and the hint then says "An accent is
  missing from: ḻ." A character that can't be drawn at all is named after "Left out:". Each list
  names a character once, with its accents, in the order typed. An accent that begins a word is
  named alone.
- The sheet stops growing, to keep the page quick. If a letter's upright stroke is then less than
  2.5 of the smallest tiles wide, the hint says that the letters may be hard to read. That warning
  follows the print that's shown, stops nothing, and is never in a saved print.
- When several messages apply, the hint gives them all. That includes "Open water", if nothing is
  left.

### The mix and the locks

- A tile's button switches it off, or on with its slider at 5, wherever that was before. The page
  says when twin arcs stand in.
- The cards under the print lock streams by keyboard too, and their slider goes through them all,
  ten at a time. A locked stream's card can give it another ink.
- A lock holds whole tiles, so other water on those tiles stays put too. A locked stream takes the
  matching ink of a new palette.
- A new word, shape or grain lays the tiles afresh, which drops the turns and releases the locks,
  and the page says how many locks went. Both stay if you type the old word again before you press
  Enter or leave the field. Both also stay for a word that's lettered just the same, as "Tamiḻ" and
  "Tamil" are.
- A locked stream is outlined in a highlighter's color that's near the paper's lightness, so the
  word still reads. No mark on the screen is in a saved print, and the zoom buttons lie clear of the
  print.

### Clicks and swipes

Saving, zooming and scrolling never change the design, or take back an earlier edit.

- Two clicks or taps on the print are a double click if the second press comes less than 350 ms
  after the first, and less than 24 pixels from it, whatever the browser counts. Any other pair is
  two single clicks, which each turn or lock, and don't zoom.
- A double click only zooms. Its first half shows a turn or a lock, and its second takes that back.
  A longer run of such clicks zooms at every second one, and does nothing else.
- A press that slides more than a few pixels is a drag, which turns and locks nothing. It can still
  be the first half of a double click, or the second if it ends less than 24 pixels from where it
  began.
- A double click that begins off the print, as in the Save menu, does nothing on it. That's one that
  the browser counts, or a second press within half a second and 24 pixels.
- A tap or a sideways drag sets a slider. A swipe up or down from one only scrolls, and a touch that
  stops a coasting page does nothing.

### Turning a tile

- "Turn tiles" is off when the page opens, and acts only in the Tiles view. While it's on, the tile
  under the pointer is outlined, and a click or tap turns it, even on a padlock. A click on the
  margin, or on bare paper outside the tiles, does nothing. If a turn is refused, the line under the
  switch says why.
- A turn takes the motif a quarter clockwise, and the connectors stay on their sides.
- Each turn is one Undo step. Turns outlast a reload and a new palette, and show in every view, tab
  and file. When they're dropped there's no message. Undo brings them back, but putting the mix back
  needn't put the print back.
- A new stream takes the ink that runs most of its length. So when two join, the shorter takes the
  longer's ink, and when one parts, both halves keep it.
- A stream that comes back has the ink that it had, even if other tiles were turned and turned back
  in between. But once you give a stream an ink from its card, the earlier ones that began in its
  water count as new. Those that began elsewhere don't, so a turn can bring back an ink that you
  replaced.

**It's a known limit that a new stream very rarely takes the ink of the shorter water.** That
happened once in 80,531 new streams, and these steps show it.

1. On a fresh page, clear the word, and set the slider of every tile but Springs to 5.
2. Turn these tiles, by row and column from 1 at the top left: (3,4), (3,4), (3,5), (2,4), (2,5),
   (2,4), (3,5), (3,5), (2,4), (2,5).
3. The last turn meets a stream of 10 channels in #1f6187 and a pond of 2 in #4a80b8. It makes a new
   stream of 8 channels, which should be #1f6187, but is #4a80b8.

### Paper and the files

- Colors are RGB in all three files, with no color profile. A shop that prints in CMYK has to
  convert them.
- The paper is A4, A3, A2, A1, 50 × 70 cm, 18 × 24 in, or your own size, from 100 to 1200 mm each
  way. A named paper stands upright for Portrait, and otherwise lies wide. Your own size never
  turns. It starts as 600 × 400, and is remembered while you try others.
- You can also leave the paper "As the sheet", which is 600 mm long. That has no margin or bleed,
  and keeps yours in fields that are turned off.
- A length is whole millimeters, in digits alone, and is taken when you press Enter or leave its
  field. Anything else changes nothing, and the page gives the range. The bleed can be up to 10 mm.
- The sheet is centered on the paper, which never affects how its tiles are laid, dealt or inked. If
  the water stops short, even if only of the bleed, a note under the print says so. That note also
  gives the smallest tiles' width, and warns if it's under 1 mm.
- The screen shows the paper as it will be cut. A stream that's trimmed away keeps its card, its
  lock and its shape in the SVG and the PDF. If any of a locked stream shows, its padlock is on that
  part.
- The SVG and the PDF have one shape for each stream. The PDF's trim box is at the paper's edge, and
  its bleed box is at the page's.
- The PNG is 300 dpi, or less if its long side would pass 8,000 pixels, and records its resolution.
  But for "As the sheet" it's 3,600 pixels long, and neither it nor the menu gives a dpi. A second
  PNG is ignored while the first is being made.

### Undo, and what the browser keeps

- Undo has 200 steps, and its keys work even in the word's field or one of the paper's. A new paper
  and the margin that it lowers are one step. A reload empties Undo, and so can another tab, even by
  a double click to zoom.
- The browser keeps one design, which all tabs share. A killed browser can lose the last minute, and
  a reload loses what's been typed since the last pause. A saved file can't be opened again for
  editing.
- An older design still saves the same files, and keeps its locks, if its word printed in full. That
  outranks clear accents, so those of a letter such as Ế or Ễ stay close, and may meet on the tiles,
  as do those of a pair such as ĨĨ.
- The browser keeps the choices and a seed, and not the picture. So if a saved word has since gained
  a letter or an accent, or had one redrawn, a lock may be dropped, or stay on a stream that now has
  another shape.

## For the next programmer

    stet prove             # proves the claims
    stet test --scripts    # runs the tests, some of them in Chromium
    stet release           # writes the site to site/dist

The code is all in site/src, and a print passes through it in this order.

| Where | What's there |
|-|-|
| word.stet, design.stet, studio.stet | The word's limit, the designer's choices, and the page's state |
| letters/ | From the word to a stencil |
| rules/ | From the stencil to tiles, their faces, streams and inks, and the turns made by hand |
| paper/ | The papers, and how the sheet fits on one |
| drawing/ | From streams to SVG paths and colors, and their place on the paper |
| files/ | The SVG, the PDF and the PNG |
| views/, app.stet | What's on the screen. To follow a click, read views/clicks.stet |

The longer proofs are in rules/proofs and paper/proofs. A rule's tests are beside it. Those that
open the page are in page_tests/, in a file for each subject, and share page_tests/helpers/. The
scripts in test/ give Chromium the input that a page test can't, such as real keys and the browser's
own counts of clicks.

If you add a letter, put it in letters/specimen.txt, and the failing test prints its picture. The
digests in page_tests/lasting.tests are of older letters and prints, and mustn't change.

The page uses Stet's look, icons, tabs, menus, toasts, tooltips, shortcuts, zoomable, gestures and
undo. It leaves out the dialog, since Undo makes it needless to ask before releasing locks. It sets
aside zoomable's double click, which goes by when a busy page hears a press. The switch is the
browser's own, and so are the sliders, which each have one thumb. Stet's PDF and PNG packages aren't
in the copy that this was built with, so files/ writes the PDF and the PNG's resolution itself.
