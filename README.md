# Rivulets from Square Tiles

A page for making prints that read as wandering water up close, and as a word from across the room.
Square tiles in four sizes carry the water, and grow finer toward the edges of the letters.

It's written in Stet, whose pages are experimental. This one has been tried only in Chromium.

    stet run --watch    # serves the page, and needs Node 22.15 or later
    stet prove          # proves the claims
    stet test           # runs the tests, some of them in Chromium, and with --scripts those in test/
    stet release        # writes the site to site/dist

## Using it

1. **Type a word,** of up to 16 characters. The page draws its own capitals: A to Z with common
   accents, all of Vietnamese and Romanian, digits and a few signs. It names anything that it has to
   leave out.
2. **Choose tiles** among six that bear arcs, forks and dead ends, and how many of each. If none of
   yours can turn along a letter's edge, twin arcs stand in there, and the page says so.
3. **Choose inks and a sheet,** and how hidden the word is. *Up close* zooms, *Tiles* shows the seams
   and connectors, and *Across the room* hangs the print on a wall.
4. **Click a stream to lock it,** and **Reshuffle** (R) the rest. The cards under the print lock
   streams by keyboard too, and their slider goes through them all, ten at a time. A locked stream's
   card can give it another ink. A double click only zooms.
5. **Turn a tile** to mend one spot. In *Tiles*, switch on "Turn tiles", and click or tap it.
6. **Choose a paper,** with a margin and a bleed, or leave it "As the sheet".
7. **Save the print** as an SVG or a PDF, with one shape for each stream, or as a PNG.

On the screen, a locked stream is outlined in a highlighter's color that's near the paper's lightness,
so the word still reads with the locks on. No mark is in a saved print, and the zoom buttons lie
clear of the print.

A lock holds whole tiles, so other water on those tiles stays put too. Locks outlast a new mix of
tiles, and take the matching ink of a new palette. A new word, shape or grain lays the tiles afresh,
which releases them, unless you type the old word again before you press Enter or leave the field.
A word that's lettered just the same, as "Tamiḻ" and "Tamil" are, keeps them. Undo (Ctrl+Z or ⌘Z)
takes back a change, even from that field or one of the paper's. It has 200 steps, and another tab
can empty it, even by a double click to zoom.

The browser keeps one design, which all tabs share, and no Undo. It has the choices and a seed, and
not the picture, so a saved design whose word has since gained a letter or an accent may lose its
locks. A killed browser can lose the last minute, and a reload loses what's been typed since the last
pause. A saved file can't be opened again for editing.

## Clicks and swipes

Saving, zooming and scrolling never change the design, or take back an earlier edit.

- **Two clicks or taps on the print are a double click if the second press comes less than 350 ms
  after the first, and less than 24 pixels from it.** A double click only zooms. Any other pair is two
  single clicks, which each turn or lock, and don't zoom. That holds whatever the browser counts.
- The first half of a double click shows its turn or lock, and the second takes that back. A longer
  run of such clicks only zooms too, at every second one. A press that slides more than a few pixels
  is a drag, which turns and locks nothing. It can still be the first half of a double click, or the
  second if it ends less than 24 pixels from where it began.
- A double click that begins off the print, as in the Save menu, does nothing on it. That's one that
  the browser counts, or a second press within half a second and 24 pixels.
- A swipe up or down from a slider only scrolls, and a touch that stops a coasting page does nothing.
  A tap or a sideways drag sets the slider.

## Turning a tile

- "Turn tiles" is off when the page opens, and only acts in *Tiles*. While it's on, the tile under the
  pointer is outlined, and a click or tap turns it, even on a padlock. A double click only zooms, and a
  click on the margin, or on bare paper outside the tiles, does nothing.
- A turn takes the motif a quarter clockwise, and the connectors stay on their sides. It changes no
  other tile, and a stream with no water on that tile keeps its shape and ink.
- Three kinds of tile don't turn, and the line under the switch says why: Springs, which would look no
  different; a tile whose water would then cross a letter's edge; and one that a locked stream is on.
- A new stream takes the ink that runs most of its length. So when two join, the shorter takes the
  longer's ink, and when one parts, both halves keep it.
- A stream that comes back has the ink that it had. So four turns of one tile bring back the print
  exactly, even with other tiles turned and turned back in between. But once you give a stream an ink
  from its card, the earlier ones that began in its water count as new. Those that began elsewhere
  don't, so a turn can bring back an ink that you replaced.
- Each turn is one Undo step. Turns outlast a reload, a new palette and a new paper, and show in every
  view, tab and file. A reshuffle or a new mix deals a turned tile again, unless a locked stream is on
  it. A new word, shape or grain drops the turns whenever it would release the locks.
- Turns are dropped with no message, and putting the mix back needn't put the print back. Undo does.
- **A known limit:** very rarely, a new stream takes the ink of the shorter water. A review saw it once
  in 80,531 new streams, and REVIEWS.md has the steps.
- A design with no turns saves the files that it did before tiles could be turned.

## Paper and the files

**Colors are RGB** in all three files, with no color profile. A shop that prints in CMYK has to
convert them.

- The paper is A4, A3, A2, A1, 50 × 70 cm, 18 × 24 in, or your own size, from 100 to 1200 mm each way.
  A named paper stands upright for Portrait, and otherwise lies wide. Your own size never turns. It
  starts as 600 × 400, and is remembered while you try others.
- The margin is bare paper, up to a quarter of the shorter side. A smaller paper lowers it, in the same
  Undo step. The bleed is how far a file runs past each edge of the paper, up to 10 mm.
- A length is whole millimeters, in digits alone, and is taken when you press Enter or leave its field.
  Anything else changes nothing, and the page gives the range.
- Choosing paper, margin or bleed never changes a tile, a stream, an ink or a lock.
- The sheet is centered, and just covers the paper inside the margin, or with no margin the bleed too.
  But a tile that holds part of a letter or an accent stays 5 mm from the margin or the paper's edge.
  If that makes the sheet smaller, a note under the print says that the water stops short, even if
  it's only short of the bleed. That note also gives the smallest tiles' width, and warns under 1 mm.
- The screen shows the paper as it will be cut. A stream that's trimmed away keeps its card, its lock
  and its shape in the SVG and the PDF. If any of a locked stream shows, its padlock is on that part.
- The PDF's trim box is at the paper's edge, and its bleed box at the page's. The PNG is 300 dpi, or
  less if its long side would pass 8,000 pixels, and records its resolution. A second PNG is ignored
  while the first is being made.
- "As the sheet" is 600 mm long. It has no margin or bleed, and keeps yours in fields that are turned
  off. It saves exactly the SVG and the PNG that it did before there were papers. So that PNG is 3,600
  pixels long, and neither it nor the menu gives a dpi.

## Letters and the hint

- No letter is lost for the sake of its accent, which is any combining mark, typed as part of the
  letter or after it. The letter has those accents that the page can draw, and the hint says "An
  accent is missing from: ḻ."
- A character that the page can't draw at all is named after "Left out:". Each list names a character
  once, with its accents, in the order typed. An accent that begins a word is named alone.
- The sheet stops growing, to keep the page quick. If a letter's upright stroke is then set less than
  2.5 of the smallest tiles wide, the hint says that the letters may be hard to read. That follows the
  print that's shown, stops nothing, and is never in a saved print.
- When several messages apply, the hint gives them all. That includes "Open water", if nothing is left.
- An accent takes none of the 16 characters, provided that Unicode has one character for it and its
  letter, as it does for all of Vietnamese and Romanian. A heart, ❤ or ♥, is one character, with or
  without the U+FE0F that an emoji keyboard adds.
- Within the 16 characters, the field loses nothing that's typed or pasted. A paste is cut to 16
  characters, or to the room that's left, with no message. What's in the field already stays.
- Each accent is on its own letter, and a second goes beyond the first. A horn fits only an O or a U.
  Đ serves for Icelandic Ð too.
- A word that has once printed in full goes on saving the same print, and keeps its locks. That
  outranks clear accents: those of a letter such as Ế or Ễ stay close, and may meet on the tiles, as do
  those of a pair such as ĨĨ.

## The rules, and how they're checked

The rules in this table are **proved,** provided that the code finishes without a panic, which is only
tested. The claims are in site/src, and the longer proofs are in rules/proofs and paper/proofs.

A *channel* is one piece of water on a tile, and an *opening* is where it meets the tile's border. To
*deal* a tile is to pick its motif and which way it faces. The *design* is all that you've chosen.

| Rule | Where |
|-|-|
| Once a character is split into capitals and accents, no capital that the page can draw is dropped, whatever the accents are. | letters/glyph.stet |
| Text that fits in the 16 characters isn't cut, and what's kept of longer text does fit. | word.stet |
| The tiles cover the sheet exactly once. | rules/tiling.stet |
| Tiles that share a stretch of border differ by at most one size step. Those that meet only at a corner aren't neighbors. | rules/tiling.stet |
| A square is split only if a letter's edge crosses it, or if it would be two steps larger than a neighbor. Only the smallest tiles lie on an edge. | rules/tiling.stet |
| Where two tiles meet, one has a connector exactly when the other is smaller. Each opening in a tile's border faces one in a neighbor's, or runs off the sheet. | rules/tile.stet |
| Whatever a tile bears, it has a channel at each of its openings, and none that ends elsewhere on its border. | rules/face.stet |
| A tile is dealt a chosen motif, unless a lock keeps it as it was. Twin arcs stand in only when every motif is off, or on a letter's edge that no chosen motif can follow. | rules/deal.stet, rules/mix.stet |
| No channel that's dealt leads from inside a letter to outside. | rules/deal.stet |
| Every channel of every tile is in a stream. Each stream is connected, has all the channels that it meets, and has nothing else. | rules/streams.stet, rules/pattern.stet |
| The print has one shape in one color for each stream, made of the outlines of its channels. Water that meets is the same color. | drawing/print.stet |
| Every locked stream comes through a reshuffle or a new mix with the same channels and ink, and so the same shape and color. It stays locked. | design.stet, rules/pattern.stet |
| A reshuffle or a new mix keeps only the tiles and inks of locked streams. Every other tile is dealt again, even a turned one. | design.stet, rules/pattern.stet |
| Locking or unlocking one stream changes nothing else in the design. | design.stet |
| A turn changes which way one tile faces, by one step of four, and changes no other tile. Every stream that has no water on that tile, or is locked, keeps its channels and ink. | design.stet, rules/pattern.stet |
| A turn is refused exactly when the tile is Springs, would lead water across a letter's edge, or has a locked stream on it. | design.stet, rules/turning.stet |
| Four turns of one tile in a row bring back every tile, and every stream with its ink. | rules/pattern.stet |
| A new word or sheet either keeps all the locks and turns, with their tiles and inks, or drops them all. It changes nothing else. | design.stet |
| Once a saved design is fitted to today's tiles, every lock is on a stream, and no channel crosses a letter's edge. Only the locks, kept tiles and turns that don't fit are dropped. | design.stet |
| A new paper, margin or bleed changes nothing else in the design. | design.stet |
| A margin is never over a quarter of the paper's shorter side. A new paper lowers it just that far, if it has to, and keeps the other lengths. | paper/paper.stet |
| No tile that holds part of a letter or an accent is trimmed. On any paper but "As the sheet", each is at least 5 mm from the margin or the edge. | paper/fit.stet |
| On such paper, the sheet just covers what's inside the margin, or with no margin the bleed too. It stops short only to keep those 5 mm, and is then as large as they allow. | paper/fit.stet |

Letters are measured only at the corners of a grid of the smallest tiles. An edge crosses a square
that has some of those points inside a letter and some outside. A tile holds part of a letter if any
of its points is inside one, and an opening counts as inside or outside by one point beside it.

The proofs stop in these places, and what lies beyond is **only tested.**

- **They don't say that the word is drawn right,** but take as given what's inside a letter. Tests
  compare each character with its picture in letters/specimen.txt, check where the word and its
  accents lie, and read one back from a saved print. They also cover splitting the text into
  characters, and all that the hint says. If you add a letter, put it in the specimen, and the failing
  test prints its picture. lasting.tests has digests of the older letters and of some prints, which
  mustn't change.
- **They take the counting of the 16 characters as given,** and don't say how much of longer text is
  kept, or what the field shows. Page tests type and paste hearts, accents and emoji anywhere in a
  word, and compare the field with a plain list. test/keys.mjs types over selections with real keys,
  and through an input method.
- **They cover the changes in the table, but not the clicks and keys that make them,** nor how
  studio.stet feeds one stage into the next. So nothing proves that a lock or a turn stays until you
  take it away. Page tests lock several streams, recolor them and deal again in each way. After
  every event they check that each lock is on a stream that's shown. They also cover which stream a
  click finds and which is lit, zooming, Unlock all, the choice of inks, when a new word or sheet
  releases the locks, undo, and saving and reopening a design.
- **They say nothing of "Clicks and swipes".** Page tests try pairs and runs of clicks and taps on both
  sides of each limit, double clicks in the Save menu, and swipes on every slider. test/clicks.mjs adds
  the browser's own counts, and presses that are heard late. Stopping a coasting page was tried once
  with scripted touch, and has no test. None of it has been tried on a real phone.
- **They don't say that a turn is drawn a quarter clockwise,** or that a tile which turns once can go
  all the way round. Tests show both, and also that only Springs look the same when turned, and that
  four turns save the same SVG byte for byte. Page tests cover the switch, the outline, which tile a
  click or tap finds, the reasons given, and that a turn shows in each view, tab and file. Its speed
  was measured by hand, at some 60% of a reshuffle's time.
- **They don't say which ink a new stream takes,** or that an ink from a card outlasts a turn on that
  stream. One function is proved to pick the ink that runs furthest, but by its own unproved measure of
  length. Tests join and part streams, recolor them between turns, and turn several tiles back in any
  order.
- **They don't say that a lock outlasts new lettering.** If a letter of a saved word is redrawn, a lock
  may be dropped, or stay on a stream that now has another shape.
- **They say what may be dealt, but not how often.** Tests show that a reshuffle does change the
  other streams, and that motifs come in proportion.
- **They take a channel's outline and an ink's color as given.** Tests check which channels each motif
  has, that those which aren't joined never touch, and that no two inks of a set are the same.
- **They end at the print's list of shapes.** Page tests read back the screen and the SVG, and look
  there for gaps, overlaps, wrong counts, and water that breaks off or changes color. They decode the
  PNG, and expect the SVG's color at every opening, and bare paper on a grid of corners. They don't
  look at its other pixels.
- **They end at the sheet's scale on the paper, and take it to be centered.** Drawing it there is only
  tested. Page tests measure the paper, the margin and the sheet in the three views and the SVG, and
  compare the PNG with that. They read the PDF back, and expect its boxes, the SVG's colors, and each
  line and curve to end where the SVG's does. Tests also cover the papers' sizes, the fields and their
  ranges, the note under the print, the padlocks, and the PNG's pixels and resolution.

Whether a word can be read, with locks or without, was judged by eye, and so were the pictures that
the tests expect. Tests compare the locks' colors with the papers and inks, and measure where the zoom
buttons lie. A PDF was looked at in Chromium's viewer, and hasn't been through a shop's preflight.

## The code

It's all in site/src, and a print passes through it in this order.

| | |
|-|-|
| design.stet, studio.stet | The designer's choices, and the page's state |
| letters/ | From the word to a stencil |
| rules/ | From the stencil to tiles, their faces, streams and inks, and the turns made by hand |
| paper/ | The papers, and how the sheet fits on one |
| drawing/ | From streams to SVG paths and colors, and their place on the paper |
| files/ | The SVG, the PDF and the PNG |
| views/, app.stet | What's on the screen |

The page uses Stet's look, icons, tabs, menus, toasts, tooltips, shortcuts, zoomable, gestures and
undo. It leaves out the dialog, since Undo makes it needless to ask before releasing locks. It sets
aside zoomable's double click, which goes by when a busy page hears a press, for the rule in
views/clicks.stet. The switch is the browser's own, and so are the sliders, which each have one thumb.
Stet's PDF and PNG packages aren't in the copy that this was built with, so files/ writes the PDF
and the PNG's resolution itself.
