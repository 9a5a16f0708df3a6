# Reviews

The owner has settled the seven questions below: each of those things stays as it is. The bugs have
been fixed, apart from the last one, about the ink of the shorter water.

## 2027-01-08, after "Turn one tile by hand"

I drove the built page in headless Chromium 156, with scripted mouse, keys and touch. The script gave
each click the count that a system would, so none of this was tried with a real mouse. Each case
starts from a fresh page, in a window of 1440 by 900.

### Bugs

**1. A double click in the Save menu erases the last turn or lock, and nothing brings it back.**

- Input: in *Tiles*, switch on "Turn tiles", and turn the top left tile of "River". There are 375
  streams. Wait as long as you like, open "Save print", and double-click "SVG".
- Right: the file is saved, and the design stays as it is. Saving isn't an edit, and README.md says
  that each turn is one Undo step and shows in every file.
- Seen: the file has 375 streams, but the page goes back to 374 without a word. Undo and Redo are both
  off. The next file that she saves lacks the turn, and so does the page after a reload.
- It's the same with "PDF" and "PNG", at 1280 by 720 and 1920 by 1080, and for a lock that was made by
  a click on the print. A double click on the print lost the last turn too, when the mouse slid 5
  pixels during its first press.

**2. Typing over a word that has "ß" loses the first letter of the new word.**

- Input: type "Grüße" and press Enter. Select the word, by Ctrl+A, a double click or tabbing into the
  field, and type "Anna".
- Right: the print says ANNA, as it does after "Grüsse". The page draws ß, and the owner asked that
  anything typed but not printed be named in the hint.
- Seen: the field and the print say NNA, with the ordinary hint. Pasting "Anna" over the word leaves
  the field empty. "Straße", "Fluß" and "Große Liebe" lose a letter in the same way.
- A bare field that's styled in capitals does this too in this Chromium, so other browsers may not.

**3. Two quick clicks can both zoom and turn tiles, or do neither.**

- Input: clear the word, and switch on "Turn tiles". Click the middle of a tile twice, 150 ms apart,
  with the mouse moving 6 to 20 pixels in between, so that the browser counts two single clicks.
- Right: a zoom and no turn, since "a double click only zooms". Or else two turns and no zoom.
- Seen: the print zooms to twice its size, and the tile is turned twice as well.
- The other way round: click twice on one spot, 400 ms apart, which the browser counts as a double
  click under a usual setting of 500 ms. The tile turns and turns back, nothing zooms, and the page
  says nothing. A third click at that pace does nothing either.

### For the owner to decide

- **Should a turn bring back an ink that she has replaced?** Clear the word, and turn the eighth tile
  of the top row four times. Lock the longest stream, change its color, unlock it, and turn that tile
  again. The whole stream goes from her #27899c back to #1f6187, which neither stream on that tile
  had. README.md allows this, by where a stream "began", but she can't see that, and the ticket asks
  that inks change "as little as is practical".
- **Should the page say when it drops turns?** The R key, a new shape, or a tile's slider moved one
  step and back drops every turn with no message, though released locks get one. Only Undo brings them
  back, and a reload empties that.
- **Should a zoom in one tab empty another tab's Undo?** A double click on a stream in a second tab
  leaves the design as it was, but turns off Undo in the first. Undo also stops at 200 steps. README.md
  gives neither rule.
- **Should the hint say when a pasted word is cut?** "Wolfeschlegelsteinhausen" becomes
  "Wolfeschlegelste", and the hint gives only its usual "Up to 16 characters".
- **Is the Ễ of "Nguyễn" clear enough?** In "Nguyễn Tiến" its two accents all but meet, and look
  rather like an X. README.md says that they stay so for the sake of older prints.

### Tried, with no bug found

- Some 3,900 random steps, with about 950 turns among locks, new inks, mixes, papers, words, Undo and
  reloads. A separate tracer found each stream connected and unbroken. Locked streams and those off a
  turned tile stayed as they were, four turns came round, and the saved SVG matched the screen.
- Odd text: lone and stacked accents, emoji, Hebrew, markup, control characters and invisible spaces.
  Widths, margins and bleeds at and past their limits, and paper of 100 by 1200 mm.
- Very large prints, of up to 32,302 streams on 1200 by 1200 mm. No step or file took 3 seconds.
- Drags, double taps on a slowed phone, Back after a change in another tab, full storage, and a saved
  design that was cut short or named tiles and streams that aren't there.

## 2027-01-08, a second look

The code is the same as above, and I looked where that review didn't. I drove the built page in
headless Chromium, with scripted mouse, keys and touch, so no real phone or input method was tried.
Each case starts from a fresh page, in a window of 1440 by 900 unless it says otherwise.

### Bugs

**1. On a phone, scrolling past a tile's slider deals the print again and drops every turn.**

- Input: on a touch screen of 390 by 844, turn the top left tile of "River". There are 375 streams.
  Scroll down to the choices, and go on with a swipe straight up that begins on the middle of the
  slider under Narrows.
- Right: the page scrolls, and the design stays as it is. Scrolling isn't an edit, and she has to
  scroll past those six sliders to reach the inks and the paper.
- Seen: the page scrolls, but Narrows goes from off to 5, the print has 759 streams, and the turn is
  gone. The print is out of sight by then, and there's no message. Undo brings it back until a reload.
- A bare slider moves under such a swipe too in this Chromium, so other browsers may not.

**2. Typing into the middle of a name with combining accents scrambles it.**

- Input: enter "Nguyễn Hương" with its accents typed after their letters, as e, U+0302, U+0303, then
  u, U+031B and o, U+031B. Put the caret before the H, and type "Thị ", a quarter of a second a key.
- Right: NGUYỄN THỊ HƯƠNG. That's 16 characters, and README.md says that these accents take no room.
  It's what the page gives if the accents were part of their letters, or if she types very fast.
- Seen: after the T, the caret jumps to the end of the field. The field and the print say
  NGUYỄN THƯƠNGHỊ, with the ordinary hint.
- In "Trần Hương", entered the same way, typing "Thị" with a separate dot puts that dot under the G.

**3. A phone's heart counts as two characters, so a word of 16 loses its last letter.**

- Input: type or paste "Elisabeth ❤️ Paul", with the heart that an emoji keyboard gives (U+2764,
  U+FE0F).
- Right: ELISABETH ♥ PAUL. She sees 16 characters, the page draws this heart, and the same words with
  a plain ♥ print in full.
- Seen: the field and the print end in PAU, and the hint says only "Up to 16 characters". With two
  hearts, "Anna ❤️ Tom ❤️ Mia" ends in M. Unlike the long paste above, these are within the limit.

**4. Very rarely, a new stream takes the ink of the shorter water.**

- Input: clear the word, and set the sliders of every tile but Springs to 5. Turn these tiles, by row
  and column from 1 at the top left: (3,4), (3,4), (3,5), (2,4), (2,5), (2,4), (3,5), (3,5), (2,4), (2,5).
- Right: the last turn meets a stream of 10 channels in #1f6187 and a pond of 2 in #4a80b8. It makes a
  stream of 8 channels on a route that the print hasn't had before. That should be #1f6187, since
  README.md says that "a new stream takes the ink that runs most of its length".
- Seen: all of it is #4a80b8. This was the only such case among 80,531 new streams, in 60,000 random
  turns that I ran on the rules alone.

### For the owner to decide

- **Should putting the mix back put the print back?** Lock the longest stream of "River", and in one
  drag move Fork's slider a step and back. The mix is as it was, but only 5 of the 374 streams are.
  And switching Twin arcs off and on leaves it at 5, where it was 10, so that makes another print too.
- **Should a second PNG wait for the first?** On A1, save a PNG, choose Indigo, and save another while
  the button's spinner still shows. The menu takes the click, but only the first file comes, with no
  message. The spinner lasted 0.8 seconds here, and 2.3 with the processor slowed four times.

### Tried, with no bug found

- The files as pictures, for a print with all six tiles, a margin and water that stops short. The PDF
  looked right in Chromium's viewer, and no pixel of the PNG was far from the drawn SVG's.
- Sixteen saved prints, read by eye, with Swedish, Latvian, Polish, Czech and Turkish names, a date and
  punctuation. Every letter and accent was there, though an umlaut's dots can be very small.
- Mixes that make streams of over 1,000 channels, with locks, reshuffles, reloads and turns. A turn was
  always quicker than a reshuffle.
- Runs of quick clicks on Reshuffle, Undo, Redo, the cards and the zoom buttons. R and Ctrl+Z with the
  focus on a slider, a card or the switch, with Caps Lock, and Ctrl+Z on a Cyrillic keyboard.
- Vietnamese through an input method, saving with a margin typed but not entered, blocked storage, dark
  mode, and screens of 320 by 568 and 932 by 430.
