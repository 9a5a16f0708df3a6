// What a turn does to the print, and how long it lasts.
import test_tabs { becomes_true, css, open_tab, wait }
import ./helpers/pdf_reader { read_pdf }
import ./helpers/png_reader { decode_png }
import ./helpers/screen { drawn_streams, is_chosen, locked_paths, stream_count, turn_hint }
import ./helpers/spots { Spot, pieces_of, turn }
import ./helpers/steps { enter_word, open_to_turn, save }
import ./helpers/svg_reader { Drawn, count_breaks, read_svg, saved_streams }

with test_tabs

const top_left = Spot { column: 0, row: 0 }

test "a turn takes twin arcs a quarter round, parts a stream, and is one step to undo" {
  set_time_limit(120s)
  tab = open_to_turn("")
  before = saved_streams(tab)
  expect before.size == 28 and top_left.channels(before) == ["bottom-left", "right-top"]

  turn(tab, top_left)
  after = saved_streams(tab)
  expect after.size == 29 and top_left.channels(after) == ["bottom-right", "left-top"]
  expect after.count(it => before.has(it)) == 27
  expect turn_hint(tab) == "29 streams. Click a tile to turn it clockwise."

  tab.click("Undo")
  expect saved_streams(tab) == before
  tab.click("Redo")
  expect saved_streams(tab) == after
  tab.click("Up close")
  expect tab.texts(css("#tally strong")) == ["29 streams."]
}

fn tiles_under(stream: Drawn) -> Int { Set.of(pieces_of(stream).map(it => it.0)).size }

test "a turn where the two longest streams pass leaves the rest, and four bring back the file" {
  set_time_limit(120s)
  tab = open_to_turn("")
  spot = Spot { column: 9, row: 1 }
  before = saved_streams(tab)
  expect before.filter(it => spot.has(it)) == before[..2]
  expect before[..2].map(tiles_under) == [39, 30]

  turn(tab, spot)
  after = saved_streams(tab)
  expect after.size == 28 and after.filter(it => spot.has(it)).map(tiles_under) == [63, 4]
  expect spot.others(after) == Set.of(before[2..]) and after[0].fill == before[0].fill

  for _ in 0..3 { turn(tab, spot) }
  expect save(tab, "SVG") == tab.downloads()[0]

  // Each of the four was a step of its own.
  for _ in 0..3 { tab.click("Undo") }
  expect saved_streams(tab) == after
}

test "a fork's dead end goes round clockwise, and the long stream through it keeps its ink" {
  set_time_limit(240s)
  tab = open_to_turn("River")
  spot = Spot { column: 5, row: 9 }
  before = saved_streams(tab)
  others = spot.others(before)
  expect spot.channels(before).has("bottom") and others.size == 372 and spot.has(before[3])

  for dead_end in ["left", "top", "right", "bottom"] {
    turn(tab, spot)
    after = saved_streams(tab)
    expect spot.channels(after).has(dead_end)
    expect after.size == 374 and spot.others(after) == others
    expect after.first_where(it => spot.has(it))?.fill == before[3].fill
  }
}

test "a turned tile still meets the smaller ones beside it" {
  set_time_limit(120s)
  tab = open_to_turn("River")
  turn(tab, top_left)
  after = saved_streams(tab)
  expect Set.of(top_left.channels(after).filter(it => it.has('-')))
    == Set.of(["bottom-right", "left-top"])
  expect count_breaks(after, 120, 80) == 0
}

test "a turn outlasts a palette, a paper and a reload, and shows in each view and tab" {
  set_time_limit(240s)
  tab = open_to_turn("")
  other = open_tab("/")
  turn(tab, top_left)
  for step in ["Indigo", "A3"] { tab.click(step) }
  streams = saved_streams(tab)
  expect streams.size == 29 and top_left.channels(streams) == ["bottom-right", "left-top"]

  tab.reload()
  expect drawn_streams(tab) == streams
    and drawn_streams(other) == streams
    and drawn_streams(open_tab("/")) == streams
  tab.click("Across the room")
  for i, stream in streams {
    expect tab.attribute(css(".distant path:nth-child({i + 1})"), "d") == stream.path
  }

  tab.click("Tiles")
  expect not tab.is_checked("Turn tiles") and drawn_streams(tab) == streams
  for step in ["Reshuffle", "Undo"] { tab.click(step) }
  expect saved_streams(tab) == streams
  for step in ["Square", "Landscape"] { tab.click(step) }
  expect saved_streams(tab).size == 28
}

test "all three files have the turned tile, and none has the outline" {
  set_time_limit(240s)
  tab = open_to_turn("")
  turn(tab, top_left)
  for step in ["Indigo", "A3"] { tab.click(step) }
  streams = saved_streams(tab)
  expect read_pdf(save(tab, "PDF").text()).shapes[1..].map(it => it.fill)
    == streams.map(it => it.fill)

  // The first place is on the new arc from right to bottom, and the second was on an old one.
  view = read_svg(tab.downloads()[0].text()).view
  png = decode_png(save(tab, "PNG").body)
  colors = [(1100.0, 1100.0), (500.0, 1100.0)].map(place => {
    scale = F64(png.width) / view.width
    (x, y) = ((place.0 - view.x) * scale, (place.1 - view.y) * scale)
    png.color_at(x.to_int_clamped(0, png.width), y.to_int_clamped(0, png.height))
  })

  arc = streams.first_where(it => top_left.channels([it]).has("bottom-right")) else panic("no arc")
  expect streams.size == 29 and colors == ["{arc.fill}ff", "#f6f0e1ff"]

  // The pointer rests on a tile, while the keys choose each file from the menu.
  for i, kind in ["SVG", "PDF", "PNG"] {
    tab.point_at(css(".print"), 2400.0, 2400.0)
    tab.press_in("Save print", "enter")
    tab.press_in(css("[role=menuitem]", showing: kind), "enter")
    expect becomes_true(60s, () => tab.downloads().size == 4 + i)
    expect tab.count(css(".outlined")) == 1 and tab.downloads()[3 + i] == tab.downloads()[i]
  }
}

test "a new mix, word or grain leaves nothing of a turn" {
  set_time_limit(120s)
  tab = open_to_turn("")
  fresh = saved_streams(tab)
  turn(tab, top_left)
  change = each("Springs", "Fine", "Hidden word")
  if change == "Hidden word" {
    for word in ["I", ""] { enter_word(tab, word) }
  } else {
    for step in [change, if change == "Fine" { "Medium" } else { change }] { tab.click(step) }
  }

  expect saved_streams(tab) == fresh
}

test "a new shape drops a turn and a lock, and one Undo brings back both" {
  set_time_limit(120s)
  tab = open_to_turn("River")
  tab.resize(1440, 900)
  turn(tab, top_left)
  for step in ["Up close", "Lock stream 1"] { tab.click(step) }
  locks = locked_paths(tab)
  tab.click("Square")
  expect stream_count(tab) == 366 and locked_paths(tab) == []
  expect tab.is_visible("New tiles released 1 lock. Undo goes back.")

  tab.click("Undo")
  expect is_chosen(tab, "Landscape") and stream_count(tab) == 375
  expect locked_paths(tab) == locks and locks.size == 1
}

test "a slip in the word that's mended costs no turns, and Undo's key takes one back" {
  set_time_limit(120s)
  tab = open_to_turn("")
  turn(tab, top_left)
  for typed in ["I", ""] {
    tab.type("Hidden word", typed)
    wait(1s)
  }

  tab.press("enter")
  expect saved_streams(tab).size == 29
  tab.press_in("Turn tiles", "ctrl+z")
  expect saved_streams(tab).size == 28
}

test "a stream that a turn made can be locked, recolored alone, and kept through a reshuffle" {
  set_time_limit(120s)
  tab = open_to_turn("")
  turn(tab, Spot { column: 9, row: 1 })
  before = saved_streams(tab)
  for step in ["Up close", "Lock stream 1", "Change the color of stream 1"] { tab.click(step) }
  after = saved_streams(tab)
  expect after[0].path == before[0].path and after[0].fill != before[0].fill
  expect after[1..] == before[1..]

  tab.reload()
  expect saved_streams(tab) == after
  tab.click("Reshuffle")
  expect saved_streams(tab).has(after[0])
    and saved_streams(tab) != after
    and locked_paths(tab) == [after[0].path]
}

test "two tabs that take turns each build on the other's" {
  set_time_limit(120s)
  one = open_to_turn("")
  fresh = saved_streams(one)
  other = open_to_turn("")
  for tab in [one, other, one] { turn(tab, top_left) }
  expect saved_streams(one).size == 29
    and saved_streams(other) == saved_streams(one)
    and other.is_disabled("Undo")
  turn(other, top_left)
  expect saved_streams(one) == fresh
}
