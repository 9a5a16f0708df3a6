// What a turn does to the print.
import test_tabs { css }
import ./handling { Spot, open_to_turn, pieces_of, turn, turn_hint }
import ./reading { Drawn, count_breaks, save, saved }

with test_tabs

const top_left = Spot { column: 0, row: 0 }

test "a turn takes twin arcs a quarter round, parts a stream, and is one step to undo" {
  set_time_limit(120s)
  tab = open_to_turn("")
  before = saved(tab)
  expect before.size == 28 and top_left.channels(before) == ["bottom-left", "right-top"]

  turn(tab, top_left)
  after = saved(tab)
  expect after.size == 29 and top_left.channels(after) == ["bottom-right", "left-top"]
  expect after.count(it => before.has(it)) == 27
  expect turn_hint(tab) == "29 streams. Click a tile to turn it clockwise."

  tab.click("Undo")
  expect saved(tab) == before
  tab.click("Redo")
  expect saved(tab) == after
  tab.click("Up close")
  expect tab.texts(css("#tally strong")) == ["29 streams."]
}

fn tiles_under(stream: Drawn) -> Int { Set.of(pieces_of(stream).map(it => it.0)).size }

test "a turn where the two longest streams pass leaves the rest, and four bring back the file" {
  set_time_limit(120s)
  tab = open_to_turn("")
  spot = Spot { column: 9, row: 1 }
  before = saved(tab)
  expect before.filter(it => spot.has(it)) == before[..2]
  expect before[..2].map(tiles_under) == [39, 30]

  turn(tab, spot)
  after = saved(tab)
  expect after.size == 28 and after.filter(it => spot.has(it)).map(tiles_under) == [63, 4]
  expect spot.others(after) == Set.of(before[2..]) and after[0].fill == before[0].fill

  for _ in 0..3 { turn(tab, spot) }
  expect save(tab, "SVG") == tab.downloads()[0]

  // Each of the four was a step of its own.
  for _ in 0..3 { tab.click("Undo") }
  expect saved(tab) == after
}

test "a fork's dead end goes round clockwise, and the long stream through it keeps its ink" {
  set_time_limit(240s)
  tab = open_to_turn("River")
  spot = Spot { column: 5, row: 9 }
  before = saved(tab)
  others = spot.others(before)
  expect spot.channels(before).has("bottom") and others.size == 372 and spot.has(before[3])

  for dead_end in ["left", "top", "right", "bottom"] {
    turn(tab, spot)
    after = saved(tab)
    expect spot.channels(after).has(dead_end)
    expect after.size == 374 and spot.others(after) == others
    expect after.first_where(it => spot.has(it))?.fill == before[3].fill
  }
}

test "a turned tile still meets the smaller ones beside it" {
  set_time_limit(120s)
  tab = open_to_turn("River")
  turn(tab, top_left)
  after = saved(tab)
  expect Set.of(top_left.channels(after).filter(it => it.has('-')))
    == Set.of(["bottom-right", "left-top"])
  expect count_breaks(after, 120, 80) == 0
}
