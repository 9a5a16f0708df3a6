// Helpers for page tests that turn tiles.
import test_tabs { BrowserTab, css, open_blank_tab, open_tab, wait }
import ./svg_reader { Drawn, ends_of, enter_word, openings }

pub fn open_to_turn(word: Str) -> BrowserTab {
  tab = open_tab("/")
  enter_word(tab, word)
  for step in ["Tiles", "Turn tiles"] { tab.click(step) }
  tab
}

// It waits afterward, so that the next click isn't a double one.
pub fn click_at(tab: BrowserTab, x: F64, y: F64) {
  tab.point_at(css(".print"), x, y)
  tab.pointer_down()
  tab.pointer_up()
  wait(1s)
}

pub fn open_on_phone(word: Str) -> BrowserTab {
  tab = open_blank_tab()
  tab.add_touch_screen()
  tab.resize(390, 844)
  tab.visit("/")
  enter_word(tab, word)
  for step in ["Tiles", "Turn tiles"] { tab.tap(step) }
  tab
}

pub fn tap_at(tab: BrowserTab, x: F64, y: F64) {
  tab.finger_down(css(".print"), x, y)
  tab.finger_up()
  wait(1s)
}

// One of the largest tiles, which are 1,600 units wide. The top left one is at 0 and 0.
pub data Spot { column: Int, row: Int }

pub fn turn(tab: BrowserTab, spot: Spot) {
  click_at(tab, F64(spot.column * 1600 + 800), F64(spot.row * 1600 + 800))
}

pub fn turn_hint(tab: BrowserTab) -> Text { tab.texts(css("#turn-hint")).join("") }

// The outline of each of a stream's channels, and the spot that it's on.
pub fn pieces_of(stream: Drawn) -> List<(Spot, Text)> {
  stream.path.split('M').list()[1..].map(piece => {
    ends = ends_of("M{piece}")
    (x, y) = (ends.sum(it => it.0), ends.sum(it => it.1))
    [column, row] = [x, y].map(it => (it / F64(1600 * ends.size)).floor().to_int() else -1)
      else panic("there are two")
    (Spot { column, row }, "M{piece}")
  })
}

pub fn Spot.has(self, stream: Drawn) -> Bool { pieces_of(stream).any(it => it.0 == self) }

pub fn Spot.others(self, streams: [Drawn]) -> Set<Drawn> {
  Set.of(streams.filter(it => not @has(it)))
}

// Which sides its channels join, such as "left-top", or just "left" for a dead end.
pub fn Spot.channels(self, streams: [Drawn]) -> List<Text> {
  pieces = streams.flat_map(pieces_of).filter(it => it.0 == self)
  names = pieces.map(piece => {
    openings(piece.1).map(it => @side_at(it.x, it.y)).sorted().join("-")
  })

  names.sorted()
}

fn Spot.side_at(self, x: Int, y: Int) -> Str {
  if y == 16 * @row { return "top" }
  if y == 16 * @row + 16 { return "bottom" }
  if x == 16 * @column { "left" } else { "right" }
}
