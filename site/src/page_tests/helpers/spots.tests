// Turns one of the largest tiles, and finds the water that's on it.
import test_tabs { BrowserTab }
import ./steps { click_at }
import ./svg_reader { Drawn, ends_of, openings }

// One of the largest tiles, which are 1,600 units wide. The top left one is at 0 and 0.
pub data Spot { column: Int, row: Int }

pub fn turn(tab: BrowserTab, spot: Spot) {
  click_at(tab, F64(spot.column * 1600 + 800), F64(spot.row * 1600 + 800))
}

// The outline of each of a stream's channels, and the spot that it's on.
pub fn pieces_of(stream: Drawn) -> List<(Spot, Text)> {
  stream.path.split('M').list()[1..].map(piece => {
    ends = ends_of("M{piece}")
    (x, y) = (ends.sum(it => it.0), ends.sum(it => it.1))
    [column, row] = [x, y].map(it => (it / F64(1600 * ends.size)).floor().to_int() else -1)
      else panic("there are two")
    (Spot { column, row }, "M{piece}")
  })
}

pub fn Spot.has(self, stream: Drawn) -> Bool { pieces_of(stream).any(it => it.0 == self) }

pub fn Spot.others(self, streams: [Drawn]) -> Set<Drawn> {
  Set.of(streams.filter(it => not @has(it)))
}

// Which sides its channels join, such as "left-top", or just "left" for a dead end.
pub fn Spot.channels(self, streams: [Drawn]) -> List<Text> {
  pieces = streams.flat_map(pieces_of).filter(it => it.0 == self)
  names = pieces.map(piece => {
    openings(piece.1).map(it => @side_at(it.x, it.y)).sorted().join("-")
  })

  names.sorted()
}

fn Spot.side_at(self, x: Int, y: Int) -> Str {
  if y == 16 * @row { return "top" }
  if y == 16 * @row + 16 { return "bottom" }
  if x == 16 * @column { "left" } else { "right" }
}
