part of tile

// The proof of Layout.new's claims. None of this runs.

proof fn lies_on_sheet(sheet: Sheet, squares: [Square], square: Square) {
  require covers_once(squares, sheet) and squares.has(square)
  claim sheet.holds(square)

  (x, y) = (square.right() - 1, square.bottom() - 1)
  prove squares.count(tile => tile.covers(x, y)) > 0
}

proof fn is_only_cover(
  sheet: Sheet,
  squares: [Square],
  one: Square,
  other: Square,
  x: Int,
  y: Int,
) {
  require covers_once(squares, sheet) and squares.has(one) and squares.has(other)
  require one.covers(x, y)
  claim one == other or not other.covers(x, y)

  prove squares.count(tile => tile.covers(x, y)) <= 1
}

// The cell just outside a side, some cells from that side's left or top end.
spec fn cell_beyond(square: Square, side: Side, along: Int) -> (Int, Int) {
  match side {
    0 => (square.left() + along, square.top() - 1)
    1 => (square.right(), square.top() + along)
    2 => (square.left() + along, square.bottom())
    else => (square.left() - 1, square.top() + along)
  }
}

// Whatever covers such a cell is a neighbor, since it can't cover the cell just inside as well.
proof fn cover_is_across(
  sheet: Sheet,
  squares: [Square],
  square: Square,
  side: Side,
  along: Int,
  other: Square,
) {
  require covers_once(squares, sheet) and squares.has(square) and squares.has(other)
  require 0 <= along < square.width()
  require other.covers(cell_beyond(square, side, along).0, cell_beyond(square, side, along).1)
  claim is_across(square, side, other)

  (x, y) = cell_beyond(square, side, along)
  is_only_cover(
    sheet,
    squares,
    square,
    other,
    min(max(x, square.left()), square.right() - 1),
    min(max(y, square.top()), square.bottom() - 1),
  )
}

// has_smaller_neighbor looks at just one half of a side. A tile there that wasn't smaller would
// cover the other half too.
proof fn one_neighbor_tells(
  sheet: Sheet,
  squares: [Square],
  known: Set<Square>,
  square: Square,
  side: Side,
  other: Square,
) {
  require covers_once(squares, sheet) and is_balanced(squares)
  require every it: Square { known.has(it) == squares.has(it) }
  require squares.has(square) and squares.has(other) and is_across(square, side, other)
  claim has_smaller_neighbor(known, square, side) == (other.level < square.level)

  (x, y) = cell_beyond(square, side, 0)
  lies_on_sheet(sheet, squares, square)
  lies_on_sheet(sheet, squares, other)
  prove squares.count(tile => tile.covers(x, y)) == 1
  prove every first in squares {
    if first.covers(x, y) {
      has_smaller_neighbor(known, square, side) == (other.level < square.level)
    }
  } by {
    cover_is_across(sheet, squares, square, side, 0, first)
    neighbors_match(sheet, squares, square, side, first, other)
    neighbors_match(sheet, squares, square, side, other, first)
    prove every half in squares {
      if half.covers(x, y) { half == first }
    }

    looks_at_first_cell(sheet, known, square, side)
  }
}

proof fn looks_at_first_cell(sheet: Sheet, known: Set<Square>, square: Square, side: Side) {
  require sheet.holds(square)

  spec cell = cell_beyond(square, side, 0)
  claim has_smaller_neighbor(known, square, side) == any half: Square {
    known.has(half) and half.level == square.level - 1 and half.covers(cell.0, cell.1)
  }
}

proof fn neighbors_match(
  sheet: Sheet,
  squares: [Square],
  square: Square,
  side: Side,
  large: Square,
  other: Square,
) {
  require covers_once(squares, sheet) and squares.has(large) and squares.has(other)
  require is_across(square, side, large) and is_across(square, side, other)
  claim if large.level >= square.level { large == other }

  along =
    max(0, if side % 2 == 0 { other.left() - square.left() } else { other.top() - square.top() })
  (x, y) = cell_beyond(square, side, along)
  is_only_cover(sheet, squares, other, large, x, y)
  prove if large.level >= square.level { large.covers(x, y) }
}

proof fn connectors_are_found(sheet: Sheet, known: Set<Square>, tiles: [Tile]) {
  spec squares = tiles.map(it => it.square)

  require covers_once(squares, sheet) and is_balanced(squares)
  require every it: Square { known.has(it) == squares.has(it) }
  require every tile in tiles {
    every side: Side {
      tile.meets_smaller[side] == has_smaller_neighbor(known, tile.square, side)
    }
  }

  claim has_its_connectors(tiles)

  prove every tile in tiles {
    every other in tiles {
      every side: Side {
        if is_across(tile.square, side, other.square) {
          tile.meets_smaller[side] == (other.square.level < tile.square.level)
        }
      }
    }
  } by {
    one_neighbor_tells(sheet, squares, known, tile.square, side, other.square)
  }
}

// How far along its side a port's cell is.
spec fn cells_along(tile: Tile, port: Port) -> Int {
  tile.square.width() * (if port.side < 2 { port.place } else { 4 - port.place }) / 4
}

proof fn port_is_met(sheet: Sheet, tiles: [Tile], tile: Tile, port: Port) {
  spec squares = tiles.map(it => it.square)

  require covers_once(squares, sheet) and is_balanced(squares) and has_its_connectors(tiles)
  require tiles.has(tile) and tile.has_port(port) and tile.mouth(port).is_inside(sheet)

  claim any other in tiles { other.opens_toward(tile.mouth(port), port.side) }

  (x, y) = cell_beyond(tile.square, port.side, cells_along(tile, port))
  prove squares.count(it => it.covers(x, y)) == 1
  prove every other in tiles {
    if other.square.covers(x, y) { other.opens_toward(tile.mouth(port), port.side) }
  } by {
    cover_is_across(sheet, squares, tile.square, port.side, cells_along(tile, port), other.square)
    prove is_across(other.square, (port.side + 2) % 4, tile.square)
    ports_line_up(tile, port, other)
  }
}

proof fn ports_line_up(tile: Tile, port: Port, other: Tile) {
  spec cell = cell_beyond(tile.square, port.side, cells_along(tile, port))
  spec facing = (port.side + 2) % 4

  require other.square.covers(cell.0, cell.1) and is_across(tile.square, port.side, other.square)
  require -1 <= tile.square.level - other.square.level <= 1 and tile.has_port(port)
  require tile.meets_smaller[port.side] == (other.square.level < tile.square.level)
  require other.meets_smaller[facing] == (tile.square.level < other.square.level)

  claim other.opens_toward(tile.mouth(port), port.side)

  if other.square.level <= tile.square.level {
    prove other.mouth(Port { side: facing, place: 2 }) == tile.mouth(port)
  } else {
    prove other.mouth(Port { side: facing, place: 1 }) == tile.mouth(port)
      or other.mouth(Port { side: facing, place: 3 }) == tile.mouth(port)
  }
}
