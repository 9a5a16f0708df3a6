// Divides the sheet into tiles, which get smaller toward the edges of the letters.
import ./square { Square, top_level, width_at }
import ./stencil { Sheet, Stencil }

part proofs/tiling

pub fn subdivide(stencil: Stencil) -> List<Square> {
  claim covers_once(result, stencil.sheet)
  claim is_balanced(result)

  // A square was split only for a letter's edge, or because it would otherwise be two steps larger
  // than a neighbor.
  claim every whole: Square {
    if (any tile in result { whole.level > tile.level and whole.contains(tile) }) {
      stencil.edge_crosses(whole)
        or (any other in result { whole.is_beside(other) and whole.level - other.level >= 2 })
    }
  }

  // Only the smallest tiles lie on a letter's edge.
  claim every tile in result { tile.level == 0 or not stencil.edge_crosses(tile) }

  var tiles = List<Square>()
  for row in 0..stencil.sheet.rows {
    for column in 0..stencil.sheet.columns {
      invariant is_tiled_before(stencil, tiles, column, row)

      largest = Square { level: top_level, column: u16(column), row: u16(row) }
      tiles.append(tiles_in(stencil, largest))
    }
  }

  // Both rules follow from how splits spread, as proofs/tiling.stet shows.
  proof neighbors_are_balanced(stencil, tiles)
  proof splits_are_needed(stencil, tiles)
  tiles
}

// The tiles cover each cell of the sheet exactly once, and nothing beyond it.
pub spec fn covers_once(tiles: [Square], sheet: Sheet) -> Bool {
  every x: Int {
    every y: Int {
      tiles.count(tile => tile.covers(x, y))
        == (if 0 <= x < sheet.width() and 0 <= y < sheet.height() { 1 } else { 0 })
    }
  }
}

// Neighbors differ by at most one size step.
pub spec fn is_balanced(tiles: [Square]) -> Bool {
  every a in tiles {
    every b in tiles {
      if a.is_beside(b) { a.level - b.level <= 1 }
    }
  }
}

fn tiles_in(stencil: Stencil, square: Square) -> List<Square> {
  proved require stencil.sheet.holds(square) and is_exposed(stencil, square)
  claim every tile in result { is_tile(stencil, tile) }
  claim every x: Int {
    every y: Int {
      result.count(tile => tile.covers(x, y)) == (if square.covers(x, y) { 1 } else { 0 })
    }
  }

  if not must_split(stencil, square) { return [square] }
  tiles_in(stencil, square.quarter(0, 0))
    + tiles_in(stencil, square.quarter(1, 0))
    + tiles_in(stencil, square.quarter(0, 1))
    + tiles_in(stencil, square.quarter(1, 1))
}

// The eight half-width squares that are beside a square, counted from its top left quarter.
const ring = [(0, -1), (1, -1), (2, 0), (2, 1), (1, 2), (0, 2), (-1, 1), (-1, 0)]

// If a half-width neighbor splits, its pieces are two steps smaller than this square.
fn must_split(stencil: Stencil, square: Square) -> Bool {
  claim result == splits(stencil, square)

  if square.level == 0 or not stencil.sheet.holds(square) { return false }
  if stencil.has_edge(square) { return true }
  for (across, down) in ring {
    if square.quarter(0, 0).moved(across, down) is some(neighbor)
        and must_split(stencil, neighbor) {
      return true
    }
  }

  false
}
