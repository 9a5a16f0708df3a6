part of tiling

// The proof of subdivide's claims. None of this runs.

// What must_split returns, for squares of any size and place.
spec fn splits(stencil: Stencil, square: Square) -> Bool {
  decreases square.level

  if square.level == 0 or not stencil.sheet.holds(square) { return false }
  stencil.edge_crosses(square) or any half: Square {
    half.level == square.level - 1 and square.is_beside(half) and splits(stencil, half)
  }
}

// No larger tile hides this square.
spec fn is_exposed(stencil: Stencil, square: Square) -> Bool {
  square.level == top_level or splits(stencil, square.parent())
}

spec fn is_tile(stencil: Stencil, square: Square) -> Bool {
  stencil.sheet.holds(square) and is_exposed(stencil, square) and not splits(stencil, square)
}

// The tiles cover the largest squares that come before this column and row, and no more.
spec fn is_tiled_before(stencil: Stencil, tiles: [Square], column: Int, row: Int) -> Bool {
  step = width_at(top_level)
  (every tile in tiles { is_tile(stencil, tile) }) and every x: Int {
    every y: Int {
      is_done = 0 <= x < stencil.sheet.width()
        and 0 <= y < (if x < column * step { row + 1 } else { row }) * step
      tiles.count(tile => tile.covers(x, y)) == (if is_done { 1 } else { 0 })
    }
  }
}

// A split reaches every larger square that it's in or beside. The rest follows from this.
proof fn split_spreads(stencil: Stencil, small: Square, large: Square) {
  require splits(stencil, small) and stencil.sheet.holds(large) and large.level > small.level
  require large.contains(small) or large.is_beside(small)
  claim splits(stencil, large)
  decreases small.level + large.level

  if large.is_beside(small) {
    if large.level > small.level + 1 { split_spreads(stencil, small, small.parent()) }
  } else if not stencil.edge_crosses(small) {
    prove every half: Square {
      if half.level == small.level - 1 and small.is_beside(half) and splits(stencil, half) {
        splits(stencil, large)
      }
    } by {
      split_spreads(stencil, half, large)
    }
  }
}

// If b were two steps smaller than a, the split of b's parent would have spread to a.
proof fn neighbors_are_balanced(stencil: Stencil, tiles: [Square]) {
  require every tile in tiles { is_tile(stencil, tile) }
  claim every a in tiles {
    every b in tiles {
      if a.is_beside(b) { a.level - b.level <= 1 }
    }
  } by {
    if a.level - b.level > 1 { split_spreads(stencil, b.parent(), a) }
  }
}

proof fn splits_are_needed(stencil: Stencil, tiles: [Square]) {
  require is_tiled_before(stencil, tiles, 0, stencil.sheet.rows)
  claim every whole: Square {
    every tile in tiles {
      if whole.level > tile.level and whole.contains(tile) and not stencil.edge_crosses(whole) {
        any other in tiles { whole.is_beside(other) and whole.level - other.level >= 2 }
      }
    }
  } by {
    split_is_needed(stencil, tiles, whole, tile)
  }
}

proof fn split_is_needed(stencil: Stencil, tiles: [Square], whole: Square, tile: Square) {
  require is_tiled_before(stencil, tiles, 0, stencil.sheet.rows) and is_tile(stencil, tile)
  require whole.level > tile.level and whole.contains(tile) and not stencil.edge_crosses(whole)
  claim any other in tiles { whole.is_beside(other) and whole.level - other.level >= 2 }

  if whole.level > tile.level + 1 { split_spreads(stencil, tile.parent(), whole) }
  prove every half: Square {
    if half.level == whole.level - 1 and whole.is_beside(half) and splits(stencil, half) {
      any other in tiles { whole.is_beside(other) and whole.level - other.level >= 2 }
    }
  } by {
    has_small_neighbor(stencil, tiles, whole, half)
  }
}

// Take a cell of the split neighbor that's on the border. The tile that covers it is small.
proof fn has_small_neighbor(stencil: Stencil, tiles: [Square], whole: Square, neighbor: Square) {
  require is_tiled_before(stencil, tiles, 0, stencil.sheet.rows)
  require splits(stencil, neighbor)
    and whole.is_beside(neighbor)
    and whole.level == neighbor.level + 1
  claim any other in tiles { whole.is_beside(other) and whole.level - other.level >= 2 }

  x = if neighbor.right() == whole.left() { neighbor.right() - 1 } else { neighbor.left() }
  y = if neighbor.bottom() == whole.top() { neighbor.bottom() - 1 } else { neighbor.top() }
  prove tiles.count(tile => tile.covers(x, y)) == 1
  prove every other in tiles {
    if other.covers(x, y) { whole.is_beside(other) and other.level < neighbor.level }
  } by {
    if other.level > neighbor.level { split_spreads(stencil, neighbor, other) }
  }
}
