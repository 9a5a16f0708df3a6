import ./stencil { Sheet }

fn counts_by_level(tiles: [Square]) -> List<Int> {
  List.filled_by(top_level + 1, level => tiles.count(tile => tile.level == level))
}

test "a blank sheet has only the largest tiles" {
  expect counts_by_level(subdivide(Stencil(Sheet { columns: 3, rows: 2 }))) == [0, 0, 0, 6]
}

test "a speck in the sheet's corner splits one square on each level" {
  var stencil = Stencil(Sheet { columns: 2, rows: 1 })
  stencil.mark(0, 0)
  expect counts_by_level(subdivide(stencil)) == [4, 3, 3, 1]
}

test "cells on a border split the tile across it twice, for balance" {
  var stencil = Stencil(Sheet { columns: 3, rows: 1 })
  stencil.mark(7, 1)
  expect counts_by_level(subdivide(stencil)) == [4, 3 + 4, 3 + 3, 1]
}

test "a tile that meets small ones only at its corner stays whole" {
  var stencil = Stencil(Sheet { columns: 2, rows: 2 })
  stencil.mark(5, 5)
  expect subdivide(stencil).has(Square { level: 3, column: 1, row: 1 })
}

test "a tile that's wholly inside a letter stays whole" {
  var stencil = Stencil(Sheet { columns: 1, rows: 1 })
  for y in 0..=8 {
    for x in 0..=8 { stencil.mark(x, y) }
  }

  expect counts_by_level(subdivide(stencil)) == [0, 0, 0, 1]
}
