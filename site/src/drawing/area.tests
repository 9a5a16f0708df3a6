import ../rules/samples { blotted }

const sample = Square { level: 1, column: 3, row: 1 }

test "a tile's area and its points are in the print's units" {
  expect area_of(sample) == Area { x: 1200.0, y: 400.0, width: 400.0, height: 400.0 }
  expect place(sample, vec2(0.25, 1.0)) == vec2(1300.0, 800.0)
}

test "two areas join into the least that has both, whichever comes first" {
  (one, other) = (area_of(sample), Area { x: 0.0, y: 600.0, width: 200.0, height: 1000.0 })
  expect one.joined(other) == Area { x: 0.0, y: 400.0, width: 1600.0, height: 1200.0 }
  expect other.joined(one) == one.joined(other)
}

test "each tile is under its own points, from its top left corner on, and none is off the sheet" {
  layout = blotted([(9, 9), (20, 12)])
  for i, tile in layout.tiles {
    for point in [vec2(0.0, 0.0), vec2(0.99, 0.99)] {
      expect tile_under(layout, place(tile.square, point)) == i
    }
  }

  expect tile_under(layout, vec2(-1.0, 0.0)) is none
}
