// Where things are on the print, from the sheet's top left corner, in the units of its paths.
import vectors { vec2 }
import ../rules/square { Square }
import ../rules/tile { Layout }
import ../rules/turning { tile_at }
import ./ribbon { Point }

// Coordinates are whole numbers, which keeps the paths short and lets relative moves add up
// exactly.
pub const units_per_cell = 200

pub data Area { x: F64, y: F64, width: F64, height: F64 }

pub fn Area.view_box(self) -> Text { "{@x} {@y} {@width} {@height}" }

pub fn Area.nearest_to(self, point: Point) -> Point {
  point.max(vec2(@x, @y)).min(vec2(@x + @width, @y + @height))
}

// The least area that has both.
pub fn Area.joined(self, other: Area) -> Area {
  (x, y) = (min(@x, other.x), min(@y, other.y))
  right = max(@x + @width, other.x + other.width)
  bottom = max(@y + @height, other.y + other.height)
  Area { x, y, width: right - x, height: bottom - y }
}

// Where a point of a tile is on the print. The point is given as if the tile's side were 1.
pub fn place(square: Square, point: Point) -> Point {
  (vec2(F64(square.column), F64(square.row)) + point) * side_of(square)
}

pub fn area_of(square: Square) -> Area {
  (corner, side) = (place(square, vec2(0.0, 0.0)), side_of(square))
  Area { x: corner.x, y: corner.y, width: side, height: side }
}

fn side_of(square: Square) -> F64 { F64(square.width() * units_per_cell) }

// It's none for a point that's off the sheet.
pub fn tile_under(layout: Layout, point: Point) -> Size? {
  cell = point / F64(units_per_cell)
  tile_at(layout, try cell.x.floor().to_int(), try cell.y.floor().to_int())
}
