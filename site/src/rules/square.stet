// The squares that a tile can occupy. Lengths are in cells, and a cell is the smallest square.

// A level is a size step. A square is twice as wide as one on the level below.
pub type Level = Int where 0 <= it <= top_level

pub const top_level = 3

pub table width_at(level: Level) -> Int {
  0    => 1
  1    => 2
  2    => 4
  else => 8
}

// The column and the row count squares of the same level, so a square can't be out of line.
pub data Square { level: Level, column: u16, row: u16 }

pub fn Square.width(self) -> Int { width_at(@level) }
pub fn Square.left(self) -> Int { Int(@column) * @width() }
pub fn Square.top(self) -> Int { Int(@row) * @width() }
pub fn Square.right(self) -> Int { @left() + @width() }
pub fn Square.bottom(self) -> Int { @top() + @width() }

pub fn Square.quarter(self, across: u16, down: u16) -> Square {
  require @level > 0

  Square { level: @level - 1, column: 2 * @column + across, row: 2 * @row + down }
}

// The square that's some columns and rows away, or none if that's left of the sheet or above it.
pub fn Square.moved(self, across: Int, down: Int) -> Square? {
  Square { level: @level, column: try u16.of(across + @column), row: try u16.of(down + @row) }
}

pub spec fn Square.parent(self) -> Square {
  require @level < top_level

  Square { level: @level + 1, column: @column / 2, row: @row / 2 }
}

// Whether a point is inside the square or on its border.
pub spec fn Square.reaches(self, x: Int, y: Int) -> Bool {
  @left() <= x <= @right() and @top() <= y <= @bottom()
}

// Whether the square covers the cell whose top left corner is at x and y.
pub spec fn Square.covers(self, x: Int, y: Int) -> Bool {
  @left() <= x < @right() and @top() <= y < @bottom()
}

pub spec fn Square.contains(self, other: Square) -> Bool {
  @left() <= other.left()
    and other.right() <= @right()
    and @top() <= other.top()
    and other.bottom() <= @bottom()
}

// Neighbors share a stretch of border. Meeting at a corner isn't enough.
pub spec fn Square.is_beside(self, other: Square) -> Bool {
  share_columns = @left() < other.right() and other.left() < @right()
  share_rows = @top() < other.bottom() and other.top() < @bottom()
  (share_rows and (@right() == other.left() or other.right() == @left()))
    or (share_columns and (@bottom() == other.top() or other.bottom() == @top()))
}
