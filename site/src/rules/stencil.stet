// The sheet, and where the word lies on it.
import ./square { Square, top_level, width_at }

// A sheet is a whole number of the largest tiles each way.
pub type Span = Int where 1 <= it <= 100
pub data Sheet { columns: Span, rows: Span }

pub fn Sheet.width(self) -> Int { @columns * width_at(top_level) }
pub fn Sheet.height(self) -> Int { @rows * width_at(top_level) }

pub fn Sheet.holds(self, square: Square) -> Bool {
  0 <= square.left()
    and square.right() <= @width()
    and 0 <= square.top()
    and square.bottom() <= @height()
}

// Says of each corner of each cell whether it's inside a letter.
pub type Stencil { pub readonly sheet: Sheet, rows: List<List<Bool>> }

pub fn Stencil.new(sheet: Sheet) -> Stencil {
  Stencil { sheet, rows: List.filled(sheet.height() + 1, List.filled(sheet.width() + 1, false)) }
}

pub fn Stencil.mark(edit self, x: Int, y: Int) { @rows[y][x] = true }

// A point that's off the sheet isn't in any letter.
pub fn Stencil.is_in_letter(self, x: Int, y: Int) -> Bool {
  0 <= y < @rows.size and 0 <= x < @rows[y].size and @rows[y][x]
}

// A letter's edge passes through a square that's partly inside the letter and partly outside.
pub spec fn Stencil.edge_crosses(self, square: Square) -> Bool {
  not @is_all(square, true) and not @is_all(square, false)
}

pub spec fn Stencil.is_all(self, square: Square, in_letter: Bool) -> Bool {
  every x: Int {
    every y: Int {
      if square.reaches(x, y) { @is_in_letter(x, y) == in_letter }
    }
  }
}

pub fn Stencil.has_edge(self, square: Square) -> Bool {
  claim result == @edge_crosses(square)

  first = @is_in_letter(square.left(), square.top())
  for row in square.top()..=square.bottom() {
    invariant every x: Int {
      every y: Int {
        if square.reaches(x, y) and y < row { @is_in_letter(x, y) == first }
      }
    }

    for column in square.left()..=square.right() {
      prove square.reaches(column, row) and square.reaches(square.left(), square.top())
      if @is_in_letter(column, row) != first { return true }
    }
  }

  false
}
