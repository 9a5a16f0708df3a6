// How large the sheet of tiles is on the paper, where it's always centered. Lengths on the paper
// are in tenths of a millimeter, and all of the arithmetic is exact.
import ../rules/square { Square }
import ../rules/stencil { Sheet }
import ../rules/tile { Layout }
import ./paper { Extent, Paper, as_sheet_mm, tenths_per_mm }

part proofs/fit

const letter_clearance = 5 * tenths_per_mm
const as_sheet_length = as_sheet_mm * tenths_per_mm

// The size of the sheet, or of a part of it.
data Cells { width: Int, height: Int }

// This many cells are this long on the paper.
pub data Scale { cells: Int, length: Int } where cells > 0 and length > 0

fn Scale.is_under(self, other: Scale) -> Bool { @length * other.cells < other.length * @cells }

pub data Fit {
  sheet: Sheet,
  paper: Extent,
  scale: Scale,
  margin: Int = 0,
  bleed: Int = 0,
  is_as_sheet: Bool = false,
  // Whether the sheet is too small to fill its place, for the sake of the letters.
  stops_short: Bool = false,
}

pub fn Fit.new(layout: Layout, chosen: Paper, is_upright: Bool) -> Fit {
  claim result.sheet == layout.stencil.sheet and result.is_as_sheet == (chosen.format == :as_sheet)
  claim if chosen.extent(is_upright) is some(paper) {
    result.paper == paper
      and result.margin == chosen.margin * 10
      and result.bleed == chosen.bleed * 10
  }

  // No letter or accent is ever trimmed.
  claim every tile in layout.tiles {
    if holds_letter(layout, tile.square) { result.room_around(tile.square) >= 0 }
  }

  // On real paper, none is within 5 mm of the margin or the edge.
  claim every tile in layout.tiles {
    if holds_letter(layout, tile.square) and not result.is_as_sheet {
      result.room_around(tile.square) >= result.finely(50)
    }
  }

  // The sheet just covers its place, or else it's as large as some letter allows.
  claim result.is_as_sheet
    or (if result.stops_short { result.least_overhang() < 0 } else { result.least_overhang() == 0 })
  claim if result.stops_short {
    any tile in layout.tiles {
      holds_letter(layout, tile.square) and result.room_around(tile.square) == result.finely(50)
    }
  }

  paper = chosen.extent(is_upright) else return as_sheet(layout)
  fit = covering(
    layout.stencil.sheet,
    paper,
    chosen.margin * tenths_per_mm,
    chosen.bleed * tenths_per_mm,
  )
  letters = box_around_letters(layout) else return fit
  shrunk = fit.making_room_for(letters)
  proof letters_have_room(shrunk, layout, letters)
  shrunk
}

// Every file covers the paper and its bleed.
pub fn Fit.file(self) -> Extent { @paper.grown(@bleed) }

// What the water is meant to fill.
pub fn Fit.water(self) -> Extent { place_for_water(@paper, @margin, @bleed) }

fn place_for_water(paper: Extent, margin: Int, bleed: Int) -> Extent {
  paper.grown(if margin == 0 { bleed } else { -margin })
}

// The width of the smallest tiles, to the nearest 0.01 mm.
pub fn Fit.cell_mm(self) -> Text {
  hundredths = (20 * @scale.length + @scale.cells) / (2 * @scale.cells)
  "{hundredths / 100}.{(hundredths % 100).zero_pad(2)}"
}

pub fn Fit.is_too_fine(self) -> Bool { @scale.is_under(Scale { cells: 1, length: tenths_per_mm }) }

fn covering(sheet: Sheet, paper: Extent, margin: Int, bleed: Int) -> Fit {
  claim identical(result, Fit { sheet, paper, margin, bleed, scale: result.scale })
  claim result.least_overhang() == 0

  place = place_for_water(paper, margin, bleed)
  (across, down) = scales(Cells { width: sheet.width(), height: sheet.height() }, place)
  Fit { sheet, paper, margin, bleed, scale: if across.is_under(down) { down } else { across } }
}

fn Fit.making_room_for(self, letters: Cells) -> Fit {
  proved require @least_overhang() == 0 and not @stops_short
  claim identical(result, Fit { ..self, scale: result.scale, stops_short: result.stops_short })
  claim result.room_beside(letters) >= result.finely(50)
  claim if result.stops_short {
    result.least_overhang() < 0 and result.room_beside(letters) == result.finely(50)
  } else {
    identical(result, self)
  }

  (across, down) = scales(letters, @paper.grown(-@margin - letter_clearance))
  limit = if across.is_under(down) { across } else { down }

  // A scale that's within the lesser limit is within the other too, whichever that is.
  proof scales_are_ordered(@scale, across, down)
  proof scales_are_ordered(@scale, down, across)
  if limit.is_under(@scale) { Fit { ..self, scale: limit, stops_short: true } } else { self }
}

fn as_sheet(layout: Layout) -> Fit {
  claim every tile in layout.tiles { result.room_around(tile.square) >= 0 }

  sheet = layout.stencil.sheet
  cells = max(sheet.width(), sheet.height())
  paper = Extent {
    width: (sheet.width() * as_sheet_length).ceil_div(cells),
    height: (sheet.height() * as_sheet_length).ceil_div(cells),
  }

  Fit { sheet, paper, scale: Scale { cells, length: as_sheet_length }, is_as_sheet: true }
}

// The scales at which some cells fill a part of the paper across, and down.
fn scales(cells: Cells, part: Extent) -> (Scale, Scale) {
  (
    Scale { cells: cells.width, length: part.width },
    Scale { cells: cells.height, length: part.height },
  )
}

// The least box about the sheet's center that has every tile with part of a letter.
fn box_around_letters(layout: Layout) -> Cells? {
  claim if result is some(letters) {
    is_least_box(layout, letters)
  } else {
    every tile in layout.tiles { not holds_letter(layout, tile.square) }
  }

  boxes = layout.tiles
    .filter(tile => has_letter(layout, tile.square))
    .map(tile => box_around(layout.stencil.sheet, tile.square))
  Cells {
    width: try boxes.map(box => box.width).max(),
    height: try boxes.map(box => box.height).max(),
  }
}

fn has_letter(layout: Layout, square: Square) -> Bool {
  claim result == holds_letter(layout, square)

  prove square.reaches(square.left(), square.top())
  layout.stencil.is_in_letter(square.left(), square.top()) or layout.stencil.has_edge(square)
}

fn box_around(sheet: Sheet, square: Square) -> Cells {
  Cells {
    width: max(sheet.width() - 2 * square.left(), 2 * square.right() - sheet.width()),
    height: max(sheet.height() - 2 * square.top(), 2 * square.bottom() - sheet.height()),
  }
}

spec fn holds_letter(layout: Layout, square: Square) -> Bool {
  not layout.stencil.is_all(square, false)
}

// The claims measure in a unit so fine that half a cell is a whole number of them.
spec fn Fit.finely(self, length: Int) -> Int { 2 * @scale.cells * length }

// How far a square is from the nearest margin or edge. It's negative if the square is cut.
spec fn Fit.room_around(self, square: Square) -> Int {
  cell = 2 * @scale.length
  left = @scale.cells * @paper.width - @scale.length * @sheet.width()
  top = @scale.cells * @paper.height - @scale.length * @sheet.height()
  across = min(left + cell * square.left(), @finely(@paper.width) - left - cell * square.right())
  down = min(top + cell * square.top(), @finely(@paper.height) - top - cell * square.bottom())
  min(across, down) - @finely(@margin)
}

// How much wider or taller the sheet is, whichever is less, than what it's meant to cover.
spec fn Fit.least_overhang(self) -> Int {
  beyond = if @margin == 0 { @bleed } else { -@margin }
  min(
    2 * @scale.length * @sheet.width() - @finely(@paper.width + 2 * beyond),
    2 * @scale.length * @sheet.height() - @finely(@paper.height + 2 * beyond),
  )
}
