// The paper that the designer has chosen, with its margin and bleed.
import json { Json }

pub table Format | label: Str {
  as_sheet       | "As the sheet"
  a4             | "A4"
  a3             | "A3"
  a2             | "A2"
  a1             | "A1"
  metric_poster  | "50 × 70 cm"
  inch_poster    | "18 × 24 in"
  own            | "Own size"
}

Format is Json

// "As the sheet" has the sheet's own shape, and its longer side is this long.
pub const as_sheet_mm = 600

// Inches come to whole tenths of a millimeter, so a paper's sides are measured in those.
pub const tenths_per_mm = 10
pub const tenths_per_inch = 254

// The shorter side and the longer.
table named_sides(format: Format) -> (Int, Int)? {
  :a4               => (2100, 2970)
  :a3               => (2970, 4200)
  :a2               => (4200, 5940)
  :a1               => (5940, 8410)
  :metric_poster    => (5000, 7000)
  :inch_poster      => (4572, 6096)
  :as_sheet or :own => none
}

const least_side = 100
const most_side = 1200
const most_bleed = 10

pub type OwnSide = Int where least_side <= it <= most_side
pub type Bleed = Int where 0 <= it <= most_bleed

// These lengths are in millimeters. Each is remembered while the format has no use for it.
pub data Paper {
  format: Format = :as_sheet,
  own_width: OwnSide = 600,
  own_height: OwnSide = 400,
  margin: Int = 0,
  bleed: Bleed = 3,
} where 0 <= margin <= widest_margin(format, own_width, own_height)

Paper is Json

// "As the sheet" has to remember a margin from any other paper.
fn widest_margin(format: Format, own_width: OwnSide, own_height: OwnSide) -> Int {
  if format == :own { return min(own_width, own_height) / 4 }
  (shorter, _) = named_sides(format) else return most_side / 4
  shorter / tenths_per_mm / 4
}

// The size of a paper, or of a part of one, in tenths of a millimeter.
pub data Extent { width: Int, height: Int }

// With this much more on every side.
pub fn Extent.grown(self, border: Int) -> Extent {
  Extent { width: @width + 2 * border, height: @height + 2 * border }
}

// It's none for "As the sheet", which has no size of its own.
pub fn Paper.extent(self, is_upright: Bool) -> Extent? {
  claim (result is none) == (@format == :as_sheet)
  claim if result is some(it) { 4 * @margin * tenths_per_mm <= min(it.width, it.height) }

  if @format == :own {
    return Extent { width: @own_width * tenths_per_mm, height: @own_height * tenths_per_mm }
  }

  (shorter, longer) = try named_sides(@format)
  if is_upright { return Extent { width: shorter, height: longer } }
  Extent { width: longer, height: shorter }
}

pub fn Paper.with_format(self, format: Format) -> Paper {
  claim result.format == format and result.has_what_fits_of(@margin)
  claim result.own_width == @own_width
    and result.own_height == @own_height
    and result.bleed == @bleed

  @resized(format, @own_width, @own_height)
}

fn Paper.resized(self, format: Format, own_width: OwnSide, own_height: OwnSide) -> Paper {
  margin = min(@margin, widest_margin(format, own_width, own_height))
  Paper { ..self, format, own_width, own_height, margin }
}

// Its margin is the one that was wanted, or a quarter of its shorter side if that's less.
spec fn Paper.has_what_fits_of(self, wanted: Int) -> Bool {
  extent = @extent(false) else return @margin == wanted
  @margin == min(wanted, min(extent.width, extent.height) / (4 * tenths_per_mm))
}

// The lengths that are typed.
pub table Measure | label: Str {
  width           | "Width"
  height          | "Height"
  margin          | "Margin"
  bleed           | "Bleed"
}

pub fn Paper.length(self, measure: Measure) -> Int {
  match measure {
    :width => @own_width
    :height => @own_height
    :margin => @margin
    :bleed => @bleed
  }
}

// The least and the most that it may be.
pub fn Paper.range(self, measure: Measure) -> (Int, Int) {
  match measure {
    :width | :height => (least_side, most_side)
    :margin => (0, widest_margin(@format, @own_width, @own_height))
    :bleed => (0, most_bleed)
  }
}

pub fn Paper.with_length(self, measure: Measure, mm: Int) -> Paper? {
  claim (result is not none) == (@range(measure).0 <= mm <= @range(measure).1)
  claim if result is some(next) {
    next.format == @format
      and next.length(measure) == mm
      and (measure == :margin or next.has_what_fits_of(@margin))
      and every other: Measure {
        other == measure or other == :margin or next.length(other) == @length(other)
      }
  }

  (least, most) = @range(measure)
  if mm < least or mm > most { return none }
  match measure {
    :width => @resized(@format, mm, @own_height)
    :height => @resized(@format, @own_width, mm)
    :margin => Paper { ..self, margin: mm }
    :bleed => Paper { ..self, bleed: mm }
  }
}
