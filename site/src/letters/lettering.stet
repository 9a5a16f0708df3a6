// Sets the word on a sheet that has enough cells for it to be read.
import json { Json }
import vectors { Vec2, vec2 }
import ../rules/stencil { Sheet, Stencil }
import ./glyph { Glyph, Stroke, letter_pen, moved }

// A sheet grows by whole steps of this many tiles, so it keeps its proportions.
pub table Shape | label: Str  | columns: Int | rows: Int {
  landscape     | "Landscape" | 3            | 2
  square        | "Square"    | 2            | 2
  portrait      | "Portrait"  | 2            | 3
  banner        | "Banner"    | 3            | 1
}

Shape is Json

pub table Grain | label: Str | percent: Int {
  coarse        | "Coarse"   | 75
  medium        | "Medium"   | 100
  fine          | "Fine"     | 135
}

Grain is Json

// These are in the alphabet's units.
const letter_gap = 3.7
const word_gap = 3.0
const line_gap = 1.8
const loose_mark_gap = 1.8  // Without this more, a dot under one line could be a dot over the next.

// Below this many cells to one of the alphabet's units, the holes in the letters start to close.
const legible_scale = 2.2
const fewest_steps = 4
const most_steps = 12
const most_stretch = 1.3

// In cells, each of which is as wide as one of the smallest tiles.
const thinnest_clear_stem = 2.5

pub fn set_word(words: [List<Glyph>], shape: Shape, grain: Grain) -> Stencil {
  (block, sheet) = arrange(words, shape, grain)
  var stencil = Stencil(sheet)
  scale = block.scale_on(sheet)
  origin = (extent_of(sheet) - (block.low + block.high).times(scale)) * 0.5
  for stroke in block.strokes { paint(edit stencil, stroke, origin, scale) }
  stencil
}

pub fn is_hard_to_read(words: [List<Glyph>], shape: Shape, grain: Grain) -> Bool {
  not words.is_empty() and stem_width(words, shape, grain) < thinnest_clear_stem
}

// How many cells wide an upright stroke is set, before it's rounded to them.
fn stem_width(words: [List<Glyph>], shape: Shape, grain: Grain) -> F64 {
  (block, sheet) = arrange(words, shape, grain)
  2.0 * letter_pen * block.scale_on(sheet).x
}

fn arrange(words: [List<Glyph>], shape: Shape, grain: Grain) -> (Block, Sheet) {
  block = best_block(words, sheet_of(shape, 1))
  var steps = fewest_steps
  while steps < most_steps and block.scale_on(sheet_of(shape, steps)).x < legible_scale {
    steps += 1
  }

  (block, sheet_of(shape, (steps * grain.percent).ceil_div(100)))
}

fn sheet_of(shape: Shape, steps: Int) -> Sheet {
  Sheet { columns: shape.columns * steps, rows: shape.rows * steps }
}

fn extent_of(sheet: Sheet) -> Vec2<F64> { vec2(F64(sheet.width()), F64(sheet.height())) }

fn paint(edit stencil: Stencil, stroke: Stroke, origin: Vec2<F64>, scale: Vec2<F64>) {
  box = Block([stroke])
  (low, high) = (origin + box.low.times(scale), origin + box.high.times(scale))
  (width, height) = (stencil.sheet.width(), stencil.sheet.height())
  for y in low.y.to_int_clamped(0, height)..=high.y.to_int_clamped(0, height) {
    for x in low.x.to_int_clamped(0, width)..=high.x.to_int_clamped(0, width) {
      if stroke.covers((vec2(F64(x), F64(y)) - origin).over(scale)) { stencil.mark(x, y) }
    }
  }
}

// Some strokes, and the corners of the box around their ink.
type Block { strokes: List<Stroke>, low: Vec2<F64>, high: Vec2<F64> }

fn Block.new(strokes: [Stroke]) -> Block {
  var low = strokes.first()?.from else vec2(0.0, 0.0)
  var high = low
  for stroke in strokes {
    pen = vec2(stroke.radius, stroke.radius)
    low = low.min(stroke.from.min(stroke.to) - pen)
    high = high.max(stroke.from.max(stroke.to) + pen)
  }

  Block { strokes, low, high }
}

// Letters grow taller where there's room, but never wider. The margins leave space for large tiles.
fn Block.scale_on(self, sheet: Sheet) -> Vec2<F64> {
  room = extent_of(sheet).times(vec2(0.86, 0.66))
  fit = room.over((@high - @low).max(vec2(1.0, 1.0)))
  across = min(fit.x, fit.y)
  vec2(across, min(fit.y, across * most_stretch))
}

// Tries each run of words as the longest line, and keeps whichever makes the letters largest.
fn best_block(words: [List<Glyph>], sheet: Sheet) -> Block {
  var blocks = List<Block>()
  for first in 0..words.size {
    for end in first + 1..=words.size { blocks.push(wrap(words, width_of(words[first..end]))) }
  }

  blocks.max_by(block => block.scale_on(sheet).x) else Block([])
}

fn width_of(words: [List<Glyph>]) -> F64 {
  words.sum(word => word.sum(glyph => glyph.width + letter_gap) + word_gap)
}

fn wrap(words: [List<Glyph>], measure: F64) -> Block {
  var strokes = List<Stroke>(), first = 0, top = 0.0
  while first < words.size {
    var end = first + 1
    while end < words.size and width_of(words[first..=end]) <= measure { end += 1 }
    line = line_of(words[first..end])
    strokes.append(moved(line.strokes, vec2(-(line.low.x + line.high.x) / 2.0, top - line.low.y)))
    top += line.high.y - line.low.y + line_gap
    if words[first..end].any(word => word.any(it => it.has_loose_mark)) { top += loose_mark_gap }
    first = end
  }

  Block(strokes)
}

fn line_of(words: [List<Glyph>]) -> Block {
  var strokes = List<Stroke>(), left = 0.0
  for word in words {
    for glyph in word {
      strokes.append(moved(glyph.strokes, vec2(left, 0.0)))
      left += glyph.width + letter_gap
    }

    left += word_gap
  }

  Block(strokes)
}
