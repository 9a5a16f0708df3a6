// Turns typed text into strokes of the pen.
import math { pi }
import unicode
import vectors { Vec2, vec2 }
import ./alphabet { accent_path, letter_path }

const letter_pen = 1.2
const accent_pen = 0.9
const accent_gap = 2.0  // From the middle of the pen in one accent to the same in the next.
const most_overhang = 0.4
const steps_per_corner = 8

// A straight move of a round pen.
pub data Stroke { from: Vec2<F64>, to: Vec2<F64>, radius: F64 }

pub fn Stroke.covers(self, point: Vec2<F64>) -> Bool {
  along = @to - @from
  share = ((point - @from).dot(along) / along.length_squared()).clamp(0.0, 1.0)
  (point - @from.mix(@to, share)).length_squared() <= @radius * @radius
}

pub fn moved(strokes: [Stroke], shift: Vec2<F64>) -> List<Stroke> {
  strokes.map(stroke => Stroke { ..stroke, from: stroke.from + shift, to: stroke.to + shift })
}

pub data Glyph { width: F64, strokes: List<Stroke> }

// `missing` has each character that the alphabet can't draw, once.
pub data Spelling { words: List<List<Glyph>>, missing: List<Char> }

pub fn spell(text: Str) -> Spelling {
  var words = List<List<Glyph>>(), missing = List<Char>()
  for word in unicode.words(unicode.nfc(text)) {
    var glyphs = List<Glyph>()
    for typed in word.chars {
      if not add_character(edit glyphs, typed) and not missing.has(typed) { missing.push(typed) }
    }

    if not glyphs.is_empty() { words.push(glyphs) }
  }

  Spelling { words, missing }
}

// One character may be two capitals, as ß is, or a capital with accents. Returns false, and adds
// nothing, if any part of it can't be drawn.
fn add_character(edit glyphs: List<Glyph>, typed: Char) -> Bool {
  // No letter is lost for the sake of its accent.
  claim unicode.is_default_ignorable(typed)
    or glyphs.size
      == old glyphs.size
        + unicode.nfd(unicode.upper("{typed}")).char_list().count(it => letter_path(it) is not none)

  // A phone's keyboard puts an invisible character after a heart, and pasted text may have others.
  if unicode.is_default_ignorable(typed) { return true }

  var added = List<Glyph>()
  for piece in unicode.nfd(unicode.upper("{typed}")).chars {
    if letter_path(piece) is some(path) {
      strokes = follow(path, 0.0, letter_pen)
      added.push(Glyph {
        width: strokes.map(it => max(it.from.x, it.to.x)).max() else 0.0,
        strokes,
      })
    } else if accent_path(piece) is some(path) and not added.is_empty() {
      added[added.size - 1].add_accent(path)
    } else {
      return false
    }
  }

  glyphs.append(added)
  true
}

// A second accent goes above the first, and a tail moves in to hang from a narrow letter.
fn Glyph.add_accent(edit self, path: Str) {
  accent = follow(path, @width / 2.0, accent_pen)
  (start, top) = (accent[0].from, heights_of(@strokes).min() else panic("a letter has strokes"))
  bottom = heights_of(accent).max() else panic("an accent has strokes")
  shift = if start.y > 0.0 {
    vec2(min(@width + most_overhang - start.x, 0.0), 0.0)
  } else if top < -letter_pen {
    vec2(0.0, top - accent_gap - bottom)
  } else {
    vec2(0.0, 0.0)
  }

  @strokes.append(moved(accent, shift))
}

fn heights_of(strokes: [Stroke]) -> List<F64> { strokes.flat_map(it => [it.from.y, it.to.y]) }

fn follow(path: Str, left: F64, radius: F64) -> List<Stroke> {
  var strokes = List<Stroke>()
  for line in path.split(';') {
    points = points_of(line.words().list()).map(point => point + vec2(left, 0.0))
    for i in 1..points.size {
      strokes.push(Stroke { from: points[i - 1], to: points[i], radius })
    }
  }

  strokes
}

fn points_of(marks: [Str]) -> List<Vec2<F64>> {
  var points = List<Vec2<F64>>()
  for i, mark in marks {
    if mark.strip_prefix("~") is some(corner) {
      points.append(round_off(point_of(marks[i - 1]), point_of(corner), point_of(marks[i + 1])))
    } else {
      points.push(point_of(mark))
    }
  }

  points
}

// The points that lie between the two ends of a quarter ellipse.
fn round_off(from: Vec2<F64>, corner: Vec2<F64>, to: Vec2<F64>) -> List<Vec2<F64>> {
  List.filled_by(steps_per_corner - 1, step => {
    angle = pi / 2.0 * F64(step + 1) / F64(steps_per_corner)
    corner + (from - corner) * (1.0 - angle.sin()) + (to - corner) * (1.0 - angle.cos())
  })
}

fn point_of(mark: Str) -> Vec2<F64> {
  [x, y] = mark.split(',').list().filter_map(it => it.to_float()) else panic("not a point")
  vec2(x, y)
}
