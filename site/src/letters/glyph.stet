// Turns typed text into strokes of the pen.
import math { pi }
import unicode
import vectors { Vec2, vec2 }
import ./alphabet { accent_path, letter_path }

const letter_pen = 1.2
const accent_pen = 0.9
const accent_gap = 2.0  // From the middle of the pen in one accent to the same in the next.
const most_overhang = 0.4
const steps_per_corner = 8

// A straight move of a round pen.
pub data Stroke { from: Vec2<F64>, to: Vec2<F64>, radius: F64 }

pub fn Stroke.covers(self, point: Vec2<F64>) -> Bool {
  along = @to - @from
  share = ((point - @from).dot(along) / along.length_squared()).clamp(0.0, 1.0)
  (point - @from.mix(@to, share)).length_squared() <= @radius * @radius
}

pub fn moved(strokes: [Stroke], shift: Vec2<F64>) -> List<Stroke> {
  strokes.map(stroke => Stroke { ..stroke, from: stroke.from + shift, to: stroke.to + shift })
}

pub data Glyph { width: F64, strokes: List<Stroke> }

// Each list names a character once, with all of its accents, in the order that they were typed.
pub data Spelling { words: List<List<Glyph>>, left_out: List<Text>, short_of_accents: List<Text> }

pub fn spell(text: Str) -> Spelling {
  var words = List<List<Glyph>>(), left_out = List<Text>(), short_of_accents = List<Text>()
  for word in unicode.words(text) {
    var glyphs = List<Glyph>()
    for typed in characters_of(word) {
      (capitals, is_whole) = draw(unicode.nfd(unicode.upper(typed)).char_list())
      edit named = if capitals.is_empty() { left_out } else { short_of_accents }
      if not is_whole and not named.has(typed) { named.push(typed) }
      glyphs.append(capitals)
    }

    if not glyphs.is_empty() { words.push(glyphs) }
  }

  Spelling { words, left_out, short_of_accents }
}

// Each character has the accents that follow it. An accent that follows nothing stands alone.
fn characters_of(word: Str) -> List<Text> {
  // A phone's keyboard puts an invisible character after a heart, and pasted text may have others.
  visible = word.char_list().filter(it => not unicode.is_default_ignorable(it))
  text = visible.map(it => "{it}").join("")
  (strays, rest) = unicode.split_prefix_where(text, is_accent)
  var characters = strays.char_list().map(it => "{it}")
  for piece in unicode.nfc(rest).chars {
    if not is_accent(piece) { characters.push("") }
    characters[characters.size - 1].push_char(piece)
  }

  characters
}

fn is_accent(piece: Char) -> Bool { unicode.mark_category(piece) is not none }

// One character may be two capitals, as ß is, or a capital with accents. Returns the capitals that
// can be drawn, and whether they have every piece of it.
fn draw(pieces: [Char]) -> (List<Glyph>, Bool) {
  // No letter is lost for the sake of its accent.
  claim result.0.size == pieces.count(piece => letter_path(piece) is not none)

  var capitals = List<Text>(), is_whole = true
  for piece in pieces {
    if letter_path(piece) is not none {
      capitals.push("{piece}")
    } else if accent_path(piece) is not none and not capitals.is_empty() {
      capitals[capitals.size - 1].push_char(piece)
    } else {
      is_whole = false
    }
  }

  // The accents are put in order again, so that one that's gone leaves no trace.
  (capitals.map(capital => glyph_of(unicode.nfd(capital).char_list())), is_whole)
}

// The pieces are a letter and then its accents, all of which are in the alphabet.
fn glyph_of(pieces: [Char]) -> Glyph {
  strokes = follow(letter_path(pieces[0]) else panic("not a letter"), 0.0, letter_pen)
  var glyph = Glyph { width: strokes.map(it => max(it.from.x, it.to.x)).max() else 0.0, strokes }
  for accent in pieces[1..] { glyph.add_accent(accent_path(accent) else panic("not an accent")) }
  glyph
}

// A second accent goes above the first, and a tail moves in to hang from a narrow letter.
fn Glyph.add_accent(edit self, path: Str) {
  accent = follow(path, @width / 2.0, accent_pen)
  (start, top) = (accent[0].from, heights_of(@strokes).min() else panic("a letter has strokes"))
  bottom = heights_of(accent).max() else panic("an accent has strokes")
  shift = if start.y > 0.0 {
    vec2(min(@width + most_overhang - start.x, 0.0), 0.0)
  } else if top < -letter_pen {
    vec2(0.0, top - accent_gap - bottom)
  } else {
    vec2(0.0, 0.0)
  }

  @strokes.append(moved(accent, shift))
}

fn heights_of(strokes: [Stroke]) -> List<F64> { strokes.flat_map(it => [it.from.y, it.to.y]) }

fn follow(path: Str, left: F64, radius: F64) -> List<Stroke> {
  var strokes = List<Stroke>()
  for line in path.split(';') {
    points = points_of(line.words().list()).map(point => point + vec2(left, 0.0))
    for i in 1..points.size {
      strokes.push(Stroke { from: points[i - 1], to: points[i], radius })
    }
  }

  strokes
}

fn points_of(marks: [Str]) -> List<Vec2<F64>> {
  var points = List<Vec2<F64>>()
  for i, mark in marks {
    if mark.strip_prefix("~") is some(corner) {
      points.append(round_off(point_of(marks[i - 1]), point_of(corner), point_of(marks[i + 1])))
    } else {
      points.push(point_of(mark))
    }
  }

  points
}

// The points that lie between the two ends of a quarter ellipse.
fn round_off(from: Vec2<F64>, corner: Vec2<F64>, to: Vec2<F64>) -> List<Vec2<F64>> {
  List.filled_by(steps_per_corner - 1, step => {
    angle = pi / 2.0 * F64(step + 1) / F64(steps_per_corner)
    corner + (from - corner) * (1.0 - angle.sin()) + (to - corner) * (1.0 - angle.cos())
  })
}

fn point_of(mark: Str) -> Vec2<F64> {
  [x, y] = mark.split(',').list().filter_map(it => it.to_float()) else panic("not a point")
  vec2(x, y)
}
