// Turns typed text into strokes of the pen.
import math { pi }
import unicode
import vectors { Vec2, vec2 }
import ./alphabet { accent_path, comma_below, dot_below, hook, horn, letter_path }

pub const letter_pen = 1.2
const accent_pen = 0.9

// From the middle of the pen in one accent to the same in the next.
const accent_gap = 2.9
const tight_accent_gap = 2.0

// Once the pen has gone past one of these heights, the next accent on that side has to make way.
const headline = -3.0
const footline = 11.0

const most_overhang = 0.4
const steps_per_corner = 8

// A straight move of a round pen.
pub data Stroke { from: Vec2<F64>, to: Vec2<F64>, radius: F64 }

pub fn Stroke.covers(self, point: Vec2<F64>) -> Bool {
  along = @to - @from
  share = ((point - @from).dot(along) / along.length_squared()).clamp(0.0, 1.0)
  (point - @from.mix(@to, share)).length_squared() <= @radius * @radius
}

pub fn moved(strokes: [Stroke], shift: Vec2<F64>) -> List<Stroke> {
  strokes.map(stroke => Stroke { ..stroke, from: stroke.from + shift, to: stroke.to + shift })
}

// A loose mark is one that lies under its letter without touching it.
pub data Glyph { width: F64, strokes: List<Stroke>, has_loose_mark: Bool }

// Each list names a character once, with all of its accents, in the order that they were typed.
pub data Spelling { words: List<List<Glyph>>, left_out: List<Text>, short_of_accents: List<Text> }

pub fn spell(text: Str) -> Spelling {
  var words = List<List<Glyph>>(), left_out = List<Text>(), short_of_accents = List<Text>()
  for word in unicode.words(text) {
    var glyphs = List<Glyph>()
    for typed in characters_of(word) {
      (capitals, is_whole) = draw(unicode.nfd(unicode.upper(typed)).char_list())
      edit named = if capitals.is_empty() { left_out } else { short_of_accents }
      if not is_whole and not named.has(typed) { named.push(typed) }
      glyphs.append(capitals)
    }

    if not glyphs.is_empty() { words.push(glyphs) }
  }

  Spelling { words, left_out, short_of_accents }
}

// Each character has the accents that follow it. An accent that follows nothing stands alone.
fn characters_of(word: Str) -> List<Text> {
  // A phone's keyboard puts an invisible character after a heart, and pasted text may have others.
  visible = text_of(word.char_list().filter(it => not unicode.is_default_ignorable(it)))
  (strays, rest) = unicode.split_prefix_where(visible, is_accent)
  var characters = strays.char_list().map(it => "{it}")
  for piece in unicode.nfc(rest).chars {
    if not is_accent(piece) { characters.push("") }
    characters[characters.size - 1].push_char(piece)
  }

  characters
}

fn is_accent(piece: Char) -> Bool { unicode.mark_category(piece) is not none }

// One character may be two capitals, as ß is, or a capital with accents. Returns the capitals that
// can be drawn, and whether they have every piece of it.
fn draw(pieces: [Char]) -> (List<Glyph>, Bool) {
  // No letter is lost for the sake of its accent.
  claim result.0.size == pieces.count(piece => letter_path(piece) is not none)

  var capitals = List<Text>(), is_whole = true
  for piece in pieces {
    if letter_path(piece) is not none {
      capitals.push("{piece}")
    } else if capitals.last() is some(capital) and can_take(capital, piece) {
      capitals[capitals.size - 1].push_char(piece)
    } else {
      is_whole = false
    }
  }

  // The accents are put in order again, so that one that's gone leaves no trace.
  (capitals.map(capital => glyph_of(unicode.nfd(capital).char_list())), is_whole)
}

// A horn is shaped to fit an O or a U, which has room for one.
fn can_take(capital: Str, accent: Char) -> Bool {
  if accent != horn { return accent_path(accent) is not none }
  capital.first_chars(1) is "O" | "U" and not capital.contains("{horn}")
}

// The pieces are a letter and then its accents, all of which are in the alphabet.
fn glyph_of(pieces: [Char]) -> Glyph {
  var strokes = follow(letter_path(pieces[0]) else panic("not a letter"), 0.0, letter_pen)
  width = bounds_of(strokes).1.x
  for i in 1..pieces.size {
    path = accent_path(pieces[i]) else panic("not an accent")
    if pieces[i] == horn {
      strokes.append(follow(path, width, accent_pen))
    } else {
      accent = follow(path, width / 2.0, accent_pen)
      strokes.append(moved(accent, shift_for(accent, strokes, width, gap_in(pieces[..=i]))))
    }
  }

  has_loose_mark = pieces.has(dot_below) or pieces.has(comma_below)
  if not pieces.has(horn) and not pieces.has(hook) {
    return Glyph { width, strokes, has_loose_mark }
  }

  // These two take room in the line, or they'd run into the next letter or its accent.
  (low, high) = bounds_of(strokes)
  Glyph { width: high.x - low.x, strokes: moved(strokes, vec2(-low.x, 0.0)), has_loose_mark }
}

// A second accent goes beyond the first, and a tail moves in to hang from a narrow letter.
fn shift_for(accent: [Stroke], so_far: [Stroke], letter_width: F64, gap: F64) -> Vec2<F64> {
  (low, high) = bounds_of(so_far)
  (accent_low, accent_high) = bounds_of(accent)
  if accent_low.y < 0.0 {
    return vec2(0.0, if low.y < headline { low.y - gap - accent_high.y } else { 0.0 })
  }

  vec2(
    min(letter_width + most_overhang - accent[0].from.x, 0.0),
    if high.y > footline { high.y + accent_gap - accent_low.y } else { 0.0 },
  )
}

// A single character with no hook, such as Ế, is set tightly because saved prints have it so.
fn gap_in(pieces: [Char]) -> F64 {
  is_single = unicode.nfc(text_of(pieces)).char_count() == 1
  if is_single and not pieces.has(hook) { tight_accent_gap } else { accent_gap }
}

fn text_of(pieces: [Char]) -> Text { pieces.map(it => "{it}").join("") }

// The corners of the box that the middle of the pen stays in.
fn bounds_of(strokes: [Stroke]) -> (Vec2<F64>, Vec2<F64>) {
  var low = strokes[0].from, high = low
  for stroke in strokes {
    low = low.min(stroke.from.min(stroke.to))
    high = high.max(stroke.from.max(stroke.to))
  }

  (low, high)
}

fn follow(path: Str, left: F64, radius: F64) -> List<Stroke> {
  var strokes = List<Stroke>()
  for line in path.split(';') {
    points = points_of(line.words().list()).map(point => point + vec2(left, 0.0))
    for i in 1..points.size {
      strokes.push(Stroke { from: points[i - 1], to: points[i], radius })
    }
  }

  strokes
}

fn points_of(marks: [Str]) -> List<Vec2<F64>> {
  var points = List<Vec2<F64>>()
  for i, mark in marks {
    if mark.strip_prefix("~") is some(corner) {
      points.append(round_off(point_of(marks[i - 1]), point_of(corner), point_of(marks[i + 1])))
    } else {
      points.push(point_of(mark))
    }
  }

  points
}

// The points that lie between the two ends of a quarter ellipse.
fn round_off(from: Vec2<F64>, corner: Vec2<F64>, to: Vec2<F64>) -> List<Vec2<F64>> {
  List.filled_by(steps_per_corner - 1, step => {
    angle = pi / 2.0 * F64(step + 1) / F64(steps_per_corner)
    corner + (from - corner) * (1.0 - angle.sin()) + (to - corner) * (1.0 - angle.cos())
  })
}

fn point_of(mark: Str) -> Vec2<F64> {
  [x, y] = mark.split(',').list().filter_map(it => it.to_float()) else panic("not a point")
  vec2(x, y)
}
