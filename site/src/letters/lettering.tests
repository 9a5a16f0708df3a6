import unicode
import ./alphabet { accent_path }
import ./glyph { spell }

fn stencil_of(text: Str, shape: Shape, grain: Grain = :medium) -> Stencil {
  set_word(spell(text).words, shape, grain)
}

fn inked(stencil: Stencil) -> List<(Int, Int)> {
  var points = List<(Int, Int)>()
  for y in 0..=stencil.sheet.height() {
    for x in 0..=stencil.sheet.width() {
      if stencil.is_in_letter(x, y) { points.push((x, y)) }
    }
  }

  points
}

fn count_runs(places: [Int]) -> Int {
  seen = Set.of(places)
  var runs = 0
  for place in seen {
    if not seen.has(place - 1) { runs += 1 }
  }

  runs
}

fn count_lines(text: Str, shape: Shape) -> Int {
  count_runs(inked(stencil_of(text, shape)).map(point => point.1))
}

test "the word is centered, and clear of the sheet's border" {
  stencil = stencil_of(each("I", "river", "Ça va", "WWWWWWWWWWWWWWWW"), each(Shape.all))
  (xs, ys) = (inked(stencil).map(it => it.0).sorted(), inked(stencil).map(it => it.1).sorted())
  expect xs[0] > 2 and ys[0] > 2
  expect (xs[0] + xs[xs.size - 1] - stencil.sheet.width()).abs() <= 1
  expect (ys[0] + ys[ys.size - 1] - stencil.sheet.height()).abs() <= 1
}

test "letters stand apart, at every grain" {
  stencil = stencil_of("Watermill", :landscape, grain: each(Grain.all))
  expect count_runs(inked(stencil).map(point => point.0)) == 9
}

test "an L is the right way round" {
  points = inked(stencil_of("L", :square))
  expect points.any(((x, y)) => x > 40 and y > 40) and points.any(((x, y)) => x < 30 and y < 20)
  expect not points.any(((x, y)) => x > 32 and y < 40)
}

test "a line breaks at a space if that makes the letters larger" {
  expect count_lines("go on", :banner) == 1
  expect count_lines("go on", :square) == 2
  expect count_lines("ebb and flow", :portrait) == 3
  expect count_lines("downstream", :portrait) == 1
}

test "a longer word or a finer grain gets more cells" {
  expect stencil_of("sea", :landscape).sheet == Sheet { columns: 12, rows: 8 }
  expect stencil_of("sea", :landscape, grain: :coarse).sheet == Sheet { columns: 9, rows: 6 }
  expect stencil_of("sea", :landscape, grain: :fine).sheet == Sheet { columns: 18, rows: 12 }
  expect stencil_of("seashore", :landscape).sheet.columns > 18
}

test "no word leaves the sheet blank" { expect inked(stencil_of("", each(Shape.all))) == [] }

test "a word is hard to read if its stems are under two and a half cells wide" {
  (text, shape, grain, width, is_hard) = each(
    ("Congratulations", Shape.portrait, Grain.coarse, "2.07", true),
    ("Congratulations", Shape.portrait, Grain.medium, "2.76", false),
    ("Congratulations", Shape.portrait, Grain.fine, "3.90", false),
    ("Congratulations", Shape.landscape, Grain.coarse, "3.10", false),
    ("Willkommensgrüße", Shape.square, Grain.coarse, "1.82", true),
    ("Willkommensgrüße", Shape.square, Grain.medium, "2.42", true),
    ("Willkommensgrüße", Shape.square, Grain.fine, "3.43", false),
  )

  expect stem_width(spell(text).words, shape, grain).to_fixed(2) == width
  expect is_hard_to_read(spell(text).words, shape, grain) == is_hard
}

test "a short word, or none, is never hard to read" {
  words = spell(each("River", "", "水".repeat(16))).words
  expect not is_hard_to_read(words, each(Shape.all), each(Grain.all))
}

test "the stem that's measured is the one on the stencil, to within a cell" {
  (words, shape, grain) =
    (spell(each("I", "IIIIIIIIIIIIIIII")).words, each(Shape.all), each(Grain.all))
  columns = Set.of(inked(set_word(words, shape, grain)).map(point => point.0))
  expect (F64(columns.size) / F64(words[0].size) - stem_width(words, shape, grain)).abs() <= 1.0
}

fn touch(ones: [Stroke], others: [Stroke]) -> Bool {
  ones.any(one => others.any(other => {
    both_pens = Stroke { ..other, radius: one.radius + other.radius }
    List.filled_by(9, i => one.from.mix(one.to, F64(i) / 8.0)).any(it => both_pens.covers(it))
  }))
}

// The strokes of a character's letter, and then those of each of its accents.
fn parts_of(character: Str) -> List<List<Stroke>> {
  strokes = spell(character).words[0][0].strokes
  var parts = List<List<Stroke>>(), so_far = "", start = 0
  for piece in unicode.nfd(character).chars {
    so_far.push_char(piece)
    end = spell(so_far).words[0][0].strokes.size
    parts.push(strokes[start..end])
    start = end
  }

  parts
}

test "the tail of an Į hangs from the I" {
  expect parts_of("į") is [letter, tail] and touch(tail, letter)
}

test "the two accents of an Ế stand apart" {
  expect parts_of("ế") is [_, circumflex, acute] and not touch(circumflex, acute)
}

test "on every character, each accent is clear of the others, and of the letters beside it" {
  set_time_limit(120s)
  accented = List.filled_by(0x3000, code => "{Char(code)}").filter(it => {
    unicode.nfd(it).char_count() > 1 and spell(it).left_out + spell(it).short_of_accents == []
  })

  expect accented.size > 400
  for character in accented {
    accents = parts_of(character)[1..]
    stem = spell("I").words[0][0].strokes
    width = spell(character).words[0][0].width
    var others = moved(stem, vec2(-letter_gap, 0.0)) + moved(stem, vec2(width + letter_gap, 0.0))
    for accent in accents {
      expect not touch(accent, others)
      others.extend(accent)
    }
  }
}

// Vietnamese has each of these vowels in each of these tones.
const vowels = "aăâeêioôơuưy"
const tones = ["", "\u{300}", "\u{301}", "\u{303}", "\u{309}", "\u{323}"]

fn vietnamese_and_romanian() -> List<Text> {
  toned = vowels.char_list().flat_map(vowel => tones.map(tone => unicode.nfc("{vowel}{tone}")))
  toned + "bcdđfghjklmnpqrstvwxzîșțşţ".char_list().map(it => "{it}")
}

test "every letter of Vietnamese and Romanian is drawn in full, and like no other" {
  set_time_limit(120s)
  letters = vietnamese_and_romanian()
  var seen = Set<List<(Int, Int)>>()
  for letter in letters {
    spelling = spell(letter)
    expect spelling.left_out == [] and spelling.short_of_accents == []
    expect spell(unicode.upper(letter)) == spelling and spell(unicode.nfd(letter)) == spelling
    seen.add(inked(stencil_of(letter, :square, grain: :coarse)))
  }

  expect seen.size == letters.size and letters.size == 98
}

// Whether there's less than `room` of bare paper between them.
fn come_within(room: F64, ones: [Stroke], others: [Stroke]) -> Bool {
  touch(ones.map(stroke => Stroke { ..stroke, radius: stroke.radius + room }), others)
}

// The heights of the middle of the pen, from the highest to the lowest.
fn heights(strokes: [Stroke]) -> List<F64> { strokes.flat_map(it => [it.from.y, it.to.y]).sorted() }

test "an Ệ has a dot below it and a circumflex above" {
  [_, dot, circumflex] = parts_of("ệ") else panic("not three parts")
  expect heights(dot).all(y => y > 12.0) and heights(circumflex).all(y => y < -2.0)
}

test "Icelandic Ð has the shape of Đ" { expect spell("ðÐ") == spell("đĐ") }

test "a horn grows from its letter, and a dot, a comma or a hook stands just clear of it" {
  expect parts_of(each("ơ", "ư")) is [letter, horn] and touch(horn, letter)
  for character in ["ẹ", "ị", "ọ", "ș", "ț", "ả", "ỉ", "ỏ"] {
    [bare, accent] = parts_of(character) else panic("not two parts")
    expect not come_within(0.9, accent, bare) and come_within(1.1, accent, bare)
  }
}

test "a horn doesn't move the accent that's over its letter" {
  (tone, letter) = (each(tones[1..]), each("o", "u"))
  expect parts_of("{letter}\u{31b}{tone}")[2] == parts_of("{letter}{tone}")[1]
}

test "a horn is named as missing where it doesn't fit" {
  (typed, drawn) = each(("l\u{31b}", "l"), ("ơ\u{31b}", "ơ"))
  expect spell(typed).words == spell(drawn).words and spell(typed).short_of_accents == [typed]
}

test "any two accents on a letter have paper between them, and a hook has plenty" {
  set_time_limit(240s)
  accents = List.filled_by(0x70, i => Char(0x300 + i)).filter(it => accent_path(it) is not none)
  letter = each("I", "O", "U")
  for first in accents {
    for second in accents {
      typed = "{letter}{first}{second}"
      if not spell(typed).short_of_accents.is_empty() { continue }
      [_, one, other] = parts_of(typed) else panic("not three parts")
      is_tight = unicode.nfc(typed).char_count() == 1 and second != '\u{309}'
      expect not come_within(if is_tight { 0.0 } else { 0.9 }, one, other)
    }
  }
}

// An I is the narrowest letter, so its accents reach furthest toward their neighbors.
test "no letter of Vietnamese or Romanian runs into an accented I on either side" {
  set_time_limit(240s)
  narrow = each("ì", "í", "ĩ", "î", "ỉ", "ị")
  for letter in vietnamese_and_romanian() {
    // A pair of these has always printed in full, and so keeps its spacing.
    if "ìíĩîẽ".contains(letter) and "ìíĩî".contains(narrow) { continue }
    for pair in ["{letter}{narrow}", "{narrow}{letter}"] {
      word = spell(pair).words[0]
      strokes = line_of([word]).strokes
      expect not touch(strokes[..word[0].strokes.size], strokes[word[0].strokes.size..])
    }
  }
}

test "a dot or a comma is far nearer to its own letter than to the line below" {
  words = spell("{each("ẹ", "ș")} e").words
  strokes = wrap(words, 0.0).strokes
  upper = words[0][0].strokes.size
  expect not come_within(3.0, strokes[..upper], strokes[upper..])
}
