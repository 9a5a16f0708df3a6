import ./sketching { sketch }

fn is_inked(letter: Str, x: F64, y: F64) -> Bool {
  spell(letter).words[0][0].strokes.any(stroke => stroke.covers(vec2(x, y)))
}

test "every letter, digit and sign has a shape of its own" {
  text = "ABCDEFGHIJKLMNOPQRSTUVWXYZÆŒØŁ0123456789&!?.,:-+'♥ÀÁÂÃĀĂŻÄÅČÇĘ"
  glyphs = spell(text).words[0]
  expect glyphs.size == text.char_count()
  for glyph in glyphs {
    expect glyphs.count(other => other == glyph) == 1
    expect glyph.strokes.all(stroke => stroke.from != stroke.to)
  }
}

test "an O is round and hollow" {
  expect is_inked("O", 3.6, 0.0) and is_inked("O", 1.05, 1.46)
  expect not is_inked("O", 3.6, 5.0) and not is_inked("O", 0.0, 0.0)
}

test "an accent sits over the middle of its letter, however it was typed" {
  expect is_inked("ż", 2.9, -3.5) and not is_inked("z", 2.9, -3.5)
  expect spell("e\u{301}") == spell("É")
}

test "case and extra spaces make no difference" {
  expect spell("  straße  am see ") == spell("STRASSE AM SEE")
  expect spell("am see").words.map(word => word.size) == [2, 3]
}

test "any kind of space parts two words" {
  expect spell("am{each('\u{a0}', '\u{2009}', '\u{202f}', '\u{3000}')}see") == spell("am see")
}

test "an invisible character isn't named as left out" {
  expect spell("am{each('\u{ad}', '\u{200b}', '\u{200e}', '\u{fe0e}')}sel") == spell("amsel")
}

test "what can't be drawn is left out, and named once" {
  expect spell("a水b 水 @").left_out == ["水", "@"]
  expect spell("a水b 水 @").words == spell("ab").words
  expect spell("❤\u{fe0f}") == spell("♥")
}

test "an accent is named with its letter, and alone only if it has none" {
  spelling = spell("\u{301}\u{331}й \u{302}l\u{331}ṉḻ и\u{306}कि")
  expect spelling.left_out == ["\u{301}", "\u{331}", "й", "\u{302}", "कि"]
  expect spelling.short_of_accents == ["ḻ", "ṉ"] and spelling.words == spell("lnl").words
}

test "an accent is drawn even if Unicode has no one character for it and its letter" {
  expect is_inked("x\u{301}", 3.4, -3.8) and spell("x\u{301}").short_of_accents == []
}

test "an accent that's missing leaves no trace among the others" {
  expect spell("e\u{302}\u{20dd}\u{327}").words == spell("e\u{302}\u{327}").words
}

test "any text can be spelled" (text: Text) {
  expect spell(text).words.all(word => not word.is_empty())
}

// Each part of the specimen is a heading, and a picture of the heading's characters.
const specimen: [u8] = embed "specimen.txt"

fn specimen_parts() -> List<(Text, Text)> {
  specimen.utf8_lossy().split_text("# ").list()[1..].map(part => {
    (heading, picture) = part.cut('\n')
    ("{heading}", "{(picture else "").trim_end()}")
  })
}

// There are three points to every two of the alphabet's units. The odd offset keeps them off the
// very edge of the pen, where rounding would decide.
fn picture_of(text: Str) -> Text {
  glyphs = spell(text).words.flat_map(word => word)
  var columns = List<(Int, F64)>()
  for i, glyph in glyphs {
    for x in 0..(glyph.width * 1.5).to_int_clamped(5, 99) + 7 {
      columns.push((i, F64(x - 3) / 1.5 + 0.31))
    }
  }

  sketch(columns.size, 38, (x, y) => {
    (i, across) = columns[x]
    glyphs[i].strokes.any(stroke => stroke.covers(vec2(across, F64(y - 12) / 1.5 + 0.31)))
  })
}

test "each character looks as it does in the specimen" {
  (heading, picture) = each(specimen_parts())
  expect picture_of(heading) == picture
}

test "the specimen has every letter and accent in the alphabet" {
  shown = unicode.nfd(specimen_parts().map(part => part.0).join(""))
  for code in 0..0x3000 {
    piece = Char(code)
    expect shown.contains("{piece}") or (letter_path(piece) is none and accent_path(piece) is none)
  }
}

test "no combining mark in Unicode costs a letter, and nor does any character that's made with one" {
  set_time_limit(120s)
  for code in 0..0x20000 {
    if code is 0xd800..=0xdfff { continue }
    character = Char(code)
    typed = if unicode.mark_category(character) is none { "{character}" } else { "e{character}" }
    pieces = unicode.nfd(typed).char_list()
    if pieces.size > 1 and pieces[0] is 'a'..='z' | 'A'..='Z' | 'æ' | 'Æ' | 'ø' | 'Ø' {
      expect spell(typed).words.map(word => word.size) == [1]
    }
  }
}

// A character as it's meant, apart from how it's typed.
type Base = e | o | l | sharp_s | heart | star | cyrillic_i
type Mark = acute | circumflex | cedilla | line_below | double_grave | circle | invisible
data Meant { base: Base, marks: List<Mark>, is_composed: Bool, ends_word: Bool }

table base_text(base: Base) -> Str {
  :e          => "e"
  :o          => "O"
  :l          => "l"
  :sharp_s    => "ß"
  :heart      => "♥"
  :star       => "★"
  :cyrillic_i => "и"
}

table mark_text(mark: Mark) -> Str {
  :acute        => "\u{301}"
  :circumflex   => "\u{302}"
  :cedilla      => "\u{327}"
  :line_below   => "\u{331}"
  :double_grave => "\u{30f}"
  :circle       => "\u{20dd}"
  :invisible    => "\u{fe0f}"
}

fn Meant.is_drawn(self) -> Bool { @base is not :star | :cyrillic_i }

fn Meant.keeping(self, is_kept: fn(Mark) -> Bool) -> Text {
  "{base_text(@base)}{@marks.filter(is_kept).map(mark_text).join("")}"
}

fn typed_as(text: [Meant], spelled: fn(Meant) -> Text) -> Text {
  text.map(it => "{spelled(it)}{if it.ends_word { " " } else { "" }}").join("")
}

fn Meant.typed(self) -> Text {
  if @is_composed { unicode.nfc(@keeping(_ => true)) } else { @keeping(_ => true) }
}

test "any text prints as it would with just the letters and accents that can be drawn" (
  text: List<Meant>,
) {
  plain = typed_as(text, it => {
    if it.is_drawn() { it.keeping(mark => mark is :acute | :circumflex | :cedilla) } else { "" }
  })

  words = spell(typed_as(text, it => it.typed())).words
  expect words.sum(word => word.size)
    == text.count(it => it.is_drawn()) + text.count(it => it.base == :sharp_s)
  expect words == spell(plain).words
}

test "whatever isn't drawn is named once, with all of its accents, in the order typed" (
  text: List<Meant>,
) {
  var left_out = Set<Text>(), short_of_accents = Set<Text>()
  for it in text {
    name = unicode.nfc(it.keeping(mark => mark != :invisible))
    if not it.is_drawn() {
      left_out.add(name)
    } else if it.marks.any(mark => mark is :line_below | :double_grave | :circle) {
      short_of_accents.add(name)
    }
  }

  spelling = spell(typed_as(text, it => it.typed()))
  expect spelling.left_out == left_out.keys()
  expect spelling.short_of_accents == short_of_accents.keys()
}
