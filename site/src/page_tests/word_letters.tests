// A print is often someone's name, so it has every letter, and the hint owns up to what it lacks.
import test_tabs { BrowserTab, css, open_tab }
import unicode
import ../letters/glyph { spell }
import ./helpers/screen { locked_paths, ordinary_word_hint, stream_count, word_hint }
import ./helpers/steps { enter_word }
import ./helpers/svg_reader { Drawn, saved_streams }

with test_tabs

// The seams between the tiles, and the streams.
fn print_of(tab: BrowserTab, word: Str) -> (Text?, List<Drawn>) {
  enter_word(tab, word)
  tab.click("Tiles")
  (tab.attribute(css(".seams"), "d"), saved_streams(tab))
}

test "a Vietnamese, Romanian or Icelandic name prints in full" {
  set_time_limit(120s)
  (name, letters) =
    each(("Việt Nam", 7), ("Đặng Hương Thảo", 13), ("Constanța", 9), ("Iași", 4), ("Guðrún", 6))
  tab = open_tab("/")
  enter_word(tab, name)
  expect word_hint(tab) == ordinary_word_hint
  expect spell(name).words.sum(word => word.size) == letters
}

test "a name has all its accents, whether they're typed with the letter or after it" {
  set_time_limit(120s)
  tab = open_tab("/")
  whole = print_of(tab, "Việt Nam")
  expect print_of(tab, "Viêt Nam") != whole and print_of(tab, "Viẹt Nam") != whole
  expect print_of(tab, "Vie\u{323}\u{302}t Nam") == whole and word_hint(tab) == ordinary_word_hint
}

test "a name of 15 characters fits in the field when its accents are typed after their letters" {
  set_time_limit(120s)
  tab = open_tab("/")
  enter_word(tab, unicode.nfd("Đặng Hương Thảo"))
  expect tab.name_of(css(".print")) == "Winding streams that hide “Đặng Hương Thảo”"
}

test "a letter is printed without the accent that can't be drawn, and the hint says so" {
  set_time_limit(120s)
  tab = open_tab("/")
  bare = print_of(tab, "Tamil")
  expect print_of(tab, "Tamiḻ") == bare
  expect word_hint(tab) == "An accent is missing from: ḻ."
  expect print_of(tab, "Tamiḻ ★") == bare
  expect word_hint(tab)
    == "An accent is missing from: ḻ. Left out: ★. Try A to Z, digits, & ! ? or ♥."
}

test "an accent that can't be drawn releases no lock" {
  set_time_limit(120s)
  tab = open_tab("/")
  enter_word(tab, "Tamil")
  tab.click("Lock stream 1")
  locks = locked_paths(tab)
  enter_word(tab, "Tamiḻ")
  expect locked_paths(tab) == locks and locks.size == 1
}

test "a letter keeps the accent that can be drawn, and is named with both" {
  set_time_limit(120s)
  tab = open_tab("/")
  expect print_of(tab, "Café") == print_of(tab, "Cafe\u{331}\u{301}")
  expect word_hint(tab) == "An accent is missing from: é\u{331}."
}

test "a word that's all left out leaves open water, and the hint says both" {
  tab = open_tab("/")
  enter_word(tab, "★")
  expect word_hint(tab)
    == "Left out: ★. Try A to Z, digits, & ! ? or ♥. Open water. Type a word to hide in it."
}

test "the advice for a Latin letter that can't be drawn isn't to try Latin letters" {
  tab = open_tab("/")
  enter_word(tab, "Þóra")
  expect word_hint(tab) == "Left out: Þ. Try A to Z, digits, & ! ? or ♥."
    and stream_count(tab) == 264
}

test "the field takes 16 characters and no more, however they and their accents get there" {
  set_time_limit(240s)
  tab = open_tab("/")
  for step in ["Square", "Coarse"] { tab.click(step) }

  // Measuring moves the test to Chromium, which has a real caret.
  _ = tab.bounding_box("Hidden word")
  is_pasted = each(false, true)
  for letter in ["i", "ệ", "e\u{323}\u{302}", "ê\u{323}"] {
    // What's there already is replaced, and so leaves no extra room.
    enter_word(tab, "i\u{323}")
    tab.press("ctrl+a")
    typed = letter.repeat(18)
    if is_pasted { tab.paste("Hidden word", typed) } else { tab.type("Hidden word", typed) }
    tab.press("enter")
    sixteen = unicode.nfc(letter).repeat(16)
    expect tab.value("Hidden word") == sixteen
    expect tab.name_of(css(".print")) == "Winding streams that hide “{sixteen}”"
  }
}
