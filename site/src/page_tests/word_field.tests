// Within its 16 characters, the word's field loses nothing.
import random
import test_tabs { BrowserTab, open_tab, wait }
import unicode
import ./helpers/screen { design_of, ordinary_word_hint, stream_count, word_hint }
import ./helpers/steps { enter_word, save }
import ./helpers/svg_reader { saved_streams }

with test_tabs

const field = "Hidden word"

// Measuring moves the test to Chromium, which has a real caret.
fn open_with(word: Str) -> BrowserTab {
  tab = open_tab("/")
  _ = tab.bounding_box(field)
  enter_word(tab, word)
  tab
}

// It goes in at the caret.
fn type_keys(tab: BrowserTab, text: Str, pause: Duration = 0s) {
  for typed in text.chars {
    tab.press(if typed == ' ' { "space" } else { "{typed}" })
    wait(pause)
  }
}

test "a heart is one character, with an emoji keyboard's selector or without" {
  set_time_limit(240s)
  (typed, whole, plain, streams) = each(
    ("Elisabeth ❤\u{fe0f} Paul", "Elisabeth ❤\u{fe0f} Paul", "Elisabeth ♥ Paul", 952),
    ("Elisabeth ♥\u{fe0f} Paula", "Elisabeth ♥\u{fe0f} Paul", "Elisabeth ♥ Paul", 952),
    ("Elisabeth ❤\u{fe0f} Paula", "Elisabeth ❤\u{fe0f} Paul", "Elisabeth ♥ Paul", 952),
    (
      "Anna ❤\u{fe0f} Tom ❤\u{fe0f} Mia",
      "Anna ❤\u{fe0f} Tom ❤\u{fe0f} Mia",
      "Anna ♥ Tom ♥ Mia",
      981,
    ),
  )

  tab = open_with(plain)
  expected = saved_streams(tab)
  for is_pasted in [false, true] {
    enter_word(tab, "")
    if is_pasted { tab.paste(field, typed) } else { type_keys(tab, typed) }
    tab.press("enter")
    expect tab.value(field) == whole
      and saved_streams(tab) == expected
      and word_hint(tab) == ordinary_word_hint
  }

  tab.reload()
  expect tab.value(field) == whole
    and stream_count(tab) == streams
    and word_hint(tab) == ordinary_word_hint
}

test "a heart can be typed into the middle of a word, a key at a time" {
  set_time_limit(120s)
  tab = open_with("Anna ❤\u{fe0f} Mia")
  for _ in 0..3 { tab.press("left") }
  type_keys(tab, "Tom ❤\u{fe0f} ", pause: each(0s, 250ms))
  tab.press("enter")
  expect tab.value(field) == "Anna ❤\u{fe0f} Tom ❤\u{fe0f} Mia" and stream_count(tab) == 981
}

test "so can a name, among accents that were typed after their letters" {
  set_time_limit(120s)
  tab = open_with("Nguye\u{302}\u{303}n Hu\u{31b}o\u{31b}ng")
  for _ in 0..5 { tab.press("left") }
  type_keys(tab, each("Thị ", "Thi\u{323} "), pause: 250ms)
  tab.press("enter")
  expect tab.value(field) == "Nguyễn Thị Hương"
}

test "a full field turns a key away and keeps its caret, so a letter can then be mended" {
  set_time_limit(120s)
  tab = open_with("Elisabeth ❤ Paul")
  tab.resize(1440, 900)
  design = design_of(tab)
  expect stream_count(tab) == 952
  for _ in 0..12 { tab.press("left") }
  type_keys(tab, "x", pause: 1s)
  expect tab.value(field) == "Elisabeth ❤ Paul" and design_of(tab) == design

  for key in ["backspace", "z", "enter"] { tab.press(key) }
  expect tab.value(field) == "Elizabeth ❤ Paul" and stream_count(tab) == 937
  expect save(tab, "SVG").name == "rivulets-elizabeth-paul.svg"
  tab.click("Undo")
  expect tab.value(field) == "Elisabeth ❤ Paul"
}

// Each is one of the 16, however many code points or UTF-16 units it takes.
const characters = ["i", " ", "ß", "❤", "❤\u{fe0f}", "♥\u{fe0f}", "ệ", "e\u{323}\u{302}", "😀"]

test "through any typing and pasting, the field has all that fits, and turns away only what's new" {
  set_time_limit(240s)
  tab = open_with("")
  for step in ["Square", "Coarse"] { tab.click(step) }
  tab.focus(field)

  // These are the characters on each side of the caret.
  var rng = random.new(each(1..=4)), before = List<Text>(), after = List<Text>()
  for _ in 0..30 {
    for _ in 0..min(rng.below(4), before.size) {
      tab.press("left")
      after.insert(0, before.remove(before.size - 1))
    }

    for _ in 0..min(rng.below(3), after.size) {
      tab.press("right")
      before.push(after.remove(0))
    }

    for _ in 0..min(rng.below(5) / 3 * 2, before.size) {
      tab.press("shift+left")
      _ = before.pop()
    }

    added = List.filled_by(1 + rng.below(3), _ => Text(characters[rng.below(characters.size)]))
    room = 16 - before.size - after.size

    // An accent that's typed after a letter that was turned away would go on the one before.
    if added.size <= room and rng.below(2) == 0 {
      type_keys(tab, added.join(""))
    } else {
      tab.paste(field, added.join(""))
    }

    before.extend(added[..min(added.size, room)])
    if rng.below(3) == 0 { wait(250ms) }
    expect tab.value(field) == (before + after).join("")
  }

  tab.press("enter")
  tab.reload()
  expect unicode.nfc(tab.value(field)) == unicode.nfc((before + after).join(""))
}
