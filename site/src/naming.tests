// A print is often someone's name, so it has every letter, and the hint owns up to what it lacks.
import test_tabs { BrowserTab, css, open_tab }
import ./reading { Drawn, enter_word, hint, locked_paths, saved }

with test_tabs

// The seams between the tiles, and the streams.
fn print_of(tab: BrowserTab, word: Str) -> (Text?, List<Drawn>) {
  enter_word(tab, word)
  tab.click("Tiles")
  (tab.attribute(css(".seams"), "d"), saved(tab))
}

test "a letter is printed without the accent that can't be drawn, and the hint says so" {
  set_time_limit(120s)
  tab = open_tab("/")
  bare = print_of(tab, "Tamil")
  expect print_of(tab, "Tamiḻ") == bare
  expect hint(tab) == "An accent is missing from: ḻ."
  expect print_of(tab, "Tamiḻ ★") == bare
  expect hint(tab)
    == "An accent is missing from: ḻ. Left out: ★. Try Latin letters, digits, & ! ? or ♥."
}

test "an accent that can't be drawn releases no lock" {
  set_time_limit(120s)
  tab = open_tab("/")
  enter_word(tab, "Tamil")
  tab.click("Lock stream 1")
  locks = locked_paths(tab)
  enter_word(tab, "Tamiḻ")
  expect locked_paths(tab) == locks and locks.size == 1
}

test "a letter keeps the accent that can be drawn, and is named with both" {
  set_time_limit(120s)
  tab = open_tab("/")
  expect print_of(tab, "Café") == print_of(tab, "Cafe\u{331}\u{301}")
  expect hint(tab) == "An accent is missing from: é\u{331}."
}

test "a word that's all left out leaves open water, and the hint says both" {
  tab = open_tab("/")
  enter_word(tab, "★")
  expect hint(tab)
    == "Left out: ★. Try Latin letters, digits, & ! ? or ♥. Open water. Type a word to hide in it."
}
