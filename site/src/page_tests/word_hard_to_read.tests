// The hint's warning that the letters may be hard to read.
import test_tabs { open_tab, wait }
import ./helpers/screen { ordinary_word_hint, word_hint }
import ./helpers/steps { enter_word }
import ./helpers/svg_reader { saved_streams }

with test_tabs

const warning = "These letters may be hard to read. Try a finer grain, a wider sheet or a space."

test "the warning follows the shape and the grain, and outlasts Undo and a reload" {
  set_time_limit(240s)
  tab = open_tab("/")
  tab.click("Portrait")
  enter_word(tab, "Congratulations")
  expect word_hint(tab) == ordinary_word_hint
  tab.click("Coarse")
  expect word_hint(tab) == warning
  tab.click("Landscape")
  expect word_hint(tab) == ordinary_word_hint
  tab.click("Undo")
  expect word_hint(tab) == warning
  tab.reload()
  expect word_hint(tab) == warning
}

test "a print can be saved with the warning or without, and the file never has it" {
  set_time_limit(240s)
  (grain, expected) = each(("Coarse", warning), ("Medium", warning), ("Fine", ordinary_word_hint))
  tab = open_tab("/")
  for step in ["Square", grain] { tab.click(step) }
  enter_word(tab, "Willkommensgrüße")
  expect word_hint(tab) == expected
  expect saved_streams(tab).size > 100 and not tab.downloads()[0].text().contains("hard to read")
}

test "the warning is about the print that's shown, and not a word that's still being typed" {
  set_time_limit(120s)
  tab = open_tab("/")
  for step in ["Square", "Coarse"] { tab.click(step) }
  tab.type("Hidden word", "Congratulations")
  expect word_hint(tab) == ordinary_word_hint
  wait(300ms)
  expect word_hint(tab) == warning
  tab.type("Hidden word", "Con")
  expect word_hint(tab) == warning
  wait(300ms)
  expect word_hint(tab) == ordinary_word_hint
}

test "the hint gives every message that applies" {
  set_time_limit(120s)
  tab = open_tab("/")
  for step in ["Square", "Coarse"] { tab.click(step) }
  enter_word(tab, "Congratuḻations★")
  expect word_hint(tab)
    == "An accent is missing from: ḻ. Left out: ★. Try A to Z, digits, & ! ? or ♥. {warning}"
}
