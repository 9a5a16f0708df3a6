// Undo and Redo, and the design that the browser keeps for a reload or another tab.
import test_tabs { css, open_tab, wait }
import ./helpers/screen { design_of, drawn_at, is_chosen, locked_paths, stream_count }
import ./helpers/steps { enter_word, open_small }
import ./helpers/svg_reader { saved_streams }

with test_tabs

test "a reshuffle can be undone and redone, by key too" {
  set_time_limit(120s)
  tab = open_small()
  first = saved_streams(tab)
  tab.press("r")
  second = saved_streams(tab)
  expect second != first
  tab.press("ctrl+z")
  expect saved_streams(tab) == first
  tab.click("Redo")
  expect saved_streams(tab) == second and tab.is_disabled("Redo")
}

test "a step that's redone by key is still there after a reload" {
  tab = open_small()
  tab.click("Aurora")
  tab.press("ctrl+z")
  expect tab.attribute("Aurora", "aria-pressed") == "false"
  tab.press("ctrl+shift+z")
  tab.reload()
  expect is_chosen(tab, "Aurora")
}

test "a whole word is one step to undo, and undoing it brings back the locks" {
  tab = open_tab("/")
  expect tab.is_disabled("Undo")
  tab.click("Lock stream 1")
  longest = drawn_at(tab, 0)
  for typed in ["r", "rr"] {
    tab.type("Hidden word", typed)
    wait(1s)
  }

  tab.click("Undo")
  expect tab.value("Hidden word") == "River" and locked_paths(tab) == [longest.path]
  tab.click("Undo")
  expect locked_paths(tab) == [] and tab.is_disabled("Undo")
}

test "Undo's key brings back the locks that a slip in the word's field released" {
  set_time_limit(120s)
  tab = open_small()
  for step in ["Lock stream 1", "Reshuffle"] { tab.click(step) }
  (shapes, locks) = (saved_streams(tab), locked_paths(tab))
  tab.press_in("Hidden word", "r")
  wait(1s)
  tab.press("ctrl+z")
  wait(1s)
  expect locked_paths(tab) == locks
    and tab.value("Hidden word") == "S"
    and saved_streams(tab) == shapes
}

test "Undo's and Redo's keys work at every stop of the Tab key" {
  set_time_limit(240s)
  tab = open_small()
  tab.click("Aurora")
  tab.focus("Hidden word")
  for _ in 0..60 {
    tab.press("ctrl+z")
    expect tab.attribute("Aurora", "aria-pressed") == "false"
    tab.press("ctrl+shift+z")
    expect is_chosen(tab, "Aurora")
    if tab.is_focused("Fine") { break }
    tab.press("tab")
  }

  expect tab.is_focused("Fine")
}

test "Undo's key takes back a word, however far it has got, and Redo's key returns it" {
  tab = open_small()
  tab.click("Lock stream 1")
  design = design_of(tab)
  tab.type("Hidden word", "Z")
  wait(each(0s, 1s))
  if each(false, true) { tab.press("enter") }
  tab.press("ctrl+z")
  wait(1s)
  expect design_of(tab) == design and tab.value("Hidden word") == "S"
  tab.press("ctrl+shift+z")
  expect tab.value("Hidden word") == "Z" and locked_paths(tab) == []
}

// This is also all that the page hears of the Undo in a browser's own menu.
test "typing that ends at the word that it began with loses nothing" {
  set_time_limit(120s)
  tab = open_small()
  for step in ["Lock stream 1", "Reshuffle", "Aurora", "Undo"] { tab.click(step) }
  design = design_of(tab)
  for typed in [each("Sr", ""), "S"] {
    tab.type("Hidden word", typed)
    wait(1s)
  }

  tab.press("enter")
  expect design_of(tab) == design and tab.is_enabled("Redo")
}

test "two words are two steps, and a choice that changes nothing is none" {
  tab = open_small()
  enter_word(tab, "Z")
  tab.click("Night river")
  tab.click("Undo")
  expect tab.value("Hidden word") == "S"
}

test "Undo goes back 200 steps and no further, and Redo returns them all" {
  set_time_limit(240s)
  tab = open_tab("/")
  tab.resize(1440, 900)
  enter_word(tab, "")
  tab.reload()
  tab.click("Koi pond")
  for _ in 0..100 {
    for step in ["Indigo", "Aurora"] { tab.click(step) }
  }

  for (command, last) in [("Undo", "Koi pond"), ("Redo", "Aurora")] {
    for _ in 0..200 { tab.click(command) }
    expect tab.is_disabled(command) and is_chosen(tab, last)
  }
}

test "a tile that's switched off and on comes back at 5, and each switch is a step to undo" {
  set_time_limit(120s)
  tab = open_tab("/")
  tab.resize(1440, 900)
  for (step, weight, streams) in [
    ("Twin arcs", "0", 1238),
    ("Twin arcs", "5", 486),
    ("Undo", "0", 1238),
    ("Undo", "10", 374),
  ] {
    tab.click(step)
    expect tab.value("How many: Twin arcs") == weight and stream_count(tab) == streams
  }

  expect tab.is_disabled("Undo")
}

test "the print and its locks are still there after a reload" {
  set_time_limit(120s)
  tab = open_small()
  for step in ["Koi pond", "Lock stream 2", "Springs", "Reshuffle", "Aurora", "Undo"] {
    tab.click(step)
  }

  (shapes, locks) = (saved_streams(tab), locked_paths(tab))
  tab.reload()
  expect saved_streams(tab) == shapes and locked_paths(tab) == locks and locks.size == 1
}

test "a tab follows another, and can't undo its work" {
  set_time_limit(120s)
  one = open_small()
  other = open_tab("/")
  enter_word(other, "Z")
  expect one.value("Hidden word") == "Z" and one.is_disabled("Undo")
  one.click("Lock stream 1")
  other.click("Lock stream 2")
  expect locked_paths(one).size == 2 and locked_paths(one) == locked_paths(other)
}

test "a damaged design gives way to the first one" {
  set_time_limit(120s)
  tab = open_small()
  tab.store(
    :local,
    "design",
    each("[", `{"clarity":900}`, `{"setting":{"word":"seventeen letters"}}`),
  )
  tab.reload()
  expect tab.value("Hidden word") == "River"
}

test "a design that was saved before a letter was redrawn counts only the locks that it shows" {
  set_time_limit(120s)
  tab = open_small()
  for step in ["Lock stream 3", "Lock stream 4", "Lock stream 5", "Reshuffle"] { tab.click(step) }
  redrawn = (design_of(tab) else "").replace(`"word":"S"`, `"word":"5"`)
  is_heard = each(false, true)
  tab.store(:local, "design", redrawn, is_heard: is_heard)
  if not is_heard { tab.reload() }
  expect tab.value("Hidden word") == "5"
  padlocks = tab.count(css(".padlock"))
  expect tab.has_text(css("#tally"), if padlocks == 0 { "Click one" } else { "{padlocks} of" })
}

test "the page goes on working when the browser's storage is full" {
  tab = open_small()
  tab.set_storage_full(true)
  tab.click("Lock stream 1")
  expect locked_paths(tab).size == 1
}

test "each drag of a slider is one step to undo" {
  set_time_limit(120s)
  tab = open_small()
  tab.resize(1280, 900)
  slider = each("How plainly the word shows", "How many: Twin arcs")
  var values = List<Text>()
  for end in [60.0, 15.0] {
    values.push(tab.value(slider))
    tab.point_at(slider, 35.0, 10.0)
    tab.pointer_down()
    tab.point_at(slider, end, 10.0)
    tab.pointer_up()
  }

  expect values[0] != values[1]
  for before in values.reversed() {
    tab.click("Undo")
    expect tab.value(slider) == before
  }
}
