import test_tabs { open_tab }
import ./reading { drawn_at, locked_paths, open_small, saved }

with test_tabs

test "a reshuffle can be undone and redone, by key too" {
  tab = open_small()
  first = saved(tab)
  tab.press("r")
  second = saved(tab)
  expect second != first
  tab.press("ctrl+z")
  expect saved(tab) == first
  tab.click("Redo")
  expect saved(tab) == second and tab.is_disabled("Redo")
}

test "a whole word is one step to undo, and undoing it brings back the locks" {
  tab = open_tab("/")
  expect tab.is_disabled("Undo")
  tab.click("Lock stream 1")
  longest = drawn_at(tab, 0)
  tab.type("Hidden word", "rrr")
  tab.click("Undo")
  expect tab.value("Hidden word") == "River" and locked_paths(tab) == [longest.path]
  tab.click("Undo")
  expect locked_paths(tab) == [] and tab.is_disabled("Undo")
}

test "two words are two steps, and a choice that changes nothing is none" {
  tab = open_small()
  tab.press("enter")
  tab.type("Hidden word", "Z")
  tab.click("Night river")
  tab.click("Undo")
  expect tab.value("Hidden word") == "S"
}
