import test_tabs
import ./reading { drawn_at, locked_paths, open_small }

with test_tabs

const slider = "Which streams have cards"

test "the keyboard can lock a stream that isn't among the ten longest" {
  tab = open_small()
  tab.press_in(slider, "right")
  tab.press("tab")
  tab.press("enter")
  expect locked_paths(tab) == [drawn_at(tab, 10).path]
}
