// The cards under the print, which lock streams by keyboard.
import test_tabs { css }
import ./helpers/screen { drawn_at, locked_paths, stream_count }
import ./helpers/steps { enter_word, open_small }
import ./helpers/svg_reader { saved_streams }

with test_tabs

const slider = "Which streams have cards"

test "the keyboard can lock a stream that isn't among the ten longest" {
  tab = open_small()
  tab.press_in(slider, "right")
  tab.press("tab")
  tab.press("enter")
  expect locked_paths(tab) == [drawn_at(tab, 10).path]
}

test "the arrow keys bring up a card for every stream in turn" {
  set_time_limit(240s)
  tab = open_small()
  enter_word(tab, each("S", ""))
  for streams in saved_streams(tab).chunks(10) {
    expect tab.count(css(".shelf li")) == streams.size
    for i, stream in streams {
      expect tab.attribute(css(".shelf li:nth-child({i + 1}) .choice path"), "d") == stream.path
    }

    tab.press_in(slider, "right")
  }
}

test "the shortest streams still have cards when a new print has fewer, and so do the locked" {
  set_time_limit(120s)
  tab = open_small()
  tab.click("Lock stream 1")
  tab.press_in(slider, "end")
  expect tab.is_visible("Lock stream 1") and tab.is_visible("Lock stream 133")
  enter_word(tab, "")
  total = stream_count(tab)
  expect total < 120 and tab.is_visible("Lock stream {total}")
}
