// Which clicks are edits, and which only zoom or save.
import test_tabs { BrowserTab, becomes_true, css, open_tab, wait }
import ./handling { Spot, click_at, open_to_turn, turn }
import ./reading { design_of, locked_paths, stream_count, zoom_of }

with test_tabs

fn open_turned() -> BrowserTab {
  tab = open_to_turn("River")
  tab.resize(1440, 900)
  turn(tab, Spot { column: 0, row: 0 })
  expect stream_count(tab) == 375
  tab
}

fn save_by_double_click(tab: BrowserTab, kind: Str) {
  tab.click("Save print")
  wait(1s)
  tab.double_click(css("[role=menuitem]", showing: kind))
  expect becomes_true(60s, () => not tab.downloads().is_empty())
  wait(1s)
  expect tab.downloads().size == 1
}

test "a double click in the Save menu saves one file, and leaves the last turn" {
  set_time_limit(120s)
  tab = open_turned()
  (design, zoom, kind) = (design_of(tab), zoom_of(tab), each("SVG", "PDF", "PNG"))
  save_by_double_click(tab, kind)
  if kind == "SVG" {
    expect tab.downloads()[0].text().lines().count(it => it.starts_with("<path")) == 375
  }

  expect stream_count(tab) == 375 and design_of(tab) == design and zoom_of(tab) == zoom
  tab.click("Undo")
  expect stream_count(tab) == 374 and tab.is_disabled("Undo")
  tab.click("Redo")
  tab.reload()
  expect stream_count(tab) == 375
}

test "a double click in the Save menu leaves the last lock, and makes no other" {
  set_time_limit(120s)
  tab = open_tab("/")
  tab.resize(1440, 900)
  click_at(tab, 800.0, 40.0)
  locks = locked_paths(tab)
  save_by_double_click(tab, each("SVG", "PDF", "PNG"))
  expect locked_paths(tab) == locks and locks.size == 1
}

test "a double click whose first press slides leaves the turn before it" {
  set_time_limit(120s)
  tab = open_turned()
  design = design_of(tab)
  wait(2s)
  tab.point_at(css(".stage"), 500.0, 30.0)
  tab.pointer_down()
  tab.point_at(css(".stage"), 505.0, 30.0)
  tab.pointer_up()
  wait(100ms)
  tab.pointer_down()
  tab.pointer_up()
  wait(1s)
  expect design_of(tab) == design
}
