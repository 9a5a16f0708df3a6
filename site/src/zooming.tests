import test_tabs { BrowserTab, css, wait }
import ./reading { open_small, saved }

with test_tabs

fn double_click_at(tab: BrowserTab, x: F64, y: F64) {
  tab.point_at(css(".print"), x, y)
  tab.double_click(css(".print"))
  wait(1s)
}

test "a print that was undone can still be redone after a double click to zoom in" {
  set_time_limit(120s)
  tab = open_small()
  tab.click("Reshuffle")
  undone = saved(tab)
  tab.click("Undo")
  double_click_at(tab, 8682.0, 2282.0)
  expect tab.is_enabled("Redo")
  tab.click("Redo")
  expect saved(tab) == undone
}
