import test_tabs { BrowserTab, css }
import ./reading { drawn_at, locked_paths, open_small }

with test_tabs

// The window is so large that the narrowest water is several pixels wide.
fn open_large() -> BrowserTab {
  tab = open_small()
  tab.resize(3000, 2000)
  tab
}

test "a click in a stream locks it, even where a shorter one passes close by" {
  set_time_limit(120s)
  tab = open_large()
  tab.point_at(css(".print"), 8682.0, 2282.0)
  tab.pointer_down()
  tab.pointer_up()
  expect tab.attribute("Lock stream 1", "aria-pressed") == "true"
  expect locked_paths(tab) == [drawn_at(tab, 0).path]
}
