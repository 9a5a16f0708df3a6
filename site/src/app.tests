import test_tabs { css, open_tab }
import ./reading { count_breaks, drawn }

with test_tabs

test "water runs from tile to tile without a break or a change of color" {
  set_time_limit(240s)
  tab = open_tab("/")
  shapes = drawn(tab)
  expect tab.attribute(css(".print"), "viewBox") == "0 0 24000 16000"
  expect count_breaks(shapes, 120, 80) == 0
  expect Set.of(shapes.map(shape => shape.fill)).size == 10
}

test "a longer word gets a finer sheet" {
  tab = open_tab("/")
  tab.type("Hidden word", "Meander")
  expect tab.attribute(css(".print"), "viewBox") == "0 0 38400 25600"
}
