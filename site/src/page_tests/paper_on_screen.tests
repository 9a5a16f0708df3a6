// The paper on the screen.
import test_tabs { css, open_tab }
import ./helpers/ruler { numbers_in, paper_shown, rect_shown, sheet_of }
import ./helpers/screen { is_chosen, locked_paths }
import ./helpers/steps { click_at, enter_length, open_small }

with test_tabs

test "both close views show A2 as it will be cut, with the sheet running off every edge" {
  set_time_limit(120s)
  tab = open_tab("/")
  expect is_chosen(tab, "As the sheet")
  tab.click("A2")
  for vantage in ["Up close", "Tiles"] {
    tab.click(vantage)
    paper = paper_shown(tab)
    expect rect_shown(tab, ".print > rect").within(paper, 594.0) == "594 × 420 at 0, 0"
    expect rect_shown(tab, "#window rect").within(paper, 594.0) == "594 × 420 at 0, 0"
    expect sheet_of(120, 80).within(paper, 594.0) == "639 × 426 at -22.5, -3"
  }
}

test "the room has the same paper, trimmed in the same place" {
  set_time_limit(120s)
  tab = open_small()
  tab.click("A3")
  enter_length(tab, "Margin", "30")
  (paper, window) = (paper_shown(tab), rect_shown(tab, "#window rect"))
  tab.click("Across the room")
  hung = rect_shown(tab, ".frame + rect")
  [scale, across, down] =
    numbers_in(tab.attribute(css(".distant > g"), "transform") else "") else panic("no transform")
  expect hung.within(hung, 420.0) == "420 × 297 at 0, 0"
  expect (paper.width * scale - hung.width).abs() < 1e-6 and across == -paper.x and down == -paper.y
  expect rect_shown(tab, "#window rect") == window
  expect tab.count(css(".distant [clip-path='url(#window)'] > path"))
    == tab.count(css(".distant path"))
}

test "a named paper stands upright for Portrait alone" {
  tab = open_small()
  tab.click("A4")
  for shape in ["Portrait", "Square", "Banner", "Landscape"] {
    tab.click(shape)
    expect (paper_shown(tab).height > paper_shown(tab).width) == (shape == "Portrait")
  }
}

test "Undo, a reload and another tab follow the paper, and the locks stay" {
  set_time_limit(120s)
  tab = open_small()
  for step in ["Lock stream 1", "Lock stream 2"] { tab.click(step) }
  locks = locked_paths(tab)
  for step in ["A1", "A4", "Undo"] { tab.click(step) }
  expect is_chosen(tab, "A1")
  tab.reload()
  expect is_chosen(tab, "A1")

  other = open_tab("/")
  other.click("A3")
  expect is_chosen(tab, "A3") and paper_shown(tab) == paper_shown(other)
  expect locked_paths(tab) == locks and locks.size == 2
}

test "a click on the margin locks nothing, even where a trimmed stream would have been" {
  set_time_limit(120s)
  tab = open_tab("/")
  tab.click("50 × 70 cm")
  enter_length(tab, "Margin", "40")
  expect rect_shown(tab, "#window rect").within(paper_shown(tab), 700.0) == "620 × 420 at 40, 40"
  design = tab.stored(:local, "design")

  // The sheet's first 190 units are trimmed off, and water crosses its border halfway along a tile.
  tab.click(each("Up close", "Tiles"))
  for (x, y) in [(-800.0, 800.0), (60.0, 800.0), (800.0, -30.0)] {
    click_at(tab, x, y)
    expect tab.stored(:local, "design") == design and tab.count(css(".pointed")) == 0
  }

  tab.click("As the sheet")
  click_at(tab, 60.0, 800.0)
  expect locked_paths(tab).size == 1
}
