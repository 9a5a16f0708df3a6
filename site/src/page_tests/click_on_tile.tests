// Which tile a click turns, and the clicks that turn none.
import test_tabs { BrowserTab, becomes_true, css, role, wait }
import ./helpers/ruler { Frame, numbers_in, rect_shown }
import ./helpers/screen { design_of, is_chosen, locked_paths, turn_hint, zoom_of }
import ./helpers/spots { Spot, turn }
import ./helpers/steps {
  choose_own_size, click_at, double_click_at, enter_length, open_on_phone, open_to_turn, tap_at,
}
import ./helpers/svg_reader { saved_streams }

with test_tabs

fn outlined(tab: BrowserTab) -> Frame? {
  if tab.count(css(".outlined")) == 0 { none } else { rect_shown(tab, ".outlined") }
}

fn square_at(x: F64, y: F64, width: F64) -> Frame { Frame { x, y, width, height: width } }

test "the outline follows the pointer over tiles of each size, while the switch is on" {
  set_time_limit(120s)
  tab = open_to_turn("River")
  for (x, y, expected) in [
    (1500.0, 100.0, square_at(0.0, 0.0, 1600.0)),
    (900.0, 1700.0, square_at(800.0, 1600.0, 800.0)),
    (1300.0, 4500.0, square_at(1200.0, 4400.0, 400.0)),
    (1900.0, 6100.0, square_at(1800.0, 6000.0, 200.0)),
    (23900.0, 15900.0, square_at(22400.0, 14400.0, 1600.0)),
  ] {
    tab.point_at(css(".print"), x, y)
    expect outlined(tab) == expected and tab.count(css(".pointed")) == 0
  }

  tab.hover("Turn tiles")
  expect outlined(tab) is none
  tab.click("Turn tiles")
  tab.point_at(css(".print"), 800.0, 40.0)
  expect outlined(tab) is none and tab.count(css(".pointed")) == 1
}

test "springs would look no different, so a click on them is no step to undo" {
  set_time_limit(120s)
  tab = open_to_turn("")
  for motif in ["Springs", "Twin arcs", "Fork", "Tributary", "Backwater"] { tab.click(motif) }
  design = design_of(tab)
  for (column, row) in [(0, 0), (5, 3), (11, 7)] {
    turn(tab, Spot { column, row })
    expect turn_hint(tab) == "That tile would look no different if it were turned."
    expect design_of(tab) == design
  }

  tab.click("Undo")
  expect is_chosen(tab, "Backwater")
  expect turn_hint(tab).ends_with("Click a tile to turn it clockwise.")
}

test "a tile on a letter's edge says why it can't turn, and that doesn't move the print" {
  set_time_limit(120s)
  tab = open_to_turn("River")
  tab.resize(each(1280, 896, 390, 320), 800)
  (design, place) = (design_of(tab), tab.bounding_box(css(".print")))
  click_at(tab, 1700.0, 6100.0)
  expect turn_hint(tab) == "That tile can't turn, or its water would cross a letter's edge."
  expect design_of(tab) == design and tab.bounding_box(css(".print")) == place
}

test "a locked stream's tile can't turn, even by its padlock, until it's unlocked" {
  set_time_limit(120s)
  tab = open_to_turn("")
  for step in ["Up close", "Lock stream 1", "Reshuffle", "Tiles"] { tab.click(step) }
  (design, before) = (design_of(tab), saved_streams(tab))
  [x, y, _] =
    numbers_in(tab.attribute(css(".padlock"), "transform") else "") else panic("no padlock")
  click_at(tab, x, y)
  expect turn_hint(tab) == "That tile can't turn while a locked stream is on it."
  expect design_of(tab) == design

  for step in ["Up close", "Unlock all", "Tiles"] { tab.click(step) }
  click_at(tab, x, y)
  expect saved_streams(tab) != before and locked_paths(tab) == []
}

fn open_with_margin() -> BrowserTab {
  tab = open_to_turn("")
  tab.click("A2")
  enter_length(tab, "Margin", "40")
  tab
}

test "a click on the margin does nothing, even where a trimmed tile would have been" {
  set_time_limit(120s)
  tab = open_with_margin()
  (design, window) = (design_of(tab), rect_shown(tab, "#window rect"))
  expect window.y > 40.0
  for (x, y) in [(-700.0, 6000.0), (8800.0, window.y - 30.0), (8800.0, 12830.0 - window.y)] {
    tab.point_at(css(".print"), 8800.0, 800.0)
    click_at(tab, x, y)
    expect design_of(tab) == design and outlined(tab) is none
  }
}

test "a click on bare paper does nothing, even just past the end of a stream" {
  set_time_limit(120s)
  tab = open_to_turn("River")
  choose_own_size(tab, 500, 400)
  design = design_of(tab)
  for y in [-30.0, -300.0, 16030.0] {
    tab.point_at(css(".print"), 8800.0, 800.0)
    click_at(tab, 8800.0, y)
    expect design_of(tab) == design and outlined(tab) is none
  }
}

test "a double click or tap only zooms, and then a click turns the tile that's outlined" {
  set_time_limit(120s)
  tab = open_with_margin()
  for step in ["Aurora", "Undo"] { tab.click(step) }
  (design, before, zoom) = (design_of(tab), saved_streams(tab), zoom_of(tab))
  if each(false, true) {
    for _ in 0..2 {
      tab.finger_down(css(".print"), 8800.0, 5600.0)
      tab.finger_up()
    }
  } else {
    tab.point_at(css(".print"), 8800.0, 5600.0)
    tab.double_click(css(".print"))
  }

  wait(1s)
  expect zoom_of(tab) > zoom and design_of(tab) == design and tab.is_enabled("Redo")

  spot = Spot { column: 6, row: 4 }
  click_at(tab, 9650.0, 6450.0)
  expect outlined(tab) == square_at(9600.0, 6400.0, 1600.0)
  after = saved_streams(tab)
  expect spot.channels(after) != spot.channels(before) and spot.others(after) == spot.others(before)
}

test "a double click on a tile that can't turn takes back no earlier turn, and says nothing" {
  set_time_limit(120s)
  tab = open_to_turn("River")
  turn(tab, Spot { column: 0, row: 0 })
  (design, zoom) = (design_of(tab), zoom_of(tab))
  double_click_at(tab, 1700.0, 6100.0)
  expect zoom_of(tab) > zoom and design_of(tab) == design
  expect turn_hint(tab).ends_with("Click a tile to turn it clockwise.")
}

test "when the keys zoom under a resting pointer, the outline goes to the tile that's there now" {
  set_time_limit(120s)
  tab = open_to_turn("")
  turn(tab, Spot { column: 1, row: 1 })
  tab.press("+")

  // The zoom ends only at a real frame, which a picture makes the browser draw.
  expect becomes_true(2s, () => {
    tab.screenshot("zoomed-by-key")
    outlined(tab) == square_at(4800.0, 3200.0, 1600.0)
  })
}

test "on a phone, each tap turns the tile that it's on, and a drag turns none" {
  set_time_limit(120s)
  tab = open_on_phone("")
  for spot in [Spot { column: 0, row: 0 }, Spot { column: 9, row: 1 }] {
    before = saved_streams(tab)
    tap_at(tab, F64(spot.column * 1600 + 800), F64(spot.row * 1600 + 800))
    expect outlined(tab) is none
    after = saved_streams(tab)
    expect spot.channels(after) != spot.channels(before)
    expect spot.others(after) == spot.others(before)
  }

  design = design_of(tab)
  tab.tap("Zoom in")
  tab.finger_down(css(".print"), 9000.0, 6000.0)
  tab.finger_move(css(".print"), 11000.0, 7000.0)
  tab.finger_up()
  wait(1s)
  expect design_of(tab) == design
}

test "a tap on the margin's inner edge turns neither a trimmed tile nor the one tapped before" {
  set_time_limit(120s)
  tab = open_on_phone("")
  tab.tap("A2")
  enter_length(tab, "Margin", "40")
  (unturned, window) = (design_of(tab), rect_shown(tab, "#window rect"))
  tap_at(tab, 8800.0, 5600.0)
  design = design_of(tab)
  expect design != unturned

  // A pixel is about 60 units here.
  for gap in [70.0, 200.0, 600.0] {
    tap_at(tab, 8800.0, window.y - gap)
    expect design_of(tab) == design
  }
}

test "with the switch off, or up close, a click on a stream locks it and turns nothing" {
  set_time_limit(120s)
  tab = open_with_margin()
  before = saved_streams(tab)
  tab.click(each(role(:switch, "Turn tiles"), "Up close"))
  click_at(tab, 1560.0, 800.0)
  expect locked_paths(tab).size == 1 and saved_streams(tab) == before
}

test "a tap turns the tile that it's on, though a mouse rests on another" {
  set_time_limit(120s)
  tab = open_to_turn("")
  (spot, before) = (Spot { column: 0, row: 0 }, saved_streams(tab))
  tab.point_at(css(".print"), 8800.0, 5600.0)
  tab.finger_down(css(".print"), 800.0, 800.0)

  // The browser looks under the mouse again at a real frame, which a picture makes it draw.
  tab.screenshot("finger-and-mouse")
  tab.finger_up()
  wait(1s)
  after = saved_streams(tab)
  expect spot.channels(after) != spot.channels(before) and spot.others(after) == spot.others(before)
}
