// Looking closer, which never changes the design, and where the zoom buttons lie.
import test_tabs { BrowserTab, css, wait }
import ./helpers/screen { design_of, zoom_of }
import ./helpers/steps { choose_own_size, click_at, double_click_at, open_small }
import ./helpers/svg_reader { saved_streams }

with test_tabs

test "a print that was undone can still be redone after a double click to zoom in" {
  set_time_limit(120s)
  tab = open_small()
  tab.click("Reshuffle")
  undone = saved_streams(tab)
  tab.click("Undo")
  double_click_at(tab, 8682.0, 2282.0)
  expect tab.is_enabled("Redo")
  tab.click("Redo")
  expect saved_streams(tab) == undone
}

type Look =
  | double_click_water
  | double_click_paper
  | double_click_padlock
  | double_tap
  | wheel_and_drag
  | zoom_button
  | other_views

fn look(tab: BrowserTab, how: Look) {
  match how {
    :double_click_water => double_click_at(tab, 800.0, 40.0)
    :double_click_paper => double_click_at(tab, 1600.0, 1600.0)
    :double_click_padlock => tab.double_click(css(".padlock"))
    :double_tap => for _ in 0..2 {
      tab.finger_down(css(".print"), 800.0, 1600.0)
      tab.finger_up()
    }
    :wheel_and_drag => {
      tab.scroll_by(css(".print"), 0.0, -300.0)
      tab.point_at(css(".stage"), 300.0, 300.0)
      tab.pointer_down()
      tab.point_at(css(".stage"), 400.0, 350.0)
      tab.pointer_up()
    }
    :zoom_button => tab.double_click("Zoom in")
    :other_views => for step in ["Across the room", "Tiles", "Up close", "Zoom in"] {
      tab.click(step)
    }
  }

  wait(1s)
}

test "no way of looking closer changes the design, or what Undo and Redo lead to" {
  set_time_limit(240s)
  tab = open_small()
  unlocked = design_of(tab)
  click_at(tab, 2400.0, 1600.0)
  expect tab.count(css(".padlock")) == 1

  can_redo = each(true, false)
  if can_redo {
    for step in ["Aurora", "Undo"] { tab.click(step) }
  }

  (design, width) = (design_of(tab), zoom_of(tab))
  look(tab, each(Look.all))
  expect zoom_of(tab) > width
  expect design_of(tab) == design and tab.is_enabled("Redo") == can_redo
  tab.click("Undo")
  expect design_of(tab) == unlocked
}

fn are_buttons_clear(tab: BrowserTab) -> Bool {
  sheet = tab.bounding_box(css(".print"))
  buttons = tab.bounding_box(css(".zoomable-buttons"))
  buttons.x >= sheet.x + sheet.width or buttons.y >= sheet.y + sheet.height
}

test "the zoom buttons lie clear of the whole print in each shape, on a laptop and on a phone" {
  set_time_limit(120s)
  tab = open_small()
  (width, height) = each((1440, 900), (390, 844))
  tab.resize(width, height)
  for shape in ["Landscape", "Square", "Portrait", "Banner"] {
    tab.click(shape)
    expect are_buttons_clear(tab)
  }
}

test "in a window of any size, the zoom buttons are in it, and cover neither print nor controls" {
  set_time_limit(240s)
  tab = open_small()
  for step in [each("Landscape", "Square", "Portrait", "Banner"), "Lock stream 1"] {
    tab.click(step)
  }

  for (vantage, below) in [("Up close", ".shelf"), ("Tiles", ".census")] {
    tab.click(vantage)

    // The page changes its layout at a width of 896.
    for width in [320, 600, 895, 896, 1200, 1920] {
      for height in [480, 800, 1200] {
        tab.resize(width, height)
        buttons = tab.bounding_box(css(".zoomable-buttons"))
        expect are_buttons_clear(tab) and buttons.x + buttons.width <= F64(width)
        expect buttons.y + buttons.height <= tab.bounding_box(css(below)).y
      }
    }
  }
}

test "paper of any shape fits the stage, and the zoom buttons are clear of it and of its note" {
  set_time_limit(240s)
  tab = open_small()
  (across, down) = each((1200, 100), (100, 1200), (500, 400))
  choose_own_size(tab, across, down)
  for (width, height) in [(1440, 900), (896, 480), (390, 844)] {
    tab.resize(width, height)
    (stage, paper) = (tab.bounding_box(css(".stage")), tab.bounding_box(css(".print")))
    expect min(stage.width - paper.width, stage.height - paper.height).abs() < 1.0
    expect (paper.width * F64(down) - paper.height * F64(across)).abs() < F64(max(across, down))
    expect are_buttons_clear(tab) and not tab.overflows_horizontally(css("html"))
    expect not tab.bounding_box(css(".zoomable-buttons"))
      .overlaps(tab.bounding_box(css("#fit-note")))
  }
}

test "a double click keeps the spot that it's on under the pointer, in each shape" {
  set_time_limit(120s)
  tab = open_small()

  // A print that doesn't cover the stage stays in its middle.
  for step in [each("Landscape", "Portrait", "Banner"), "Zoom in"] { tab.click(step) }
  wait(1s)
  (stage, before) = (tab.bounding_box(css(".stage")), tab.bounding_box(css(".print")))
  (x, y) = (stage.width / 2.0 + 40.0, stage.height / 2.0 - 30.0)
  tab.point_at(css(".stage"), x, y)
  tab.double_click(css(".stage"))
  wait(1s)
  after = tab.bounding_box(css(".print"))
  expect (stage.x + x - after.x - 2.0 * (stage.x + x - before.x)).abs() < 2.0
  expect (stage.y + y - after.y - 2.0 * (stage.y + y - before.y)).abs() < 2.0
}
