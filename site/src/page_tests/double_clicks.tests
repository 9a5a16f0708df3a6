// Which clicks are edits, and which only zoom or save.
import test_tabs { BoundingBox, BrowserTab, becomes_true, css, open_tab, role, wait }
import ./helpers/screen { design_of, locked_paths, stream_count, zoom_of }
import ./helpers/spots { Spot, turn }
import ./helpers/steps { click_at, enter_word, open_to_turn }

with test_tabs

fn open_turned() -> BrowserTab {
  tab = open_to_turn("River")
  tab.resize(1440, 900)
  turn(tab, Spot { column: 0, row: 0 })
  expect stream_count(tab) == 375
  tab
}

fn save_by_double_click(tab: BrowserTab, kind: Str) {
  tab.click("Save print")
  wait(1s)
  tab.double_click(css("[role=menuitem]", showing: kind))
  expect becomes_true(60s, () => not tab.downloads().is_empty())
  wait(1s)
  expect tab.downloads().size == 1
}

test "a double click in the Save menu saves one file, and leaves the last turn" {
  set_time_limit(120s)
  tab = open_turned()
  (design, zoom, kind) = (design_of(tab), zoom_of(tab), each("SVG", "PDF", "PNG"))
  save_by_double_click(tab, kind)
  if kind == "SVG" {
    expect tab.downloads()[0].text().lines().count(it => it.starts_with("<path")) == 375
  }

  expect stream_count(tab) == 375 and design_of(tab) == design and zoom_of(tab) == zoom
  tab.click("Undo")
  expect stream_count(tab) == 374 and tab.is_disabled("Undo")
  tab.click("Redo")
  tab.reload()
  expect stream_count(tab) == 375
}

test "a double click in the Save menu leaves the last lock, and makes no other" {
  set_time_limit(120s)
  tab = open_tab("/")
  tab.resize(1440, 900)
  click_at(tab, 800.0, 40.0)
  locks = locked_paths(tab)
  save_by_double_click(tab, each("SVG", "PDF", "PNG"))
  expect locked_paths(tab) == locks and locks.size == 1
}

test "a double click whose first press slides leaves the turn before it" {
  set_time_limit(120s)
  tab = open_turned()
  design = design_of(tab)
  wait(2s)
  tab.point_at(css(".stage"), 500.0, 30.0)
  tab.pointer_down()
  tab.point_at(css(".stage"), 505.0, 30.0)
  tab.pointer_up()
  wait(100ms)
  tab.pointer_down()
  tab.pointer_up()
  wait(1s)
  expect design_of(tab) == design
}

type Hand = mouse | finger
type Edit = turn | lock

// `x` and `y` are pixels from the window's top left corner.
fn Hand.click(self, tab: BrowserTab, x: F64, y: F64) {
  if self == :mouse {
    tab.point_at(css("html"), x, y)
    tab.pointer_down()
    tab.pointer_up()
  } else {
    tab.finger_down(css("html"), x, y)
    tab.finger_up()
  }
}

// There's nothing to undo. The print fills the stage, so it's under the menu and beside the
// buttons.
fn open_for(kind: Edit) -> BrowserTab {
  tab = open_tab("/")
  tab.set_frame_rate(10)
  tab.resize(390, 844)
  enter_word(tab, "")
  tab.click("Square")
  tab.reload()
  if kind == :turn {
    for step in ["Tiles", "Turn tiles"] { tab.click(step) }
  }

  // This scrolls back to the top.
  tab.focus("Hidden word")
  wait(1s)
  tab
}

test "no way of saving takes back the edit before it, makes another or zooms" {
  set_time_limit(240s)
  (tab, hand) = (open_for(each(Edit.all)), each(Hand.all))
  (fresh, print) = (design_of(tab), tab.bounding_box(css(".print")))
  click_at(tab, 800.0, 40.0)
  edited = design_of(tab)
  expect edited != fresh

  for gap in [0ms, 150ms, 400ms] {
    for (kind, across, drift) in [("SVG", 30.0, 0.0), ("PDF", 80.0, 8.0), ("PDF", 130.0, 17.0)] {
      tab.click("Save print")
      wait(1s)
      (item, files) =
        (tab.bounding_box(css("[role=menuitem]", showing: kind)), tab.downloads().size)
      (x, y) = (item.x + across, item.y + item.height - 4.0)
      expect print.overlaps(BoundingBox { x, y, width: 1.0, height: 1.0 })
      hand.click(tab, x, y)
      wait(gap)
      hand.click(tab, x + drift, y)
      wait(1s)
      expect design_of(tab) == edited and tab.bounding_box(css(".print")) == print
      expect tab.downloads().size == files + 1
    }
  }

  tab.click("Undo")
  expect design_of(tab) == fresh
}

test "a zoom button takes back no turn, however soon and near it's pressed" {
  set_time_limit(120s)
  (tab, hand) = (open_for(:turn), each(Hand.all))
  (print, button) = (tab.bounding_box(css(".print")), tab.bounding_box("Zoom in"))
  (fresh, x) = (design_of(tab), button.x + button.width / 2.0)
  hand.click(tab, x, print.y + print.height - 4.0)
  turned = design_of(tab)
  wait(100ms)
  hand.click(tab, x, button.y + 4.0)
  wait(1s)
  expect turned != fresh and design_of(tab) == turned and zoom_of(tab) == 2.0 * print.width
}

test "two quick clicks on a tile either only zoom, or are two turns" {
  set_time_limit(120s)
  tab = open_to_turn("")
  tab.resize(1440, 900)
  (fresh, print) = (design_of(tab), tab.bounding_box(css(".print")))
  (gap, drift, zooms) = each(
    (150ms, 0.0, true),
    (150ms, 8.0, true),
    (150ms, 17.0, true),
    (150ms, 34.0, false),
    (400ms, 0.0, false),
  )

  Hand.mouse.click(tab, print.x + 25.0, print.y + 40.0)
  turned_once = design_of(tab)
  wait(gap)
  Hand.mouse.click(tab, print.x + 25.0 + drift, print.y + 40.0)
  wait(1s)
  expect zoom_of(tab) == print.width * (if zooms { 2.0 } else { 1.0 })
  if not zooms {
    expect (design_of(tab) else "").contains(`"turns":[[0,2]]`)
    for before in [turned_once, fresh] {
      tab.click("Undo")
      expect design_of(tab) == before
    }
  }

  expect design_of(tab) == fresh
  tab.click("Undo")
  expect tab.value("Hidden word") == "River"
}

// The design as it is, and then after each Undo until there's none left.
fn undo_all(tab: BrowserTab) -> List<Text?> {
  var designs = List.filled(1, design_of(tab))
  while tab.is_enabled(role(:button, "Undo")) {
    tab.click(role(:button, "Undo"))
    designs.push(design_of(tab))
  }

  designs
}

// The first click is in the water, just below the top of the first tile.
fn click_pair(tab: BrowserTab, hand: Hand, gap: Duration, across: F64, down: F64) {
  print = tab.bounding_box(css(".print"))
  (x, y) = (print.x + print.width / 16.0, print.y + 2.0)
  hand.click(tab, x, y)
  wait(gap)
  hand.click(tab, x + across, y + down)
  wait(1s)
}

test "any pair of clicks or taps either only zooms, or does just what two slow ones do" {
  set_time_limit(480s)
  (tab, hand) = (open_for(each(Edit.all)), each(Hand.all))
  (fresh, zoom) = (design_of(tab), zoom_of(tab))

  // The second of these places is off the print's edge.
  for (across, down) in [(0.0, 0.0), (-23.0, 0.0), (16.0, 17.0), (18.0, 17.0), (0.0, 25.0)] {
    click_pair(tab, hand, 1s, across, down)
    singles = undo_all(tab)
    expect singles.size > 1 and zoom_of(tab) == zoom

    for gap in [0ms, 340ms, 360ms] {
      click_pair(tab, hand, gap, across, down)
      if gap < 350ms and across * across + down * down < 24.0 * 24.0 {
        expect zoom_of(tab) == 2.0 * zoom and tab.is_enabled("Redo") and undo_all(tab) == [fresh]
        tab.click("Show all")
        wait(1s)
      } else {
        expect zoom_of(tab) == zoom and undo_all(tab) == singles
      }
    }
  }
}

test "a run of quick clicks zooms at every second one, and changes nothing" {
  set_time_limit(240s)
  (tab, hand) = (open_for(each(Edit.all)), each(Hand.all))
  (fresh, print) = (design_of(tab), tab.bounding_box(css(".print")))
  for (clicks, scale) in [(3, 2.0), (4, 8.0), (2, 1.0), (5, 4.0)] {
    for _ in 0..clicks {
      hand.click(tab, print.x + print.width / 16.0, print.y + 2.0)
      wait(200ms)
    }

    wait(1s)
    expect zoom_of(tab) == scale * print.width and undo_all(tab) == [fresh]
  }
}

test "a double click only zooms though either press slides, but a longer drag leaves the turn" {
  set_time_limit(240s)
  tab = open_for(:turn)
  (fresh, zoom) = (design_of(tab), zoom_of(tab))
  for (first, second) in [(5.0, 0.0), (0.0, 5.0), (12.0, 23.0), (0.0, 25.0)] {
    for slide in [first, second] {
      tab.point_at(css(".stage"), 100.0, 30.0)
      tab.pointer_down()
      tab.point_at(css(".stage"), 100.0 + slide, 30.0)
      tab.pointer_up()
      wait(150ms)
    }

    wait(1s)
    if second < 24.0 {
      expect zoom_of(tab) == 2.0 * zoom and undo_all(tab) == [fresh]
      tab.click("Show all")
      wait(1s)
    } else {
      expect zoom_of(tab) == zoom and undo_all(tab).size == 2
    }
  }
}
