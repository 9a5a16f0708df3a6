// On a phone, she has to scroll past the sliders.
import test_tabs { BrowserTab, open_tab, wait }
import ./handling { open_on_phone, tap_at }
import ./reading { design_of, stream_count }

with test_tabs

const narrows = "How many: Narrows"
const twin_arcs = "How many: Twin arcs"
const clarity = "How plainly the word shows"

// It begins at the slider's middle. Returns how far that has scrolled the page.
fn swipe(tab: BrowserTab, slider: Str, across: F64, down: F64) -> F64 {
  tab.hover(slider)
  box = tab.bounding_box(slider)
  (x, y) = (box.width / 2.0, box.height / 2.0)
  tab.finger_down(slider, x, y)
  tab.finger_move(slider, x + across, y + down)
  tab.finger_up()
  wait(1s)
  box.y - tab.bounding_box(slider).y
}

test "a swipe up or down from a slider only scrolls" {
  set_time_limit(240s)
  tab = open_on_phone("River")
  tap_at(tab, 800.0, 800.0)
  for step in ["Indigo", "Undo"] { tab.tap(step) }
  design = design_of(tab)
  expect swipe(tab, narrows, 0.0, -200.0) > 100.0
  expect tab.value(narrows) == "0" and stream_count(tab) == 375
  expect stream_count(open_tab("/")) == 375

  for (slider, value) in [(twin_arcs, "10"), (clarity, "80")] {
    for down in [-200.0, 200.0] {
      expect swipe(tab, slider, 0.0, down) != 0.0
      expect tab.value(slider) == value and design_of(tab) == design
    }
  }

  tab.tap("Redo")
  expect tab.attribute("Indigo", "aria-pressed") == "true" and stream_count(tab) == 375
}

test "a tap or a sideways drag sets a slider, as one step to undo" {
  set_time_limit(120s)
  tab = open_on_phone("River")
  if each(true, false) {
    tab.tap(narrows)
  } else {
    tab.hover(narrows)
    box = tab.bounding_box(narrows)
    tab.finger_down(narrows, 8.0, box.height / 2.0)
    tab.finger_move(narrows, box.width / 2.0, box.height / 2.0)

    // The print follows the drag.
    expect stream_count(tab) == 759
    tab.finger_up()
  }

  wait(1s)
  expect tab.value(narrows) == "5" and stream_count(tab) == 759
  tab.tap("Undo")
  expect tab.value(narrows) == "0" and stream_count(tab) == 374 and tab.is_disabled("Undo")
}
