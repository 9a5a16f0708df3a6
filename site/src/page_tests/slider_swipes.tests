// On a phone, she has to scroll past the sliders.
import test_tabs { BrowserTab, css, open_tab, wait }
import ../rules/face { Motif }
import ./helpers/screen { design_of, is_chosen, stream_count }
import ./helpers/steps { open_on_phone, tap_at }

with test_tabs

const narrows = "How many: Narrows"
const twin_arcs = "How many: Twin arcs"
const clarity = "How plainly the word shows"

// It begins at the slider's middle. Returns how far that has scrolled the page.
fn swipe(tab: BrowserTab, slider: Str, across: F64, down: F64) -> F64 {
  // From this height there's room to swipe and to scroll, both ways.
  tab.hover(slider)
  tab.scroll_by(slider, 0.0, tab.bounding_box(slider).y - 560.0)
  wait(1s)
  box = tab.bounding_box(slider)
  (x, y) = (box.width / 2.0, box.height / 2.0)
  tab.finger_down(slider, x, y)
  tab.finger_move(slider, x + across, y + down)
  tab.finger_up()
  wait(1s)
  box.y - tab.bounding_box(slider).y
}

test "a swipe up or down from a slider only scrolls" {
  set_time_limit(240s)
  tab = open_on_phone("River")
  tap_at(tab, 800.0, 800.0)
  for step in ["Indigo", "Undo"] { tab.tap(step) }
  design = design_of(tab)
  expect swipe(tab, narrows, 0.0, -200.0) > 100.0
  expect tab.value(narrows) == "0" and stream_count(tab) == 375
  expect stream_count(open_tab("/")) == 375

  for (slider, value) in [(twin_arcs, "10"), (clarity, "80")] {
    for down in [-200.0, 200.0] {
      expect swipe(tab, slider, 0.0, down) != 0.0
      expect tab.value(slider) == value and design_of(tab) == design
    }
  }

  tab.tap("Redo")
  expect is_chosen(tab, "Indigo") and stream_count(tab) == 375
}

test "a tap or a sideways drag sets a slider, as one step to undo" {
  set_time_limit(120s)
  tab = open_on_phone("River")
  if each(true, false) {
    tab.tap(narrows)
  } else {
    tab.hover(narrows)
    box = tab.bounding_box(narrows)
    tab.finger_down(narrows, 8.0, box.height / 2.0)
    tab.finger_move(narrows, box.width / 2.0, box.height / 2.0)

    // The print follows the drag.
    expect stream_count(tab) == 759
    tab.finger_up()
  }

  wait(1s)
  expect tab.value(narrows) == "5" and stream_count(tab) == 759
  tab.tap("Undo")
  expect tab.value(narrows) == "0" and stream_count(tab) == 374 and tab.is_disabled("Undo")
}

test "on any slider, a touch that ends in a scroll changes nothing, in this tab or another" {
  set_time_limit(240s)
  tab = open_on_phone("")
  tab.set_frame_rate(10)
  tab.tap("Up close")
  other = open_tab("/")
  other.set_frame_rate(10)
  other.click("Aurora")
  sliders = Motif.all.map(it => "How many: {it.label}") + [clarity, "Which streams have cards"]
  expect tab.count(css("input[type=range]")) == sliders.size

  // A design that was changed and put back would have emptied the other tab's Undo.
  (design, screen) = (design_of(tab), tab.screen())
  for slider in sliders {
    for (across, down) in [(0.0, -150.0), (0.0, 150.0), (-50.0, -100.0), (50.0, 65.0)] {
      expect swipe(tab, slider, across, down) != 0.0
      expect design_of(tab) == design and tab.screen() == screen and other.is_enabled("Undo")
    }

    // The browser may take a touch for its own before it has moved, as for a pinch.
    tab.finger_down(slider, 50.0, 8.0)
    tab.cancel_touch()
    expect design_of(tab) == design and tab.screen() == screen and other.is_enabled("Undo")
  }
}

test "after a swipe, a slider still takes a key, a mouse or a tap, each as a step of its own" {
  set_time_limit(120s)
  tab = open_on_phone("")
  slider = each(narrows, clarity)
  var values = List<Text>()
  for way in ["key", "mouse", "tap"] {
    values.push(tab.value(slider))
    _ = swipe(tab, slider, 0.0, -100.0)
    match way {
      "key" => tab.press_in(slider, "right")
      "mouse" => {
        tab.point_at(slider, tab.bounding_box(slider).width - 4.0, 8.0)
        tab.pointer_down()
        tab.pointer_up()
      }
      else => tab.tap(slider)
    }

    expect not values.has(tab.value(slider))
  }

  for before in values.reversed() {
    tab.tap("Undo")
    expect tab.value(slider) == before
  }
}
