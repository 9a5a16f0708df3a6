// Which stream a click finds, and which one is lit.
import random
import test_tabs { BrowserTab, css, role }
import ../design { Setting }
import ../drawing/ribbon { Ribbon }
import ../rules/mix { Mix }
import ../rules/pattern { Kept, Pattern }
import ../rules/streams { Reach }
import ../rules/tile { Layout }
import ./helpers/screen { drawn_at, is_chosen, locked_paths }
import ./helpers/steps { click_at, open_small }
import ./helpers/svg_reader { saved_streams }

with test_tabs

// The window is so large that the narrowest water is several pixels wide.
fn open_large() -> BrowserTab {
  tab = open_small()
  tab.resize(3000, 2000)
  tab
}

test "a click in a stream locks it, even where a shorter one passes close by" {
  set_time_limit(120s)
  tab = open_large()
  click_at(tab, 8682.0, 2282.0)
  expect is_chosen(tab, "Lock stream 1")
  expect locked_paths(tab) == [drawn_at(tab, 0).path]
}

// Some of the reaches on tiles of one size, each with the position of its stream in the print.
fn sample_reaches(layout: Layout, level: Int, count: Size) -> List<(Int, Reach)> {
  var found = List<(Int, Reach)>()
  for i, stream in Pattern(layout, Mix {}, 1, Kept {}).streams {
    for reach in stream.reaches {
      if layout.tiles[reach.tile].square.level == level { found.push((i, reach)) }
    }
  }

  var rng = random.new(level)
  rng.sample(found, count)
}

// `across` is -1 on one bank and 1 on the other, while the word is wholly hidden.
fn point_across(tab: BrowserTab, layout: Layout, reach: Reach, across: F64) {
  square = layout.tiles[reach.tile].square
  point = Ribbon(reach.channel, 0.32).point(0.5, across) * F64(square.width())
  (x, y) = (F64(square.left()) + point.x, F64(square.top()) + point.y)
  tab.point_at(css(".print"), x * 200.0, y * 200.0)
}

test "from bank to bank, on tiles of every size, the pointer is on the stream that's seen there" {
  set_time_limit(240s)
  tab = open_large()
  tab.type("How plainly the word shows", "0")
  (streams, layout) = (saved_streams(tab), Setting { word: "S" }.layout())
  for (level, count) in [(0, 24), (1, 8), (2, 4), (3, 4)] {
    for (i, reach) in sample_reaches(layout, level, count) {
      // A wide channel has its glint at 0.2.
      for across in [-0.7, 0.2, 0.7] {
        point_across(tab, layout, reach, across)
        expect tab.attribute(css(".pointed"), "d") == streams[i].path
      }
    }
  }
}

test "just off a bank, with no other water near, the pointer is still on that stream" {
  set_time_limit(120s)
  tab = open_large()
  tab.type("How plainly the word shows", "0")
  layout = Setting { word: "S" }.layout()
  for (i, reach) in sample_reaches(layout, 3, 4) {
    point_across(tab, layout, reach, 1.1)
    expect tab.attribute(css(".pointed"), "d") == drawn_at(tab, i).path
  }
}

fn lit_path(tab: BrowserTab) -> Text? {
  if tab.count(css(".pointed")) == 0 { none } else { tab.attribute(css(".pointed"), "d") }
}

test "after a reshuffle, the stream that's lit is the one that the focused card would lock" {
  tab = open_small()
  tab.press_in("Lock stream 2", "r")
  expect lit_path(tab) == drawn_at(tab, 1).path
}

test "whatever keys are pressed, what's lit is the focused card's stream, or nothing" {
  set_time_limit(240s)
  tab = open_small()

  // This stream's card goes when it's unlocked.
  tab.fire_event(css(".rivulets path:nth-child(15)"), "click")
  (rank, seed) = each((3, 1), (10, 2), (15, 3), (15, 4))
  tab.press_in("Lock stream {rank}", "enter")
  var rng = random.new(seed)
  for _ in 0..10 {
    card = css(".shelf .choice:focus path")
    expect lit_path(tab) == (if tab.count(card) == 0 { none } else { tab.attribute(card, "d") })
    keys = ["r", "enter", "tab", "shift+tab", "ctrl+z", "ctrl+shift+z"]
    tab.press(keys[rng.below(keys.size)])
  }
}

test "nothing stays lit if the pointer left the print while that was out of sight" {
  tab = open_small()
  tab.point_at(css(".print"), 800.0, 1600.0)
  expect lit_path(tab) is not none
  tab.press_in(role(:tab, "Up close"), "end")
  tab.click("Up close")
  expect lit_path(tab) is none
}
