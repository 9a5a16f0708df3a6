// Locks on streams that the paper trims.
import json
import test_tabs { BrowserTab, css, open_tab, wait }
import ../design { Design, Setting }
import ../paper/paper { Paper }
import ../rules/mix { Mix }
import ../rules/pattern { Kept, Pattern }
import ./helpers/ruler { paper_shown, rect_shown }
import ./helpers/screen { locked_paths }
import ./helpers/steps { choose_own_size }
import ./helpers/svg_reader { openings, saved_streams }

with test_tabs

fn lock_by_card(tab: BrowserTab, index: Int) {
  tab.type("Which streams have cards", "{index / 10}")
  tab.click("Lock stream {index + 1}")
}

// Whether each padlock lies wholly inside the margin, to half a pixel.
fn are_padlocks_whole(tab: BrowserTab) -> Bool {
  (print, paper) = (tab.bounding_box(css(".print")), paper_shown(tab))
  margin = (rect_shown(tab, "#window rect").x - paper.x) * print.width / paper.width - 0.5
  tab.bounding_boxes(css(".padlock circle")).all(it => {
    across = min(it.x - print.x, print.x + print.width - it.x - it.width)
    down = min(it.y - print.y, print.y + print.height - it.y - it.height)
    min(across, down) >= margin
  })
}

test "a stream that's trimmed away keeps its card and its lock, and one that shows has a padlock" {
  set_time_limit(240s)
  tab = open_tab("/")
  tab.click("Square")
  streams = saved_streams(tab)
  choose_own_size(tab, 500, 400)

  // The paper begins 23.5 half cells down the sheet, and the first row of tiles ends at 16.
  depths = streams.map(stream => openings(stream.path).map(it => it.y))
  gone = depths.find_where(ys => ys.all(y => y < 16)) else panic("none is trimmed away")
  cut = depths.find_where(ys => 2 * ys.count(y => y < 23) > ys.size and ys.any(y => y > 24))
    else panic("none is mostly trimmed")
  lock_by_card(tab, gone)
  expect tab.count(css(".padlock")) == 0 and tab.count(css(".seal")) == 1
  lock_by_card(tab, cut)
  expect tab.count(css(".padlock")) == 1 and are_padlocks_whole(tab)

  for step in ["Reshuffle", "As the sheet"] { tab.click(step) }
  expect locked_paths(tab).sorted() == [streams[gone].path, streams[cut].path].sorted()
  expect tab.count(css(".padlock")) == 2
}

test "no padlock is cut by the margin or the paper's edge, on a laptop or on a phone" {
  set_time_limit(240s)
  setting = Setting { word: "", shape: :square }
  locked = Pattern(setting.layout(), Mix {}, 1, Kept {}).streams.map(stream => stream.id)
  paper = Paper { format: :a4, margin: each(0, 20) }
  tab = open_tab("/")
  tab.store(:local, "design", json.encode(Design { setting, locked, paper }))
  padlocks = tab.count(css(".padlock"))
  expect locked.size / 2 < padlocks < locked.size
  for width in [1280, 390] {
    tab.resize(width, 800)
    expect are_padlocks_whole(tab)
  }

  tab.click(css(".padlock:last-child"))
  wait(1s)
  expect tab.count(css(".padlock")) == padlocks - 1
}
