// What a lock holds, and how long it lasts.
import colors
import test_tabs { BrowserTab, css, open_tab, wait }
import ./helpers/screen { drawn_at, locked_paths }
import ./helpers/steps { enter_word, open_small, save }
import ./helpers/svg_reader { openings, saved_streams }

with test_tabs

fn tally(tab: BrowserTab) -> Text { tab.texts(css("#tally strong")).join("").trim() }

test "a locked stream keeps its shape and color while the others are reshuffled" {
  set_time_limit(120s)
  tab = open_small()
  before = saved_streams(tab)
  expect tally(tab) == "{before.size} streams."
  tab.click("Lock stream 3")
  expect saved_streams(tab) == before

  for step in ["Reshuffle", "Twin arcs", "Reshuffle"] {
    tab.click(step)
    after = saved_streams(tab)
    expect before[..5].filter(it => after.has(it)) == [before[2]]
    expect locked_paths(tab) == [before[2].path]
    expect tally(tab) == "1 of {after.size} streams locked."
  }
}

test "each of several locks holds through every kind of new deal, and the rest is dealt afresh" {
  set_time_limit(120s)
  tab = open_small()
  before = saved_streams(tab)
  for rank in [4, 1, 3, 2, 3] { tab.click("Lock stream {rank}") }
  held = [before[0], before[1], before[3]]

  var previous = before
  for step in ["Reshuffle", "Twin arcs", "How many: Springs", "Reshuffle"] {
    if step.starts_with("How many") { tab.type(step, "7") } else { tab.click(step) }
    after = saved_streams(tab)
    expect after != previous and before[..6].filter(it => after.has(it)) == held
    expect locked_paths(tab) == held.map(it => it.path)
    previous = after
  }
}

test "unlocking changes nothing until the next reshuffle" {
  set_time_limit(120s)
  tab = open_small()
  longest = drawn_at(tab, 0)
  tab.click("Lock stream 1")
  tab.click("Reshuffle")
  before = saved_streams(tab)
  tab.click(each("Unlock all", css("li [aria-pressed=true]")))
  expect saved_streams(tab) == before and locked_paths(tab) == []
  tab.click("Reshuffle")
  expect not saved_streams(tab).has(longest)
}

test "a locked stream can take another ink, which changes no other and outlasts a reshuffle" {
  set_time_limit(120s)
  tab = open_small()
  before = saved_streams(tab)
  tab.click("Lock stream 1")
  tab.click("Change the color of stream 1")
  after = saved_streams(tab)
  expect after[0].path == before[0].path and after[0].fill != before[0].fill
  expect after[1..] == before[1..]
  tab.click("Reshuffle")
  expect saved_streams(tab).has(after[0])
}

test "the second of two locked streams goes through all five inks, wherever it's shown" {
  set_time_limit(120s)
  tab = open_small()
  for rank in [1, 2] { tab.click("Lock stream {rank}") }
  (first, second) = (drawn_at(tab, 0), drawn_at(tab, 1))
  var fills = Set<Text>()
  for _ in 0..5 {
    tab.click("Change the color of stream 2")
    fill = drawn_at(tab, 1).fill
    fills.add(fill)
    expect drawn_at(tab, 0) == first
    expect tab.attribute(css(".locked path:nth-child(2)"), "fill") == "{fill}ff"
    expect tab.attribute(css(".shelf li:nth-child(2) .choice path"), "fill") == "{fill}ff"
  }

  expect fills.size == 5 and drawn_at(tab, 1) == second
}

test "a short stream has a card while it's locked, and its padlock releases no other" {
  set_time_limit(120s)
  tab = open_small()
  for rank in [15, 20] {
    tab.fire_event(css(".rivulets path:nth-child({rank})"), "click")
  }

  (one, other) = (drawn_at(tab, 14).path, drawn_at(tab, 19).path)
  expect locked_paths(tab) == [one, other] and tab.count(css(".shelf li")) == 12

  tab.fire_event(css(".padlock:last-child"), "click")
  expect locked_paths(tab) == [one] and tab.count(css(".shelf li")) == 11
  expect tab.attribute(css(".shelf li:last-child .choice path"), "d") == one
}

test "locks outlast new inks and a retyped word, but not new tiles" {
  set_time_limit(120s)
  tab = open_small()
  tab.click("Lock stream 1")
  tab.click("Lock stream 2")
  tab.click("Aurora")
  enter_word(tab, "s ")
  tab.click("Landscape")
  expect locked_paths(tab).size == 2

  change = each("Square", "Fine", "Hidden word")
  if change == "Hidden word" { enter_word(tab, "Z") } else { tab.click(change) }
  expect locked_paths(tab) == []
  expect tab.has_text(css(".toast"), "released 2 locks")
}

test "a click in the water locks that stream, and a drag doesn't" {
  set_time_limit(120s)
  tab = open_small()
  tab.click("Lock stream 1")
  (padlock, stage) = (tab.bounding_box(css(".padlock")), tab.bounding_box(css(".stage")))
  x = padlock.x + padlock.width / 2.0 - stage.x
  y = padlock.y + padlock.height / 2.0 - stage.y
  tab.click("Unlock all")

  tab.point_at(css(".stage"), x, y)
  expect tab.attribute(css(".pointed"), "d") == drawn_at(tab, 0).path
  tab.pointer_down()
  tab.point_at(css(".stage"), x + 40.0, y)
  tab.point_at(css(".stage"), x, y)
  tab.pointer_up()
  expect locked_paths(tab) == []

  wait(1s)
  tab.pointer_down()
  tab.pointer_up()
  expect locked_paths(tab) == [drawn_at(tab, 0).path]
}

test "nothing of a released stream turns up under the next word" {
  set_time_limit(120s)
  tab = open_small()
  fresh = saved_streams(tab)
  enter_word(tab, "Z")
  for step in ["Lock stream 1", "Springs", "Springs"] { tab.click(step) }
  enter_word(tab, "S")
  expect saved_streams(tab) == fresh
}

test "a card shows the whole of its stream" {
  tab = open_small()
  for i in 0..10 {
    card = ".shelf li:nth-child({i + 1}) .choice"
    stream = drawn_at(tab, i)
    expect tab.attribute(css("{card} path"), "d") == stream.path
    frame = tab.attribute(css("{card} svg"), "viewBox") else ""
    [x, y, width, height] =
      frame.words().list().filter_map(it => it.to_int()) else panic("no frame")
    expect openings(stream.path)
      .all(it => x <= it.x * 100 <= x + width and y <= it.y * 100 <= y + height)
  }
}

test "on Indigo, the locks' outlines are nearer to the paper than to the letters, and aren't saved" {
  set_time_limit(240s)
  tab = open_tab("/")
  tab.click("Indigo")
  enter_word(tab, "Anna & Tomás")
  unlocked = save(tab, "SVG")
  for rank in 1..=3 { tab.click("Lock stream {rank}") }
  expect locked_paths(tab) == saved_streams(tab)[..3].map(it => it.path)
  expect tab.downloads()[1].text() == unlocked.text()

  // The paper's lightness is 0.96, and that of the word's inks is about 0.4.
  outline = colors.parse(tab.attribute(css(".locked"), "stroke") else "") else panic("no outline")
  expect outline.to_oklab().0 > 0.7
}
