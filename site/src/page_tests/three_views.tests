// What the views show: Up close, Tiles and Across the room.
import test_tabs { BrowserTab, css, open_tab }
import ./helpers/steps { enter_word, open_small }
import ./helpers/svg_reader { openings, saved_streams }

with test_tabs

// The left, top and width of each square that's drawn, in cells.
fn squares(tab: BrowserTab) -> List<(Int, Int, Int)> {
  path = tab.attribute(css(".seams"), "d") else ""
  path.split('M').list()[1..].map(square => {
    spaced = square.cut('v').0.replace("h", " ")
    numbers = spaced.words().list().filter_map(word => word.to_int())
    (numbers[0] / 200, numbers[1] / 200, numbers[2] / 200)
  })
}

test "the tiles that are drawn cover the sheet once, are balanced, and match their counts" {
  tab = open_small()
  tab.click("Tiles")
  tiles = squares(tab)
  var widths = List.filled(64, List.filled(96, 0))
  for (left, top, width) in tiles {
    for y in top..top + width {
      for x in left..left + width {
        expect widths[y][x] == 0
        widths[y][x] = width
      }
    }
  }

  expect widths.all(row => not row.has(0))
  var connectors = 0
  for (x, y, width) in tiles {
    beyond = [(x - 1, y), (x, y - 1), (x + width, y), (x, y + width)]
    neighbors = beyond.filter(it => 0 <= it.0 < 96 and 0 <= it.1 < 64).map(it => widths[it.1][it.0])
    expect neighbors.all(other => other <= 2 * width)
    connectors += neighbors.count(other => other < width)
  }

  counts = [8, 4, 2, 1].map(width => tiles.count(tile => tile.2 == width)) + [connectors]
  expect tab.texts(css(".census dd")) == counts.map(count => count.with_commas())
  expect tab.texts(css(".census dt"))
    == ["8 × 8 tiles", "4 × 4 tiles", "2 × 2 tiles", "1 × 1 tiles", "Connectors"]
  expect (tab.attribute(css(".connectors"), "d") else "").bytes.count(it => it == 'M') == connectors
}

test "each connector is drawn between two places where water crosses a seam" {
  tab = open_small()
  mouths = saved_streams(tab).flat_map(stream => openings(stream.path))
  places = Set.of(mouths.map(mouth => "{mouth.x * 100} {mouth.y * 100}"))
  tab.click("Tiles")
  lines = tab.attribute(css(".connectors"), "d") else ""
  for line in lines.split('M').list()[1..] {
    expect line.split('L').list() is [from, to]
      and from != to
      and places.has(from)
      and places.has(to)
  }
}

test "with no word, no tile splits" {
  tab = open_tab("/")
  enter_word(tab, "")
  tab.click("Tiles")
  expect tab.texts(css(".census dd")) == ["96", "0", "0", "0", "0"]
}

test "the same print hangs across the room" {
  set_time_limit(120s)
  tab = open_small()
  streams = saved_streams(tab)
  tab.click("Across the room")
  expect tab.count(css(".distant path")) == streams.size
  for i, stream in streams {
    hung = css(".distant path:nth-child({i + 1})")
    expect tab.attribute(hung, "d") == stream.path
    expect tab.attribute(hung, "fill") == "{stream.fill}ff"
  }
}

test "each shape of print fills the stage one way and is centered, on a laptop and on a phone" {
  set_time_limit(120s)
  tab = open_small()
  tab.resize(each(1280, 390), 720)
  for shape in ["Portrait", "Square", "Banner", "Landscape"] {
    tab.click(shape)
    (stage, sheet) = (tab.bounding_box(css(".stage")), tab.bounding_box(css(".print")))
    (beside, above) = ((stage.width - sheet.width) / 2.0, (stage.height - sheet.height) / 2.0)
    expect min(beside, above).abs() < 1.0
    expect (sheet.x - stage.x - beside).abs() < 1.0 and (sheet.y - stage.y - above).abs() < 1.0
    expect not tab.overflows_horizontally(css("html"))
  }
}
