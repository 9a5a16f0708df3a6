// The files, on real paper.
import test_tabs { BrowserTab, css, open_tab }
import ./measuring { paper_shown, read_svg, rect_shown, sheet_of }
import ./reading { choose_own_size, enter_length, locked_paths, save, saved }

with test_tabs

test "on A2, the water runs off all four edges of the SVG, which has every stream" {
  set_time_limit(120s)
  tab = open_tab("/")
  streams = saved(tab)
  tab.click("A2")
  expect saved(tab) == streams and streams.size == 374

  svg = read_svg(tab.downloads()[1].text())
  expect svg.size == "600mm × 426mm" and svg.paper == svg.view and svg.water == svg.view
  expect svg.measure(sheet_of(120, 80)) == "639 × 426 at -19.5, 0"
  expect svg.measure(paper_shown(tab)) == "594 × 420 at 3, 3"
}

test "a paper and a margin change no stream, ink or lock, and the sheet's own files come back" {
  set_time_limit(240s)
  tab = open_tab("/")
  for rank in 1..=3 { tab.click("Lock stream {rank}") }
  for step in ["Change the color of stream 2", "Reshuffle", "Tiles"] { tab.click(step) }
  (streams, locks, seams) = (saved(tab), locked_paths(tab), tab.attribute(css(".seams"), "d"))
  png = save(tab, "PNG")
  tab.click("50 × 70 cm")
  enter_length(tab, "Margin", "40")

  for _ in 0..2 {
    expect saved(tab) == streams and locked_paths(tab) == locks and locks.size == 3
    expect tab.attribute(css(".seams"), "d") == seams
    svg = read_svg(save(tab, "SVG").text())
    expect svg.size == "706mm × 506mm" and svg.paper == svg.view
    expect svg.measure(svg.water) == "620 × 420 at 43, 43"
    expect svg.measure(sheet_of(120, 80)) == "630 × 420 at 38, 43"
    expect svg.water == rect_shown(tab, "#window rect")
    tab.reload()
    tab.click("Tiles")
  }

  tab.click("As the sheet")
  expect save(tab, "SVG") == tab.downloads()[0] and save(tab, "PNG") == png
}

test "where the water stops short, the paper's color fills the file, which has no warning" {
  set_time_limit(120s)
  tab = open_tab("/")
  choose_own_size(tab, 500, 400)
  text = save(tab, "SVG").text()
  svg = read_svg(text)
  expect svg.size == "506mm × 406mm" and svg.paper == svg.view and not text.contains("stops short")
  expect svg.measure(sheet_of(120, 80)) == "565.38 × 376.92 at -29.69, 14.54"
}

fn open_inch_poster() -> BrowserTab {
  tab = open_tab("/")
  tab.click("18 × 24 in")
  enter_length(tab, "Bleed", "0")
  tab.click("Portrait")
  tab
}

test "18 × 24 in stands upright for Portrait, and with no bleed the SVG is just the paper" {
  set_time_limit(120s)
  tab = open_inch_poster()
  svg = read_svg(save(tab, "SVG").text())
  expect svg.size == "457.2mm × 609.6mm" and svg.view == paper_shown(tab)
  expect svg.measure(sheet_of(112, 168)) == "457.2 × 685.8 at 0, -38.1"
}
