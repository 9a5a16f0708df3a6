// The files, with the paper left "As the sheet".
import test_tabs { open_tab }
import ./helpers/pdf_reader { read_pdf }
import ./helpers/png_reader { chunks_named, decode_png }
import ./helpers/screen { drawn_streams, fit_note, paper_hint, stream_count }
import ./helpers/steps { enter_length, enter_word, open_small, save, save_menu }
import ./helpers/svg_reader { openings, saved_streams }

with test_tabs

test "the SVG has just the streams that the page shows" {
  set_time_limit(120s)
  tab = open_tab("/")
  enter_word(tab, "Ö<")
  tab.click("Portrait")
  tab.click("Coarse")
  expect saved_streams(tab) == drawn_streams(tab)

  file = tab.downloads()[0]
  expect file.name == "rivulets-ö.svg"
  expect file.text().contains(`width="400mm" height="600mm" viewBox="0 0 9600 14400"`)
  expect file.text().contains(`<rect width="9600" height="14400" fill="#0a1a2b"/>`)
}

test "the PNG is as large as the menu says" {
  set_time_limit(120s)
  tab = open_tab("/")
  expect save_menu(tab).has("PNG, 3600 × 2400 pixels")

  file = save(tab, "PNG")
  expect tab.downloads().size == 1
  expect file.name == "rivulets-river.png"
  expect file.body.be32(16) == 3600 and file.body.be32(20) == 2400

  // Bare paper would pack into far less than this.
  expect file.body.size > 1_000_000
}

test "the PNG has each stream where the SVG has it, in the same color, on bare paper" {
  set_time_limit(240s)
  (shape, palette, paper, cells_across) =
    each(("Banner", "Night river", "#0a1a2bff", 144), ("Portrait", "Indigo", "#f6f0e1ff", 64))
  tab = open_small()

  // A lock's marks are only for the screen.
  for step in [shape, palette, "Lock stream 1"] { tab.click(step) }
  streams = saved_streams(tab)
  expect Set.of(streams.map(stream => stream.fill)).size == 10
  expect tab.downloads()[0].text().contains("fill=\"{paper.first_bytes(7)}\"/>")

  png = decode_png(save(tab, "PNG").body)
  expect tab.downloads().size == 2
  for stream in streams {
    for mouth in openings(stream.path) {
      x = min(mouth.x * png.width / (2 * cells_across), png.width - 1)
      y = min(mouth.y * png.width / (2 * cells_across), png.height - 1)
      expect png.color_at(x, y) == "{stream.fill}ff"
    }
  }

  // There's never water at the corner of a tile.
  largest_tile = 8 * png.width / cells_across
  for y in 0..png.height by largest_tile {
    for x in 0..png.width by largest_tile { expect png.color_at(x, y) == paper }
  }
}

test "after a paper with a margin, the sheet's own files have no margin, bleed or resolution" {
  set_time_limit(120s)
  tab = open_tab("/")
  tab.resize(1440, 900)
  for step in ["Banner", "A3"] { tab.click(step) }
  enter_length(tab, "Margin", "20")
  tab.click("As the sheet")
  expect stream_count(tab) == 326 and fit_note(tab) == ""
  expect paper_hint(tab) == "600 mm long, with no margin or bleed."
  expect save(tab, "SVG").text().contains(`width="600mm" height="200mm"`)

  // In points, this is 600 by 200 mm.
  pdf = read_pdf(save(tab, "PDF").text())
  expect [pdf.media_box, pdf.bleed_box, pdf.trim_box].all(it => it == "0.00 0.00 1700.79 566.93")

  expect save_menu(tab).has("PNG, 3600 × 1200 pixels")
  png = save(tab, "PNG").body
  expect png.be32(16) == 3600 and png.be32(20) == 1200 and chunks_named(png, "pHYs").is_empty()
}
