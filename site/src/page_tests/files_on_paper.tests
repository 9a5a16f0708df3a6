// The files, on real paper.
import test_tabs { BrowserTab, css, open_tab }
import ./helpers/pdf_reader { frame_between, read_pdf }
import ./helpers/png_reader { chunks_named, decode_png }
import ./helpers/ruler { Frame, paper_shown, rect_shown, sheet_of }
import ./helpers/screen { fit_note, locked_paths, stream_count }
import ./helpers/steps { choose_own_size, enter_length, enter_word, open_small, save, save_menu }
import ./helpers/svg_reader { ends_of, openings, read_svg, saved_streams }

with test_tabs

test "the example in README.md runs as shown" {
  set_time_limit(120s)
  tab = open_tab("/")
  tab.resize(1440, 900)
  expect tab.value("Hidden word") == "River" and stream_count(tab) == 374
  enter_word(tab, "Anna & Tomás")
  for step in ["Indigo", "A3"] { tab.click(step) }
  enter_length(tab, "Margin", "20")
  expect stream_count(tab) == 698
  expect fit_note(tab) == "The smallest tiles are 2.29 mm wide."
  expect save_menu(tab) == [
    "SVG, one shape per stream",
    "PDF, for the print shop",
    "PNG, 5031 × 3579 pixels at 300 dpi",
  ]

  // In points, these are 426 by 303 mm, and 420 by 297 mm in the middle of that.
  file = save(tab, "PDF")
  pdf = read_pdf(file.text())
  expect file.name == "rivulets-anna-tomás.pdf"
  expect pdf.media_box == "0.00 0.00 1207.56 858.90" and pdf.trim_box == "8.50 8.50 1199.06 850.39"
}

test "on A2, the water runs off all four edges of the SVG, which has every stream" {
  set_time_limit(120s)
  tab = open_tab("/")
  streams = saved_streams(tab)
  tab.click("A2")
  expect saved_streams(tab) == streams and streams.size == 374

  svg = read_svg(tab.downloads()[1].text())
  expect svg.size == "600mm × 426mm" and svg.paper == svg.view and svg.water == svg.view
  expect svg.measure(sheet_of(120, 80)) == "639 × 426 at -19.5, 0"
  expect svg.measure(paper_shown(tab)) == "594 × 420 at 3, 3"
}

test "a paper and a margin change no stream, ink or lock, and the sheet's own files come back" {
  set_time_limit(240s)
  tab = open_tab("/")
  for rank in 1..=3 { tab.click("Lock stream {rank}") }
  for step in ["Change the color of stream 2", "Reshuffle", "Tiles"] { tab.click(step) }
  (streams, locks, seams) =
    (saved_streams(tab), locked_paths(tab), tab.attribute(css(".seams"), "d"))
  png = save(tab, "PNG")
  tab.click("50 × 70 cm")
  enter_length(tab, "Margin", "40")

  for _ in 0..2 {
    expect saved_streams(tab) == streams and locked_paths(tab) == locks and locks.size == 3
    expect tab.attribute(css(".seams"), "d") == seams
    svg = read_svg(save(tab, "SVG").text())
    expect svg.size == "706mm × 506mm" and svg.paper == svg.view
    expect svg.measure(svg.water) == "620 × 420 at 43, 43"
    expect svg.measure(sheet_of(120, 80)) == "630 × 420 at 38, 43"
    expect svg.water == rect_shown(tab, "#window rect")
    tab.reload()
    tab.click("Tiles")
  }

  tab.click("As the sheet")
  expect save(tab, "SVG") == tab.downloads()[0] and save(tab, "PNG") == png
}

test "where the water stops short, the paper's color fills the file, which has no warning" {
  set_time_limit(120s)
  tab = open_tab("/")
  choose_own_size(tab, 500, 400)
  text = save(tab, "SVG").text()
  svg = read_svg(text)
  expect svg.size == "506mm × 406mm" and svg.paper == svg.view and not text.contains("stops short")
  expect svg.measure(sheet_of(120, 80)) == "565.38 × 376.92 at -29.69, 14.54"
}

fn open_inch_poster() -> BrowserTab {
  tab = open_tab("/")
  tab.click("18 × 24 in")
  enter_length(tab, "Bleed", "0")
  tab.click("Portrait")
  tab
}

test "18 × 24 in stands upright for Portrait, and with no bleed the SVG is just the paper" {
  set_time_limit(120s)
  tab = open_inch_poster()
  svg = read_svg(save(tab, "SVG").text())
  expect svg.size == "457.2mm × 609.6mm" and svg.view == paper_shown(tab)
  expect svg.measure(sheet_of(112, 168)) == "457.2 × 685.8 at 0, -38.1"
}

test "the PNG has the pixels that the menu gives, and records its resolution" {
  set_time_limit(240s)
  (paper, field, typed, shape, width, height, dpi, per_meter) = each(
    ("A2", "Bleed", "3", "Landscape", 7087, 5031, 300, 11811),
    ("50 × 70 cm", "Margin", "40", "Landscape", 8000, 5734, 288, 11331),
    ("18 × 24 in", "Bleed", "0", "Portrait", 5400, 7200, 300, 11811),
  )

  tab = open_tab("/")
  tab.click(paper)
  enter_length(tab, field, typed)
  tab.click(shape)
  png = save(tab, "PNG, {width} × {height} pixels at {dpi} dpi").body
  expect png.be32(16) == u32(width) and png.be32(20) == u32(height)
  [recorded] = chunks_named(png, "pHYs") else panic("not one resolution")
  expect recorded.be32(0) == u32(per_meter)
    and recorded.be32(4) == u32(per_meter)
    and recorded[8] == 1
}

test "the PNG has each stream where the SVG has it, and bare paper where the SVG has no water" {
  set_time_limit(240s)

  // The water runs into the bleed, is trimmed by a margin, or stops short of the sides.
  (shape, margin, cells) =
    each(("Landscape", "0", (96, 64)), ("Square", "8", (64, 64)), ("Portrait", "0", (64, 96)))
  tab = open_small()
  choose_own_size(tab, if shape == "Portrait" { 220 } else { 120 }, 100)
  enter_length(tab, "Margin", margin)
  for step in [shape, "Lock stream 1"] { tab.click(step) }
  expect tab.has_text(css("#fit-note"), "stops short") == (shape == "Portrait")
  streams = saved_streams(tab)
  svg = read_svg(tab.downloads()[0].text())
  png = decode_png(save(tab, "PNG").body)
  pixel = svg.view.width / F64(png.width)
  sheet = sheet_of(cells.0, cells.1)

  var seen = 0
  for stream in streams {
    for mouth in openings(stream.path) {
      (x, y) = (F64(mouth.x * 100), F64(mouth.y * 100))
      if min(svg.water.depth_of(x, y), sheet.depth_of(x, y)) < 2.0 * pixel { continue }

      // A canvas may blend a pixel that a seam passes through, so this is the next one downstream.
      // A seam is at a rounder number than a mouth's place along it.
      var across = (x - svg.view.x) / pixel, down = (y - svg.view.y) / pixel
      if (mouth.x & -mouth.x) > (mouth.y & -mouth.y) { across += 1.0 } else { down += 1.0 }
      expect png.color_at(across.to_int_clamped(0, png.width), down.to_int_clamped(0, png.height))
        == "{stream.fill}ff"
      seen += 1
    }
  }

  expect seen > 500
  for down in 0..png.height by 7 {
    for across in 0..png.width by 7 {
      (x, y) = (svg.view.x + F64(across) * pixel, svg.view.y + F64(down) * pixel)
      if min(svg.water.depth_of(x, y), sheet.depth_of(x, y)) < -2.0 * pixel {
        expect png.color_at(across, down) == "#0a1a2bff"
      }
    }
  }
}

test "the PDF's page and bleed box are the file, and its trim box is the paper" {
  set_time_limit(240s)
  (paper, page, trim) = each(
    ("A2", "0.00 0.00 1700.79 1207.56", "8.50 8.50 1692.28 1199.06"),
    ("18 × 24 in", "0.00 0.00 1296.00 1728.00", "0.00 0.00 1296.00 1728.00"),
    ("As the sheet", "0.00 0.00 1700.79 1133.86", "0.00 0.00 1700.79 1133.86"),
  )

  tab = if paper == "18 × 24 in" { open_inch_poster() } else { open_tab("/") }
  tab.click(paper)
  file = save(tab, "PDF")
  pdf = read_pdf(file.text())
  expect file.name == "rivulets-river.pdf"
  expect pdf.media_box == page and pdf.bleed_box == page and pdf.trim_box == trim

  // The first shape is the paper.
  expect pdf.shapes.size == 1 + stream_count(tab)
}

test "the PDF has the SVG's paper and streams, in the same colors and places" {
  set_time_limit(240s)
  (shape, margin) = each(("Landscape", "0"), ("Square", "20"), ("Banner", "20"))
  tab = open_small()
  for step in ["Indigo", shape, "A3", "Lock stream 1"] { tab.click(step) }
  enter_length(tab, "Margin", margin)
  streams = saved_streams(tab)
  svg = read_svg(tab.downloads()[0].text())
  shapes = read_pdf(save(tab, "PDF").text()).shapes
  page = Frame { x: 0.0, y: 0.0, width: 426.0, height: 303.0 }
  expect shapes[0].fill == "#f6f0e1" and shapes[0].clip is none
  expect frame_between(shapes[0].ends).within(page, 426.0) == "426 × 303 at 0, 0"
  expect shapes[1..].map(it => it.fill) == streams.map(it => it.fill)

  mm = svg.mm / svg.view.width
  for i, stream in streams {
    (filled, ends) = (shapes[i + 1], ends_of(stream.path))
    expect filled.clip?.within(page, 426.0) == svg.measure(svg.water)
    expect filled.ends.size == ends.size
    for j, (x, y) in ends {
      (across, down) = filled.ends[j]
      expect (across - (x - svg.view.x) * mm).hypot(down - (y - svg.view.y) * mm) < 0.001
    }
  }
}

test "tiles that may be too fine to print stop no save" {
  set_time_limit(240s)
  tab = open_tab("/")
  enter_word(tab, "Congratulations")
  for step in ["Fine", "A4"] { tab.click(step) }
  expect tab.has_text(css("#fit-note"), "too fine")
  expect read_svg(save(tab, "SVG").text()).size == "303mm × 216mm"
  expect save(tab, "PDF").text().ends_with("%%EOF\n")
  expect save(tab, "PNG").body.be32(16) == 3579
}
