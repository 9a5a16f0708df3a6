import codec
import ../paper/fit { Fit }
import ../paper/paper { Bleed, OwnSide, Paper }
import ../rules/samples { blotted }

fn file_of(own_width: OwnSide, own_height: OwnSide, bleed: Bleed) -> Extent {
  Fit(blotted([]), Paper { format: :own, own_width, own_height, bleed }, false).file()
}

test "the PNG is 300 dpi until its long side would pass 8,000 pixels" {
  (width, height, size, dpi) = each(
    (100, 100, (1181, 1181), 300),
    (677, 100, (7996, 1181), 300),
    (678, 100, (8000, 1180), 300),
    (506, 706, (5734, 8000), 288),
    (1200, 1200, (8000, 8000), 169),
  )

  file = file_of(width, height, 0)
  expect Resolution(file).size_of(file) == size and Resolution(file).dpi() == dpi
}

test "on any paper, each side is the nearest pixel" (
  width: OwnSide,
  height: OwnSide,
  bleed: Bleed,
) {
  file = file_of(width, height, bleed)
  (across, down) = (F64(width + 2 * bleed) / 25.4, F64(height + 2 * bleed) / 25.4)
  dpi = min(300.0, 8000.0 / max(across, down))
  size = Resolution(file).size_of(file)
  expect (F64(size.0) - across * dpi).abs() < 0.5 + 1e-9
  expect (F64(size.1) - down * dpi).abs() < 0.5 + 1e-9
}

test "a PNG records one resolution, after its header, and loses nothing else" {
  header = "89504e470d0a1a0a0000000d49484452000000010000000108060000001f15c489"
  rest = "0000000a49444154789c63000100000500010d0a2db40000000049454e44ae426082"
  at_72_dpi = "000000097048597300000b1300000b1301009a9c18"
  at_300_dpi = "000000097048597300002e2300002e230178a53f76"
  png = codec.from_hex(header + each("", at_72_dpi) + rest) else panic("not hex")
  expect codec.hex(Resolution(file_of(100, 100, 0)).recorded_in(png)) == header + at_300_dpi + rest
}
