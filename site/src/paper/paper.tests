test "a named paper has its size, stands upright on request, and takes a quarter as its margin" {
  (format, shorter, longer, widest) = each(
    (Format.a4, 2100, 2970, 52),
    (Format.a3, 2970, 4200, 74),
    (Format.a2, 4200, 5940, 105),
    (Format.a1, 5940, 8410, 148),
    (Format.metric_poster, 5000, 7000, 125),
    (Format.inch_poster, 4572, 6096, 114),
  )

  paper = Paper { format }
  expect paper.extent(true) == Extent { width: shorter, height: longer }
  expect paper.extent(false) == Extent { width: longer, height: shorter }
  expect paper.range(:margin) == (0, widest)
}

test "her own size never turns" {
  (own_width, own_height) = each((500, 403), (403, 500))
  paper = Paper { format: :own, own_width, own_height }
  expect paper.extent(each(true, false))
    == Extent { width: own_width * 10, height: own_height * 10 }
  expect paper.range(:margin) == (0, 100)
}

test "a smaller paper lowers the margin, and the sheet's own remembers it" {
  large = Paper { format: :own, own_width: 1200, own_height: 1200, margin: 300 }
  expect large.with_format(:a4).margin == 52
  expect large.with_length(:height, 103)?.margin == 25
  expect large.with_format(:as_sheet).with_format(:own) == large
}

test "a length is taken just if it's in its range" {
  paper = Paper { format: :a1 }
  (measure, least, most) = each(
    (Measure.width, 100, 1200),
    (Measure.height, 100, 1200),
    (Measure.margin, 0, 148),
    (Measure.bleed, 0, 10),
  )

  for mm in [least, most] { expect paper.with_length(measure, mm)?.length(measure) == mm }
  for mm in [least - 1, most + 1] { expect paper.with_length(measure, mm) is none }
}
