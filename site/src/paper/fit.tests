import ../design { Setting }
import ../rules/samples { blotted }
import ./paper { Bleed, OwnSide }

fn exact_cell_mm(fit: Fit) -> F64 { F64(fit.scale.length) / F64(fit.scale.cells) / 10.0 }

fn sheet_mm(fit: Fit) -> Text {
  sides = [fit.sheet.width(), fit.sheet.height()].map(cells => F64(cells) * exact_cell_mm(fit))
  sides.map(side => side.to_fixed(2).without_trailing_zeros()).join(" × ")
}

const own = Paper { format: :own, own_width: 500, own_height: 400 }

test "the sheet covers its place, or stops short for the word" {
  (setting, paper, size, stops_short) = each(
    (Setting {}, Paper { margin: 40 }, "600 × 400", false),
    (Setting { shape: :banner }, Paper {}, "600 × 200", false),
    (Setting {}, Paper { format: :a2 }, "639 × 426", false),
    (Setting {}, Paper { format: :metric_poster, margin: 40 }, "630 × 420", false),
    (Setting {}, own, "565.38 × 376.92", true),
    (Setting { word: "" }, own, "609 × 406", false),
    (Setting { shape: :square }, own, "506 × 506", false),
    (
      Setting { shape: :portrait },
      Paper { format: :inch_poster, bleed: 0 },
      "457.2 × 685.8",
      false,
    ),
    (Setting {}, Paper { format: :a4, margin: 52 }, "193 × 128.67", false),
  )

  fit = Fit(setting.layout(), paper, setting.shape == :portrait)
  expect sheet_mm(fit) == size and fit.stops_short == stops_short
}

test "letters may be exactly 5 mm from the edge, and no closer" {
  // At 5 mm each, the letters' 104 tiles take 520 mm.
  layout = Setting {}.layout()
  paper = Paper { format: :own, own_width: 530, own_height: 400, bleed: 0 }
  expect not Fit(layout, paper, false).stops_short
  expect Fit(layout, Paper { ..paper, own_width: 529 }, false).stops_short
}

test "the smallest tiles are rounded to show, and are too fine under 1 mm before that" {
  (cells, length, shown, is_too_fine) = each(
    (80, 4260, "5.33", false),
    (300, 3000, "1.00", false),
    (300, 2990, "1.00", true),
    (300, 210, "0.07", true),
  )

  fit = Fit { ..Fit(blotted([]), own, false), scale: Scale { cells, length } }
  expect fit.cell_mm() == shown and fit.is_too_fine() == is_too_fine
}

// The ticket's rule in millimeters, by trial: shrink the sheet until no letter is too near.
fn slow_cell_mm(layout: Layout, width: F64, height: F64, margin: F64, bleed: F64) -> F64 {
  beyond = if margin == 0.0 { bleed } else { -margin }
  var too_large = max((width + 2.0 * beyond) / 32.0, (height + 2.0 * beyond) / 24.0), safe = 0.0
  for _ in 0..50 {
    cell = (safe + too_large) / 2.0
    if is_clear(layout, cell, width / 2.0 - margin - 5.0, height / 2.0 - margin - 5.0) {
      safe = cell
    } else {
      too_large = cell
    }
  }

  safe
}

// A point of a letter is in each of the cells around it.
fn is_clear(layout: Layout, cell: F64, across: F64, down: F64) -> Bool {
  for y in 0..=24 {
    for x in 0..=32 {
      if not layout.stencil.is_in_letter(x, y) { continue }
      if F64(min((x - 16).abs() + 1, 16)) * cell > across { return false }
      if F64(min((y - 12).abs() + 1, 12)) * cell > down { return false }
    }
  }

  true
}

test "the fit agrees with one found by trial, wherever the letters lie" (
  blots: List<(u8, u8)>,
  own_width: OwnSide,
  own_height: OwnSide,
  wanted: u8,
  bleed: Bleed,
) {
  set_time_limit(120s)
  layout = blotted(blots)
  margin = min(Int(wanted), min(own_width, own_height) / 4)
  fit = Fit(layout, Paper { format: :own, own_width, own_height, margin, bleed }, false)
  slow = slow_cell_mm(layout, F64(own_width), F64(own_height), F64(margin), F64(bleed))
  expect (exact_cell_mm(fit) - slow).abs() < 1e-9
}
