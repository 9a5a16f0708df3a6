// Where the paper lies around the sheet, in the units of the streams' paths. The screen and the
// files all go by this, so they show the same picture.
import ../paper/fit { Fit }
import ../paper/paper { Extent }
import ./area { Area, units_per_cell }

pub data Placement {
  // The paper as it will be cut.
  paper: Area,
  // The part of it that's inside the margin.
  window: Area,
  // The paper and its bleed.
  file: Area,
  // What a file's water is trimmed to. With no margin, that's the whole file.
  water: Area,
}

pub fn Placement.new(fit: Fit) -> Placement {
  Placement {
    paper: centered(fit, fit.paper),
    window: centered(fit, fit.paper.grown(-fit.margin)),
    file: centered(fit, fit.file()),
    water: centered(fit, fit.water()),
  }
}

fn centered(fit: Fit, extent: Extent) -> Area {
  (width, height) = (in_units(fit, extent.width), in_units(fit, extent.height))
  Area {
    x: (F64(fit.sheet.width() * units_per_cell) - width) / 2.0,
    y: (F64(fit.sheet.height() * units_per_cell) - height) / 2.0,
    width,
    height,
  }
}

fn in_units(fit: Fit, length: Int) -> F64 {
  F64(length * fit.scale.cells * units_per_cell) / F64(fit.scale.length)
}
