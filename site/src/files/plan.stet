// How the files are made on the chosen paper. Only this sets those of "As the sheet" apart.
import ../paper/fit { Fit }
import ./resolution { Resolution }

const as_sheet_pixels = 3600

pub data Plan {
  fit: Fit,
  // Whether the SVG trims the water to its place on the paper.
  is_svg_clipped: Bool,
  // The PNG's width and height.
  pixels: (Int, Int),
  // What the PNG records, and the menu gives.
  resolution: Resolution?,
}

pub fn Plan.new(fit: Fit) -> Plan {
  file = fit.file()

  // A design from before there were papers opens "As the sheet", and has to save the same files as
  // then. That SVG had no clip, and that PNG had a fixed length and recorded no resolution.
  if fit.is_as_sheet {
    pixels = Resolution.spanning(file, as_sheet_pixels).size_of(file)
    return Plan { fit, is_svg_clipped: false, pixels, resolution: none }
  }

  resolution = Resolution(file)
  Plan { fit, is_svg_clipped: true, pixels: resolution.size_of(file), resolution }
}
