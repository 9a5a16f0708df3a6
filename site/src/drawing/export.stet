// The print as a file.
import markup
import unicode
import ../paper/fit { Fit }
import ../paper/paper { tenths_per_mm }
import ./placement { Placement }
import ./print { Print }

pub fn svg_of(picture: Print, fit: Fit, title: Str) -> Text {
  var paths = List<Html>()
  for rivulet in picture.rivulets {
    paths.push("<path fill=\"{rivulet.color}\" d=\"{rivulet.path}\"/>\n")
  }

  placement = Placement(fit)
  area = placement.file
  shapes: Html = if fit.is_as_sheet {
    """
      <rect width="{area.width}" height="{area.height}" fill="{picture.paper}"/>
      {paths}
      """
  } else {
    water = placement.water
    """
      <rect x="{area.x}" y="{area.y}" width="{area.width}" height="{area.height}" fill="{picture.paper}"/>
      <clipPath id="water"><rect x="{water.x}" y="{water.y}" width="{water.width}" height="{water.height}"/></clipPath>
      <g clip-path="url(#water)">
      {paths}</g>

      """
  }

  file: Html = """
    <svg xmlns="http://www.w3.org/2000/svg" width="{in_mm(fit.file().width)}mm" height="{in_mm(fit.file().height)}mm" viewBox="{area.view_box()}">
    <title>{title}</title>
    {shapes}</svg>
    """
  file.text()
}

fn in_mm(length: Int) -> F64 { F64(length) / F64(tenths_per_mm) }

// Such as "rivulets-ebb-flow". It has only letters, digits and hyphens, so it's safe in XML too.
pub fn name_for(word: Str) -> Text {
  var spaced = "rivulets "
  for typed in unicode.lower(unicode.nfc(word)).chars {
    spaced.push_char(if unicode.is_letter(typed) or typed.is_digit() { typed } else { ' ' })
  }

  spaced.words().list().join("-")
}

expect name_for(" Ebb & Flöw 2/\u{1}") == "rivulets-ebb-flöw-2"
expect name_for("") == "rivulets"
