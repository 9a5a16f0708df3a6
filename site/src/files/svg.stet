// The print as an SVG, with one path for each stream.
import markup
import ../drawing/placement { Placement }
import ../drawing/print { Print }
import ../paper/paper { tenths_per_mm }
import ./plan { Plan }

pub fn svg_of(picture: Print, plan: Plan, title: Str) -> Text {
  var paths = List<Html>()
  for rivulet in picture.rivulets {
    paths.push("<path fill=\"{rivulet.color}\" d=\"{rivulet.path}\"/>\n")
  }

  Placement { file: area, water, .. } = Placement(plan.fit)
  shapes: Html = if plan.is_svg_clipped {
    """
      <rect x="{area.x}" y="{area.y}" width="{area.width}" height="{area.height}" fill="{picture.paper}"/>
      <clipPath id="water"><rect x="{water.x}" y="{water.y}" width="{water.width}" height="{water.height}"/></clipPath>
      <g clip-path="url(#water)">
      {paths}</g>

      """
  } else {
    """
      <rect width="{area.width}" height="{area.height}" fill="{picture.paper}"/>
      {paths}
      """
  }

  size = plan.fit.file()
  file: Html = """
    <svg xmlns="http://www.w3.org/2000/svg" width="{in_mm(size.width)}mm" height="{in_mm(size.height)}mm" viewBox="{area.view_box()}">
    <title>{title}</title>
    {shapes}</svg>
    """
  file.text()
}

fn in_mm(length: Int) -> F64 { F64(length) / F64(tenths_per_mm) }
