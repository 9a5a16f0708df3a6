// The print as a PDF, with one page, and one filled shape for each stream.
import colors { Color }
import ../drawing/area { Area }
import ../drawing/placement { Placement }
import ../drawing/print { Print }
import ../drawing/ribbon { Point }
import ../drawing/segments { segments_of }
import ../paper/fit { Fit }
import ../paper/paper { tenths_per_inch }

const points_per_inch = 72

pub fn pdf_of(picture: Print, fit: Fit) -> Text {
  page = box_within(fit, 0)
  drawing = drawing_of(picture, fit)
  document_of([
    "<< /Type /Catalog /Pages 2 0 R >>",
    "<< /Type /Pages /Kids [3 0 R] /Count 1 >>",
    """
      << /Type /Page /Parent 2 0 R /Resources << >> /Contents 4 0 R
      /MediaBox {page}
      /BleedBox {page}
      /TrimBox {box_within(fit, fit.bleed)} >>
      """,
    "<< /Length {drawing.size} >>\nstream\n{drawing}\nendstream",
  ])
}

// The objects are numbered from 1, and a table at the end says at which byte each begins.
fn document_of(objects: [Text]) -> Text {
  var file = "%PDF-1.6\n"
  var index = "xref\n0 {objects.size + 1}\n0000000000 65535 f \n"
  for i, object in objects {
    index.add("{file.size.zero_pad(10)} 00000 n \n")
    file.add("{i + 1} 0 obj\n{object}\nendobj\n")
  }

  "{file}{index}trailer\n<< /Size {objects.size + 1} /Root 1 0 R >>\nstartxref\n{file.size}\n%%EOF\n"
}

fn in_points(length: Int) -> F64 { F64(length * points_per_inch) / F64(tenths_per_inch) }

fn box_within(fit: Fit, inset: Int) -> Text {
  corners = [inset, inset, fit.file().width - inset, fit.file().height - inset]
  "[{numbers(corners.map(in_points), 4)}]"
}

fn drawing_of(picture: Print, fit: Fit) -> Text {
  Placement { file, water, .. } = Placement(fit)
  scale = in_points(fit.file().width) / file.width

  // A page is measured up from its foot, and the sheet down from its top.
  matrix = [scale, 0.0, 0.0, -scale, -file.x * scale, (file.y + file.height) * scale]
  var drawing = "q\n{numbers(matrix, 10)} cm\n"
  drawing.add("{ink(picture.paper)}\n{rectangle(file)} f\n{rectangle(water)} W n\n")
  for rivulet in picture.rivulets {
    drawing.add("{ink(rivulet.color)}\n")
    for segment in segments_of(rivulet.path) {
      drawing.add(match segment {
        :move(to) => "{point(to)} m\n"
        :line(to) => "{point(to)} l\n"
        :curve(first, second, to) => "{point(first)} {point(second)} {point(to)} c\n"
        :close => "h\n"
      })
    }

    drawing.add("f\n")
  }

  drawing + "Q"
}

fn ink(color: Color) -> Text {
  "{numbers([color.red(), color.green(), color.blue()].map(it => F64(it) / 255.0), 4)} rg"
}

fn rectangle(area: Area) -> Text { "{numbers([area.x, area.y, area.width, area.height], 4)} re" }

fn point(at: Point) -> Text { "{at.x.round_to(2)} {at.y.round_to(2)}" }

// A PDF's numbers can't have exponents.
fn numbers(values: [F64], places: Int) -> Text {
  values.map(it => it.round_to(places).to_fixed(places).without_trailing_zeros()).join(" ")
}
