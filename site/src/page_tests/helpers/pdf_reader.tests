// Reads a saved PDF back, by its table of objects, with none of the code that wrote it.
import ./ruler { Frame, numbers_in }

// `ends` has the point where each of its lines and curves ends.
pub data Filled { fill: Text, ends: List<(F64, F64)>, clip: Frame? }

// Places are in millimeters from the page's top left corner. The boxes are in points.
pub data Pdf { media_box: Text, bleed_box: Text, trim_box: Text, shapes: List<Filled> }

pub fn read_pdf(file: Str) -> Pdf {
  if not file.starts_with("%PDF-") or not file.ends_with("%%EOF\n") { panic("not a PDF") }
  pages = follow(file, follow(file, after(file, "trailer"), "/Root "), "/Pages ")
  if not pages.contains("/Count 1 ") { panic("not one page") }
  page = follow(file, pages, "/Kids [")
  contents = follow(file, page, "/Contents ")
  stream = after(contents, "stream\n")
  length = whole_after(contents, "/Length ")
  if stream[length..] != "\nendstream\n" { panic("the stream isn't as long as it says") }

  Pdf {
    media_box: box_of(page, "/MediaBox ["),
    bleed_box: box_of(page, "/BleedBox ["),
    trim_box: box_of(page, "/TrimBox ["),
    shapes: shapes_in(stream[..length], numbers_in(after(page, "/MediaBox [").cut(']').0)[3]),
  }
}

fn after(text: Str, mark: Str) -> Str { text.cut_text(mark).1 else panic("something is missing") }

fn whole_after(text: Str, mark: Str) -> Int {
  after(text, mark).first_bytes(12).words().list()[0].to_int() else panic("not a number")
}

// The object that's named after `key`.
fn follow(file: Str, dictionary: Str, key: Str) -> Text {
  number = whole_after(dictionary, key)
  index = file[whole_after(file, "startxref")..].strip_prefix("xref\n0 ") else panic("no table")
  entry = after(index, "\n")[20 * number..].first_bytes(10)
  object = file[(entry.to_int() else panic("not a place"))..]
  (object.strip_prefix("{number} 0 obj\n") else panic("not where the table says")).cut_text(
    "endobj"
  ).0
}

fn box_of(page: Str, key: Str) -> Text {
  numbers_in(after(page, key).cut(']').0).map(it => it.to_fixed(2)).join(" ")
}

fn shapes_in(drawing: Str, page_height: F64) -> List<Filled> {
  var shapes = List<Filled>(), shape = Filled { fill: "", ends: [], clip: none }
  var matrix: List<F64> = [], operands = List<F64>()
  for word in drawing.words() {
    if word.to_float() is some(number) and not word.has('e') {
      operands.push(number)
      continue
    }

    match (word, operands[..]) {
      ("q" | "Q" | "h", []) => {}
      ("cm", [_, _, _, _, _, _]) => matrix = copy operands
      ("rg", [_, _, _]) => shape.fill =
        "#{operands.map(it => (it * 255.0).round().to_int_clamped(0, 255).hex(2)).join("")}"
      ("m" | "l", [x, y]) | ("c", [_, _, _, _, x, y]) =>
        shape.ends.push(on_page(matrix, page_height, x, y))
      ("re", [x, y, width, height]) => shape.ends = [
        on_page(matrix, page_height, x, y),
        on_page(matrix, page_height, x + width, y + height),
      ]
      ("W", []) => shape.clip = frame_between(shape.ends)
      ("n", []) => shape.ends.clear()
      ("f", []) => {
        shapes.push(shape)
        shape.ends.clear()
      }
      else => panic("not an operator that's expected")
    }

    operands.clear()
  }

  shapes
}

fn on_page(matrix: [F64], page_height: F64, x: F64, y: F64) -> (F64, F64) {
  across = matrix[0] * x + matrix[2] * y + matrix[4]
  up = matrix[1] * x + matrix[3] * y + matrix[5]
  (across * 25.4 / 72.0, (page_height - up) * 25.4 / 72.0)
}

pub fn frame_between(corners: [(F64, F64)]) -> Frame {
  [(x, y), (right, foot)] = corners else panic("not a rectangle")
  Frame { x, y, width: right - x, height: foot - y }
}
