// Reads a saved SVG and the streams' paths back, with none of the code that wrote them.
import test_tabs { BrowserTab }
import ./ruler { Frame, frame_of }
import ./steps { save }

pub data Drawn { path: Text, fill: Text }

// Saves an SVG, and reads its streams. That's much quicker than `drawn_streams`, and
// files_as_sheet.tests shows that the two agree.
pub fn saved_streams(tab: BrowserTab) -> List<Drawn> {
  save(tab, "SVG").text().lines().filter(line => line.starts_with("<path")).map(line => {
    parts = line.split('"').list()
    Drawn { path: parts[3], fill: parts[1] }
  })
}

// `paper` is what's filled with the paper's color, and `water` is what the streams are trimmed to.
pub data Svg { size: Text, mm: F64, view: Frame, paper: Frame, water: Frame }

pub fn read_svg(text: Str) -> Svg {
  lines = text.lines()
  [top, _, paper, clip, group, ..] = lines else panic("the file is cut short")
  if group != "<g clip-path=\"url(#{value_in(clip, "id")})\">"
      or not text.ends_with("</g>\n</svg>") {
    panic("the streams aren't trimmed")
  }

  Svg {
    size: "{value_in(top, "width")} × {value_in(top, "height")}",
    mm: value_in(top, "width").replace("mm", "").to_float() else panic("no width"),
    view: frame_of(value_in(top, "viewBox")),
    paper: rect_in(paper),
    water: rect_in(clip),
  }
}

fn value_in(tag: Str, name: Str) -> Text {
  (tag.cut_text(" {name}=\"").1 else panic("no such attribute")).cut('"').0
}

fn rect_in(tag: Str) -> Frame {
  frame_of(["x", "y", "width", "height"].map(name => value_in(tag, name)).join(" "))
}

pub fn Svg.measure(self, frame: Frame) -> Text { frame.within(@view, @mm) }

// Where each of a path's lines and curves ends, and the tip of each half circle.
pub fn ends_of(path: Str) -> List<(F64, F64)> {
  var ends = List<(F64, F64)>()
  for piece in path.split('M').list()[1..] {
    var start = (0.0, 0.0)

    // A glint follows its banks, from where they began.
    for outline in piece.replace("z", "").split('m') {
      var at = start
      for i, (command, across, down) in commands("M{outline}") {
        (x, y) = (F64(across), F64(down))
        if command == 'a' { ends.push((at.0 + (x - y) / 2.0, at.1 + (x + y) / 2.0)) }
        at = (at.0 + x, at.1 + y)
        if i == 0 { start = at }
        ends.push(at)
      }
    }
  }

  ends
}

// A straight edge of an outline, where water leaves a tile. Its middle is given in half cells.
pub data Opening { x: Int, y: Int, span: Int }

pub fn openings(path: Str) -> List<Opening> {
  var found = List<Opening>()
  for piece in path.split('M').list()[1..] {
    steps = commands("M{piece.cut('z').0}")
    var at = (0, 0)
    for (command, across, down) in steps {
      next = (at.0 + across, at.1 + down)
      if command == 'l' { found.push(opening(at, next)) }
      at = next
    }

    found.push(opening(at, (steps[0].1, steps[0].2)))
  }

  found
}

fn opening(from: (Int, Int), to: (Int, Int)) -> Opening {
  Opening {
    x: (from.0 + to.0 + 100) / 200,
    y: (from.1 + to.1 + 100) / 200,
    span: to.0 - from.0 + to.1 - from.1,
  }
}

// Each command's letter, and the last two of its numbers, which say where it ends.
fn commands(path: Str) -> List<(u8, Int, Int)> {
  marked = path.replace("c", ";c").replace("l", ";l").replace("a", ";a")
  marked.split(';').list().map(command => {
    numbers = command[1..].words().list().filter_map(word => word.to_int())
    (command[0], numbers[numbers.size - 2], numbers[numbers.size - 1])
  })
}

// Counts the openings that don't run off the sheet, or on into water of the same color and width.
// Each tile rounds its own banks to whole units, so two widths may differ by 2.
pub fn count_breaks(shapes: [Drawn], width: Int, height: Int) -> Int {
  var meetings = Map<(Int, Int), List<(Int, Text)>>()
  for shape in shapes {
    for it in openings(shape.path) {
      meetings.get_or_insert((it.x, it.y), []).push((it.span, shape.fill))
    }
  }

  meetings.count((place, ends) => {
    (span, fill) = ends[0]
    runs_off = place.0 % (2 * width) == 0 or place.1 % (2 * height) == 0
    runs_on = ends.any(end => (end.0 + span).abs() <= 2)
    not (runs_off or runs_on) or ends.any(end => end.1 != fill)
  })
}
