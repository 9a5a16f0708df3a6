// Helpers for page tests. They read the print back as SVG, with none of the code that drew it.
import test_tabs { BrowserTab, TestFile, becomes_true, css, open_tab }

pub fn enter_word(tab: BrowserTab, word: Str) {
  tab.type("Hidden word", word)
  tab.press("enter")
}

pub fn enter_length(tab: BrowserTab, field: Str, typed: Str) {
  tab.type(field, typed)
  tab.press("enter")
}

pub fn choose_own_size(tab: BrowserTab, width: Int, height: Int) {
  tab.click("Own size")
  enter_length(tab, "Width", "{width}")
  enter_length(tab, "Height", "{height}")
}

pub const ordinary_hint = "Up to 16 characters. Lines can break at a space."

pub fn hint(tab: BrowserTab) -> Text { tab.texts(css("#word-hint")).join("") }

// One letter makes a small print, which is quicker to read.
pub fn open_small() -> BrowserTab {
  tab = open_tab("/")
  enter_word(tab, "S")
  tab
}

pub fn design_of(tab: BrowserTab) -> Text? { tab.stored(:local, "design") }

pub fn zoom_of(tab: BrowserTab) -> F64 { tab.bounding_box(css(".print")).width }

pub fn stream_count(tab: BrowserTab) -> Int { tab.count(css(".rivulets path")) }

pub data Drawn { path: Text, fill: Text }

pub fn drawn(tab: BrowserTab) -> List<Drawn> {
  List.filled_by(tab.count(css(".rivulets path")), i => drawn_at(tab, i))
}

pub fn drawn_at(tab: BrowserTab, index: Int) -> Drawn {
  target = css(".rivulets path:nth-child({index + 1})")
  with_alpha = tab.attribute(target, "fill") else ""
  Drawn { path: tab.attribute(target, "d") else "", fill: with_alpha.first_bytes(7) }
}

pub fn locked_paths(tab: BrowserTab) -> List<Text> {
  List.filled_by(tab.count(css(".locked path")), i => {
    tab.attribute(css(".locked path:nth-child({i + 1})"), "d") else ""
  })
}

// Much quicker than `drawn`, and saving.tests shows that the two agree.
pub fn saved(tab: BrowserTab) -> List<Drawn> {
  tab.click("Save print")
  tab.click("SVG, one shape per stream")
  text = (tab.downloads().last() else panic("nothing was saved")).text()
  text.lines().filter(line => line.starts_with("<path")).map(line => {
    parts = line.split('"').list()
    Drawn { path: parts[3], fill: parts[1] }
  })
}

// The whole text of each of its items.
pub fn save_menu(tab: BrowserTab) -> List<Text> {
  tab.click("Save print")
  items = tab.texts(css("[role=menuitem]"))
  tab.press("escape")
  items
}

// `kind` is how the menu's item begins, such as "PNG".
pub fn save(tab: BrowserTab, kind: Str) -> TestFile {
  before = tab.downloads().size
  tab.click("Save print")
  tab.click(css("[role=menuitem]", showing: kind))
  if not becomes_true(60s, () => tab.downloads().size > before) { panic("nothing was saved") }
  tab.downloads()[before]
}

// Where each of a path's lines and curves ends, and the tip of each half circle.
pub fn ends_of(path: Str) -> List<(F64, F64)> {
  var ends = List<(F64, F64)>()
  for piece in path.split('M').list()[1..] {
    var start = (0.0, 0.0)

    // A glint follows its banks, from where they began.
    for outline in piece.replace("z", "").split('m') {
      var at = start
      for i, (command, across, down) in commands("M{outline}") {
        (x, y) = (F64(across), F64(down))
        if command == 'a' { ends.push((at.0 + (x - y) / 2.0, at.1 + (x + y) / 2.0)) }
        at = (at.0 + x, at.1 + y)
        if i == 0 { start = at }
        ends.push(at)
      }
    }
  }

  ends
}

// A straight edge of an outline, where water leaves a tile. Its middle is given in half cells.
pub data Opening { x: Int, y: Int, span: Int }

pub fn openings(path: Str) -> List<Opening> {
  var found = List<Opening>()
  for piece in path.split('M').list()[1..] {
    steps = commands("M{piece.cut('z').0}")
    var at = (0, 0)
    for (command, across, down) in steps {
      next = (at.0 + across, at.1 + down)
      if command == 'l' { found.push(opening(at, next)) }
      at = next
    }

    found.push(opening(at, (steps[0].1, steps[0].2)))
  }

  found
}

fn opening(from: (Int, Int), to: (Int, Int)) -> Opening {
  Opening {
    x: (from.0 + to.0 + 100) / 200,
    y: (from.1 + to.1 + 100) / 200,
    span: to.0 - from.0 + to.1 - from.1,
  }
}

// Each command's letter, and the last two of its numbers, which say where it ends.
fn commands(path: Str) -> List<(u8, Int, Int)> {
  marked = path.replace("c", ";c").replace("l", ";l").replace("a", ";a")
  marked.split(';').list().map(command => {
    numbers = command[1..].words().list().filter_map(word => word.to_int())
    (command[0], numbers[numbers.size - 2], numbers[numbers.size - 1])
  })
}

// Counts the openings that don't run off the sheet, or on into water of the same color and width.
// Each tile rounds its own banks to whole units, so two widths may differ by 2.
pub fn count_breaks(shapes: [Drawn], width: Int, height: Int) -> Int {
  var meetings = Map<(Int, Int), List<(Int, Text)>>()
  for shape in shapes {
    for it in openings(shape.path) {
      meetings.get_or_insert((it.x, it.y), []).push((it.span, shape.fill))
    }
  }

  meetings.count((place, ends) => {
    (span, fill) = ends[0]
    runs_off = place.0 % (2 * width) == 0 or place.1 % (2 * height) == 0
    runs_on = ends.any(end => (end.0 + span).abs() <= 2)
    not (runs_off or runs_on) or ends.any(end => end.1 != fill)
  })
}
