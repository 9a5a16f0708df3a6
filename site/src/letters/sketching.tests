// Draws in text, so that whoever reads a test can see that the answer it expects is right.

// Each character shows two points, one above the other. Blank lines at either end are left out.
pub fn sketch(width: Int, height: Int, is_inked: fn(Int, Int) -> Bool) -> Text {
  var lines = List<Text>()
  for y in 0..height by 2 {
    var line = ""
    for x in 0..width { line.add(block(is_inked(x, y), is_inked(x, y + 1))) }
    if not lines.is_empty() or not line.is_blank() { lines.push(line.trim_end()) }
  }

  lines.join("\n").trim_end()
}

table block(upper: Bool, lower: Bool) -> Str {
  true  | true  => "█"
  true  | false => "▀"
  false | true  => "▄"
  false | false => " "
}
