// Reads a stream's path back, as lines and curves between points of the sheet. It knows only the
// commands that outline.stet writes.
import vectors { vec2 }
import ./ribbon { Point, quarter_circle_handle }

// A curve has its two handles, and then its end.
pub type Segment = move(Point) | line(Point) | curve(Point, Point, Point) | close

const command_letters = ascii_set("Mmlcaz")

pub fn segments_of(path: [u8]) -> List<Segment> {
  var segments = List<Segment>(), rest = path
  var at = vec2(0.0, 0.0), start = at
  while rest.first() is some(command) {
    end = 1 + (rest[1..].find_in(command_letters) else rest.size - 1)
    numbers = rest[1..end].words().list().map(word => F64(word.to_int() else panic("not a number")))
    rest = rest[end..]

    from = if command == 'M' { vec2(0.0, 0.0) } else { at }
    at = if numbers is [.., x, y] { from + vec2(x, y) } else { start }
    match command {
      'M' | 'm' => {
        start = at
        segments.push(:move(at))
      }
      'l' => segments.push(:line(at))
      'c' => segments.push(
        :curve(from + vec2(numbers[0], numbers[1]), from + vec2(numbers[2], numbers[3]), at)
      )
      'a' => segments.append(half_circle(from, at))
      else => segments.push(:close)
    }
  }

  segments
}

// Every arc is one, and goes counterclockwise.
fn half_circle(from: Point, to: Point) -> List<Segment> {
  along = (to - from) * 0.5
  outward = vec2(-along.y, along.x)
  tip = from + along + outward
  (ahead, aside) = (along * quarter_circle_handle, outward * quarter_circle_handle)
  [:curve(from + aside, tip - ahead, tip), :curve(tip + ahead, to + aside, to)]
}
