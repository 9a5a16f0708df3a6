// The shape of a channel, on a tile whose side is 1.
import vectors { Vec2, vec2 }
import ../rules/face { Channel, Quarters }
import ../rules/tile { Port }

pub type Point = Vec2<F64>

// Any more, and two streams on one tile would touch.
pub const widest_swell = 0.36

// The spine is a Bézier curve. Halfway along it, the ribbon loses the share `pinch` of its width.
pub data Ribbon { spine: List<Point>, from_width: F64, to_width: F64, pinch: F64 }

// A swell is the share of a mouth's side that's water. Both tiles at a mouth use the same one, and
// measure it on the smaller of their sides, so their banks line up.
pub fn Ribbon.new(channel: Channel, swell: F64) -> Ribbon {
  Ribbon {
    spine: spine_from_top(channel).map(point => turned(point, channel.from.side)),
    from_width: swell * side_at(channel.from),
    to_width: swell * side_at(channel.to),
    pinch: pinch_of(channel),
  }
}

pub const quarter_circle_handle = 0.5523

// Water narrows where it squeezes past other water.
fn pinch_of(channel: Channel) -> F64 {
  match channel.course {
    :bend if channel.from.place == 1 or channel.to.place == 3 => 0.3
    :run => 0.15
    else => 0.0
  }
}

fn side_at(port: Port) -> F64 {
  if port.place == 2 { 1.0 } else { 0.5 }
}

// Every spine meets the border at a right angle, so it runs smoothly into its neighbor's.
fn spine_from_top(channel: Channel) -> List<Point> {
  (from, to) = (F64(channel.from.place) / 4.0, F64(channel.to.place) / 4.0)
  start = vec2(from, 0.0)
  match channel.course {
    :bend => {
      (across, down) = (1.0 - from, to)
      [start, vec2(from, handle(down, across)), vec2(1.0 - handle(across, down), to), vec2(1.0, to)]
    }
    :run => through_middle(from, 1.0 - to)
    :hairpin => [start, vec2(from, 0.27), vec2(to, 0.27), vec2(to, 0.0)]
    :pool => straight_in(start, 0.1 * side_at(channel.from))
    :cap => straight_in(start, 0.01)
  }
}

// How far a bend carries on from a mouth before it turns, given where its other mouth is.
fn handle(ahead: F64, aside: F64) -> F64 {
  // Less would fold the inner bank, and more would crowd the bend around the opposite corner.
  if aside > ahead or aside > 0.5 { return 0.19 }
  quarter_circle_handle * min(ahead, 0.5)
}

// The inner points pull the curve through the tile's center, and sway it on the way.
fn through_middle(top: F64, bottom: F64) -> List<Point> {
  pull = 0.8 - 0.3 * (top + bottom)
  sway = if top == 0.5 and bottom == 0.5 { 0.3 } else { 0.0 }
  xs = [top, top, pull + sway, pull - sway, bottom, bottom]
  List.filled_by(xs.size, i => vec2(xs[i], F64(i) / 5.0))
}

fn straight_in(start: Point, depth: F64) -> List<Point> {
  List.filled_by(4, i => start + vec2(0.0, depth * F64(i) / 3.0))
}

// A side's number is how many quarters it is from the top, so that can be given here.
fn turned(point: Point, quarters: Quarters) -> Point {
  var result = point
  for _ in 0..quarters { result = vec2(1.0 - result.y, result.x) }
  result
}

pub fn Ribbon.middle(self, t: F64) -> Point { @point(t, 0.0) }

pub fn Ribbon.width(self, t: F64) -> F64 {
  eased = @from_width + (@to_width - @from_width) * t * t * (3.0 - 2.0 * t)
  hump = 4.0 * t * (1.0 - t)
  eased * (1.0 - @pinch * hump * hump)
}

// `t` goes from 0 to 1 along the ribbon, and `across` from -1 on one bank to 1 on the other.
pub fn Ribbon.point(self, t: F64, across: F64) -> Point {
  // De Casteljau's construction ends with two points on the curve's tangent.
  var points = copy @spine
  for last in reverse 2..points.size {
    for i in 0..last { points[i] = points[i].mix(points[i + 1], t) }
  }

  sideways = (points[1] - points[0]).normalize_or_zero().perpendicular()
  points[0].mix(points[1], t) + sideways * (across * @width(t) / 2.0)
}
