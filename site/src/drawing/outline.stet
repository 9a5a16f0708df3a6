// Writes the outline of some water as the data of an SVG path.
import ../rules/face { Channel }
import ../rules/square { Square }
import ./area { area_of, units_per_cell }
import ./ribbon { Point, Ribbon }

// From this many cells up, a channel has a glint: a sliver of bare paper along its current.
const least_width_to_glint = 0.45

// `moves` are relative to the start, so one outline serves every tile that has the same shape.
pub type Outline { start: (Int, Int), moves: Text }

pub fn Outline.new(channel: Channel, cells: Int, swell: F64) -> Outline {
  ribbon = Ribbon(channel, swell)
  curves = match channel.course {
    :pool | :cap => 1
    :bend if ribbon.pinch == 0.0 => 2
    else => 4
  }

  var pen = Pen(F64(cells * units_per_cell), ribbon.point(0.0, 1.0))
  start = pen.at
  pen.follow(curves, t => ribbon.point(t, 1.0))
  if channel.from == channel.to {
    pen.round_to(ribbon.point(1.0, -1.0))
  } else {
    pen.step("l", ribbon.point(1.0, -1.0))
  }

  pen.follow(curves, t => ribbon.point(1.0 - t, -1.0))
  pen.close(start)

  is_wide = ribbon.width(0.5) * F64(cells) >= least_width_to_glint
  if is_wide and channel.course is :bend | :run { cut_glint(edit pen, ribbon, curves) }
  Outline { start, moves: pen.moves }
}

pub fn Outline.on(self, square: Square) -> Text {
  area = area_of(square)
  "M{area.x + F64(@start.0)} {area.y + F64(@start.1)}{@moves}"
}

// It winds the other way from the banks, which makes it a hole.
fn cut_glint(edit pen: Pen, ribbon: Ribbon, curves: Int) {
  pen.step("m", glint_point(ribbon, 0.0, -1.0))
  start = pen.at
  pen.follow(curves, t => glint_point(ribbon, t, -1.0))
  pen.follow(curves, t => glint_point(ribbon, 1.0 - t, 1.0))
  pen.close(start)
}

fn glint_point(ribbon: Ribbon, t: F64, across: F64) -> Point {
  ribbon.point(0.16 + 0.68 * t, 0.2 + across * 0.55 * t * (1.0 - t))
}

type Pen { scale: F64, at: (Int, Int), moves: Text = "" }

fn Pen.new(scale: F64, start: Point) -> Pen { Pen { scale, at: rounded(start * scale) } }

fn rounded(point: Point) -> (Int, Int) { (whole(point.x), whole(point.y)) }

fn whole(length: F64) -> Int {
  length.round().to_int() else panic("a tile's points are finite")
}

fn Pen.offset(self, point: Point) -> Text {
  (x, y) = rounded(point * @scale)
  "{x - @at.0} {y - @at.1}"
}

fn Pen.step(edit self, command: Str, to: Point) {
  @moves.add("{command}{@offset(to)}")
  @at = rounded(to * @scale)
}

// The radius is rounded down, since SVG grows one that's too small into an exact half circle.
fn Pen.round_to(edit self, to: Point) {
  (x, y) = rounded(to * @scale)
  radius = max((x - @at.0).abs(), (y - @at.1).abs()) / 2
  @step("a{radius} {radius} 0 0 0 ", to)
}

fn Pen.close(edit self, start: (Int, Int)) {
  @moves.add("z")
  @at = start
}

// Follows a line from 0 to 1 with Bézier curves, which match its place and its speed at their ends.
fn Pen.follow(edit self, curves: Int, line: fn(F64) -> Point) {
  nudge = 1e-4
  for i in 0..curves {
    (from, to) = (F64(i) / F64(curves), F64(i + 1) / F64(curves))
    (start, end) = (line(from), line(to))
    stretch = (to - from) / 3.0 / nudge
    first = start + (line(from + nudge) - start) * stretch
    second = end + (line(to - nudge) - end) * stretch
    @step("c{@offset(first)} {@offset(second)} ", end)
  }
}
