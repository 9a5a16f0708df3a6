// Where a stream's padlock goes.
import vectors { vec2 }
import ../rules/inking { Stream }
import ../rules/tile { Layout }
import ./area { Area, place }
import ./ribbon { Point, Ribbon }
import ./segments { segments_of }

const chords_per_curve = 16

// A point of the stream that's in the window, or none if it's wholly trimmed away. That's in
// midstream if it can be, but as little as one bank may show.
pub fn marker_of(layout: Layout, stream: Stream, path: Str, window: Area) -> Point? {
  middles = stream.reaches.map(it => {
    place(layout.tiles[it.tile].square, Ribbon(it.channel, 0.0).middle(0.5))
  })

  var points = middles.filter(point => window.nearest_to(point) == point)
  if points.is_empty() { points = banks_within(window, path) }
  points.get(points.size / 2)
}

fn banks_within(window: Area, path: Str) -> List<Point> {
  var points = List<Point>()
  for (from, to) in chords_of(path) {
    // A chord may cut across a corner of the window, with neither of its ends inside.
    point = window.nearest_to(from)
    if point.max(from.min(to)).min(from.max(to)) == point { points.push(point) }
  }

  points
}

fn chords_of(path: Str) -> List<(Point, Point)> {
  var chords = List<(Point, Point)>()
  var at = vec2(0.0, 0.0), start = at
  for segment in segments_of(path) {
    if segment is :move(to) { (at, start) = (to, to) }
    stops: List<Point> = match segment {
      :move(_) => []
      :line(to) => [to]
      :close => [start]
      :curve(first, second, to) => List.filled_by(chords_per_curve, i => {
        t = F64(i + 1) / F64(chords_per_curve)
        between = first.mix(second, t)
        at.mix(first, t).mix(between, t).mix(between.mix(second.mix(to, t), t), t)
      })
    }

    for stop in stops {
      chords.push((at, stop))
      at = stop
    }
  }

  chords
}
