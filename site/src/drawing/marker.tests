import ../rules/mix { Mix }
import ../rules/pattern { Kept, Pattern }
import ../rules/samples { blotted }
import ./print { Print }

// Points all over a stream's water, from its channels and not its path.
fn water_of(layout: Layout, stream: Stream) -> List<Point> {
  var points = List<Point>()
  for reach in stream.reaches {
    (square, ribbon) = (layout.tiles[reach.tile].square, Ribbon(reach.channel, 0.32))
    for step in 0..=20 {
      for across in [-0.95, 0.0, 0.95] {
        points.push(place(square, ribbon.point(F64(step) / 20.0, across)))
      }
    }
  }

  points
}

test "wherever the window is, a stream that shows has a marker there, and it's on that stream" (
  seed: u8,
  left: u8,
  top: u8,
  width: u8,
  height: u8,
) {
  set_time_limit(120s)
  layout = blotted([(9, 9), (20, 12)])
  streams = Pattern(layout, Mix {}, seed, Kept {}).streams
  window = Area {
    x: F64(left) * 11.0,
    y: F64(top) * 7.0,
    width: 900.0 + F64(width) * 9.0,
    height: 900.0 + F64(height) * 7.0,
  }

  for i, rivulet in Print(layout, streams, :night, 0).rivulets {
    water = water_of(layout, streams[i])
    if marker_of(layout, streams[i], rivulet.path, window) is some(marker) {
      expect window.nearest_to(marker) == marker

      // The round end of the widest pool reaches 256 beyond its channel.
      expect water.any(point => (point - marker).length() < 260.0)
    } else {
      expect water.all(point => window.nearest_to(point) != point)
    }
  }
}

test "the tip of a dead end is enough to show, and so is the middle of a mouth" {
  pool = "M675 200c0 7 0 13 0 20a25 25 0 0 0 50 0c0 -7 0 -13 0 -20z"
  below = Area { x: 0.0, y: 244.0, width: 1000.0, height: 1000.0 }
  expect not banks_within(below, pool).is_empty()
  expect banks_within(Area { ..below, y: 246.0 }, pool).is_empty()
  expect not banks_within(Area { x: 690.0, y: 0.0, width: 20.0, height: 201.0 }, pool).is_empty()
}
