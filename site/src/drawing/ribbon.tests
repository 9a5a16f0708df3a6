import ../rules/face { Connector, Face, Motif }
import ../rules/square { Square }
import ../rules/tile { Tile }

const samples = List.filled_by(17, i => F64(i) / 16.0)

// Each side is plain or has one of three connectors, so there are 256 fittings.
fn channels_of(motif: Motif, fitting: Int) -> List<Channel> {
  sides = List.filled_by(4, side => (fitting >> (2 * side)) % 4)
  var face = Face { motif, turns: 0, connectors: [:both; 4] }
  for side, choice in sides { face.connectors[side] = Connector.all[choice % 3] }
  square = Square { level: 1, column: 0, row: 0 }
  face.channels(Tile { square, meets_smaller: sides.map(choice => choice > 0) })
}

fn ports_reached(channels: [Channel], start: Port) -> Set<Port> {
  var ports = Set.of([start])
  for _ in channels {
    for channel in channels.filter(it => ports.has(it.from) or ports.has(it.to)) {
      ports.add(channel.from)
      ports.add(channel.to)
    }
  }

  ports
}

fn widest(channel: Channel) -> Ribbon { Ribbon(channel, widest_swell) }

fn discs_along(ribbon: Ribbon) -> List<(Point, F64)> {
  samples.map(t => (ribbon.middle(t), ribbon.width(t) / 2.0))
}

fn gap(a: Ribbon, b: Ribbon) -> F64 {
  others = discs_along(b)
  var least = 1.0
  for (center, radius) in discs_along(a) {
    for (other, other_radius) in others {
      least = min(least, (center - other).length() - radius - other_radius)
    }
  }

  least
}

// If they touched, two colors would seem to meet in one stream.
test "channels that aren't joined never touch, on any tile" {
  set_time_limit(120s)
  motif = each(Motif.all)
  for fitting in 0..256 {
    channels = channels_of(motif, fitting)
    for i, channel in channels {
      joined = ports_reached(channels, channel.from)
      for other in channels[..i].filter(it => not joined.has(it.from)) {
        expect gap(widest(channel), widest(other)) >= 0.02
      }
    }
  }
}

test "water stays on its own tile" {
  set_time_limit(120s)
  motif = each(Motif.all)
  for channel in Set.of(List.filled_by(256, it => it).flat_map(it => channels_of(motif, it))) {
    ribbon = widest(channel)
    for bank in samples.flat_map(t => [ribbon.point(t, 1.0), ribbon.point(t, -1.0)]) {
      expect (bank - vec2(0.5, 0.5)).max_abs_component() <= 0.5 + 1e-9
    }
  }
}

test "a plain bend is a quarter of a circle" {
  bend = Channel { course: :bend, from: Port { side: 1, place: 2 }, to: Port { side: 2, place: 2 } }
  expect samples.all(t => ((widest(bend).middle(t) - vec2(1.0, 1.0)).length() - 0.5).abs() < 0.001)
}
