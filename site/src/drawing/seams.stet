// Path data that shows how the sheet is divided.
import ../rules/tile { Port, Tile }
import ./area { Area, area_of, units_per_cell }

pub fn seams_of(tiles: [Tile]) -> Text {
  var path = ""
  for tile in tiles {
    Area { x, y, width: side, .. } = area_of(tile.square)
    path.add("M{x} {y}h{side}v{side}h-{side}z")
  }

  path
}

// A line between the two mouths of each connector.
pub fn connectors_of(tiles: [Tile]) -> List<Text> {
  var lines = List<Text>()
  for tile in tiles {
    for side in 0..4 {
      if tile.ports(side) is [first, second] {
        lines.push("M{place_of(tile, first)}L{place_of(tile, second)}")
      }
    }
  }

  lines
}

fn place_of(tile: Tile, port: Port) -> Text {
  mouth = tile.mouth(port)
  "{mouth.x * units_per_cell / 2} {mouth.y * units_per_cell / 2}"
}
