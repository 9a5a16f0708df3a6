// A tile, and the places on its border where water passes to a neighbor.
import ./square { Square }
import ./stencil { Sheet, Stencil }
import ./tiling { subdivide }

// Sides are numbered clockwise from the top.
pub type Side = Int where 0 <= it < 4

// A place counts quarters of its side, clockwise.
pub type Place = Int where 1 <= it <= 3

pub data Port { side: Side, place: Place }

// Where a port is on the sheet, in half cells. Two neighbors' ports meet at one mouth.
pub data Mouth { x: Int, y: Int }

pub data Tile { square: Square, meets_smaller: List<Bool> } where meets_smaller.size == 4

pub data Layout { stencil: Stencil, tiles: List<Tile> }

pub fn Layout.new(stencil: Stencil) -> Layout {
  claim result.tiles.map(tile => tile.square) == subdivide(stencil)

  squares = subdivide(stencil)
  known = Set.of(squares)
  tiles = squares.map(square => Tile {
    square,
    meets_smaller: List.filled_by(4, side => has_smaller_neighbor(known, square, side)),
  })

  Layout { stencil, tiles }
}

// From a square's top left quarter to a half-width square beyond each side.
const steps_out = [(0, -1), (2, 0), (0, 2), (-1, 0)]

fn has_smaller_neighbor(tiles: Set<Square>, square: Square, side: Side) -> Bool {
  (across, down) = steps_out[side]
  square.level > 0 and square.quarter(0, 0).moved(across, down) is some(half) and tiles.has(half)
}

// A side opens at its middle, unless it meets two smaller tiles. Then it opens at each of theirs.
pub spec fn Tile.has_port(self, port: Port) -> Bool {
  (port.place == 2) != @meets_smaller[port.side]
}

pub fn Tile.ports(self, side: Side) -> List<Port> {
  claim every port: Port { result.has(port) == (port.side == side and @has_port(port)) }

  if @meets_smaller[side] { return [Port { side, place: 1 }, Port { side, place: 3 }] }
  [Port { side, place: 2 }]
}

pub fn Tile.mouth(self, port: Port) -> Mouth {
  (left, top, width) = (2 * @square.left(), 2 * @square.top(), 2 * @square.width())
  along = width * port.place / 4
  match port.side {
    0 => Mouth { x: left + along, y: top }
    1 => Mouth { x: left + width, y: top + along }
    2 => Mouth { x: left + width - along, y: top + width }
    else => Mouth { x: left, y: top + width - along }
  }
}

pub fn mouth_count(sheet: Sheet) -> Size {
  Size((2 * sheet.width() + 1) * (2 * sheet.height() + 1))
}

pub fn Mouth.number(self, sheet: Sheet) -> Size { Size(@y * (2 * sheet.width() + 1) + @x) }

// A cell's mouth lies between two corners, and follows the one whose coordinates have an even sum.
// The mouths then agree in pairs, so that twin arcs can always turn along a letter's edge.
pub fn Mouth.is_in_word(self, stencil: Stencil) -> Bool {
  (x, y) = (@x / 2, @y / 2)
  if (x + y) % 2 == 0 { stencil.is_in_letter(x, y) } else { stencil.is_in_letter(@x - x, @y - y) }
}
