// A tile, and the places on its border where water passes to a neighbor.
import ./square { Square }
import ./stencil { Sheet, Stencil }
import ./tiling { covers_once, is_balanced, subdivide }

part proofs/tile

// Sides are numbered clockwise from the top.
pub type Side = Int where 0 <= it < 4

// A place counts quarters of its side, clockwise.
pub type Place = Int where 1 <= it <= 3

pub data Port { side: Side, place: Place }

// Where a port is on the sheet, in half cells. Two neighbors' ports meet at one mouth.
pub data Mouth { x: Int, y: Int }

pub data Tile { square: Square, meets_smaller: List<Bool> } where meets_smaller.size == 4

pub type Layout { pub readonly stencil: Stencil, pub readonly tiles: List<Tile> }
  claim every tile in @tiles { @stencil.sheet.holds(tile.square) }
  // A tile on a letter's edge is one of the smallest, and so has no connector.
  claim every tile in @tiles {
    if @stencil.edge_crosses(tile.square) {
      tile.square.level == 0 and not tile.meets_smaller.has(true)
    }
  }

pub fn Layout.new(stencil: Stencil) -> Layout {
  claim result.tiles.map(tile => tile.square) == subdivide(stencil)
  claim result.stencil == stencil
  claim has_its_connectors(result.tiles)

  // Water never breaks off at a seam. Each port is on the sheet's border, or faces another.
  claim every tile in result.tiles {
    every port: Port {
      if tile.has_port(port) and tile.mouth(port).is_inside(stencil.sheet) {
        any other in result.tiles { other.opens_toward(tile.mouth(port), port.side) }
      }
    }
  } by {
    port_is_met(stencil.sheet, result.tiles, tile, port)
  }

  squares = subdivide(stencil)
  known = Set.of(squares)
  tiles = squares.map(square => Tile {
    square,
    meets_smaller: List.filled_by(4, side => has_smaller_neighbor(known, square, side)),
  })

  prove every tile in tiles { stencil.sheet.holds(tile.square) } by {
    lies_on_sheet(stencil.sheet, squares, tile.square)
  }

  proof connectors_are_found(stencil.sheet, known, tiles)
  Layout { stencil, tiles }
}

pub spec fn Layout.is_on_edge(self, tile: Size) -> Bool {
  tile < @tiles.size and @stencil.edge_crosses(@tiles[tile].square)
}

// A side has a connector if the tiles across it are smaller, and not otherwise.
spec fn has_its_connectors(tiles: [Tile]) -> Bool {
  every tile in tiles {
    every other in tiles {
      every side: Side {
        if is_across(tile.square, side, other.square) {
          tile.meets_smaller[side] == (other.square.level < tile.square.level)
        }
      }
    }
  }
}

spec fn is_across(square: Square, side: Side, other: Square) -> Bool {
  square.is_beside(other) and match side {
    0 => other.bottom() == square.top()
    1 => other.left() == square.right()
    2 => other.top() == square.bottom()
    else => other.right() == square.left()
  }
}

// Whether it has a port at this mouth, facing a neighbor's `side`.
spec fn Tile.opens_toward(self, mouth: Mouth, side: Side) -> Bool {
  any port: Port {
    port.side == (side + 2) % 4 and @has_port(port) and @mouth(port) == mouth
  }
}

spec fn Mouth.is_inside(self, sheet: Sheet) -> Bool {
  0 < @x < 2 * sheet.width() and 0 < @y < 2 * sheet.height()
}

// From a square's top left quarter to a half-width square beyond each side.
const steps_out = [(0, -1), (2, 0), (0, 2), (-1, 0)]

fn has_smaller_neighbor(tiles: Set<Square>, square: Square, side: Side) -> Bool {
  (across, down) = steps_out[side]
  square.level > 0 and square.quarter(0, 0).moved(across, down) is some(half) and tiles.has(half)
}

// A side opens at its middle, unless it meets two smaller tiles. Then it opens at each of theirs.
pub spec fn Tile.has_port(self, port: Port) -> Bool {
  (port.place == 2) != @meets_smaller[port.side]
}

pub fn Tile.ports(self, side: Side) -> List<Port> {
  claim every port: Port { result.has(port) == (port.side == side and @has_port(port)) }

  if @meets_smaller[side] { return [Port { side, place: 1 }, Port { side, place: 3 }] }
  [Port { side, place: 2 }]
}

pub fn Tile.mouth(self, port: Port) -> Mouth {
  (left, top, width) = (2 * @square.left(), 2 * @square.top(), 2 * @square.width())
  along = width * port.place / 4
  match port.side {
    0 => Mouth { x: left + along, y: top }
    1 => Mouth { x: left + width, y: top + along }
    2 => Mouth { x: left + width - along, y: top + width }
    else => Mouth { x: left, y: top + width - along }
  }
}

pub fn mouth_count(sheet: Sheet) -> Size {
  Size((2 * sheet.width() + 1) * (2 * sheet.height() + 1))
}

pub fn Mouth.number(self, sheet: Sheet) -> Size { Size(@y * (2 * sheet.width() + 1) + @x) }

// Streams are traced by these numbers, so two ports must share one only if they're in one place.
pub proof fn numbers_tell_mouths_apart(layout: Layout, one: Tile, a: Port, other: Tile, b: Port) {
  require layout.tiles.has(one) and layout.tiles.has(other)

  spec sheet = layout.stencil.sheet
  claim (one.mouth(a).number(sheet) == other.mouth(b).number(sheet))
    == (one.mouth(a) == other.mouth(b))
  claim one.mouth(a).number(sheet) < mouth_count(sheet)

  prove 0 <= other.mouth(b).x <= 2 * sheet.width() and 0 <= other.mouth(b).y <= 2 * sheet.height()
}

// A cell's mouth lies between two corners, and follows the one whose coordinates have an even sum.
// The mouths then agree in pairs, so that twin arcs can always follow a letter's edge.
pub fn Mouth.is_in_word(self, stencil: Stencil) -> Bool {
  (x, y) = (@x / 2, @y / 2)
  if (x + y) % 2 == 0 { stencil.is_in_letter(x, y) } else { stencil.is_in_letter(@x - x, @y - y) }
}
