// Which tiles can be turned by hand.
import ./deal { is_sound, spills }
import ./pattern { Pattern }
import ./tile { Layout }

// The tile that's on a cell, or none if that's off the sheet.
pub fn tile_at(layout: Layout, x: Int, y: Int) -> Size? {
  claim if result is some(tile) {
    tile < layout.tiles.size and layout.tiles[tile].square.covers(x, y)
  } else {
    every tile in layout.tiles { not tile.square.covers(x, y) }
  }

  layout.tiles.find_where(tile => {
    tile.square.left() <= x < tile.square.right() and tile.square.top() <= y < tile.square.bottom()
  })
}

pub type Refusal = looks_the_same | crosses_edge | holds_a_lock

// A lock is named last, since unlocking wouldn't help with the others.
pub fn refusal_to_turn(layout: Layout, shown: Pattern, locked: [Size], tile: Size) -> Refusal? {
  // Every other tile turns.
  claim match result {
    some(:looks_the_same) => shown.faces[tile].motif == :springs
    some(:crosses_edge) => spills(layout, tile, shown.faces[tile].turned(1))
    some(:holds_a_lock) => shown.has_locked_water(tile, locked)
    none => shown.faces[tile].motif != :springs
      and not spills(layout, tile, shown.faces[tile].turned(1))
      and not shown.has_locked_water(tile, locked)
  }

  face = shown.faces[tile]
  if face.motif == :springs { return :looks_the_same }
  if not is_sound(layout, tile, face.turned(1)) { return :crosses_edge }
  if shown.streams.any(it => locked.has(it.id) and it.is_on(tile)) { return :holds_a_lock }
  none
}
