// Which tiles can be turned by hand.
import ./deal { is_sound }
import ./pattern { Pattern }
import ./tile { Layout }

// The tile that's on a cell, or none if that's off the sheet.
pub fn tile_at(layout: Layout, x: Int, y: Int) -> Size? {
  layout.tiles.find_where(tile => {
    tile.square.left() <= x < tile.square.right() and tile.square.top() <= y < tile.square.bottom()
  })
}

pub type Refusal = looks_the_same | crosses_edge | holds_a_lock

// A lock is named last, since unlocking wouldn't help with the others.
pub fn refusal_to_turn(layout: Layout, shown: Pattern, locked: [Size], tile: Size) -> Refusal? {
  face = shown.faces[tile]
  if face.motif == :springs { return :looks_the_same }
  if not is_sound(layout, tile, face.turned(1)) { return :crosses_edge }
  if shown.streams.any(it => locked.has(it.id) and it.is_on(tile)) { return :holds_a_lock }
  none
}
