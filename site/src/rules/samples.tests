// Layouts that several tests use.
import ../letters/glyph { spell }
import ../letters/lettering { set_word }
import ./stencil { Sheet, Stencil }
import ./tile { Layout }

pub fn layout_of(word: Str) -> Layout { Layout(set_word(spell(word).words, :landscape, :coarse)) }

// A small sheet with a blot at each of these places, which may run off its border.
pub fn blotted(blots: [(u8, u8)]) -> Layout {
  var stencil = Stencil(Sheet { columns: 4, rows: 3 })
  for size, (across, down) in blots {
    (left, top) = (Int(across) % 33, Int(down) % 25)
    for y in top..=min(top + size % 7, 24) {
      for x in left..=min(left + size % 7, 32) { stencil.mark(x, y) }
    }
  }

  Layout(stencil)
}
