// One deal of the tiles, traced and inked.
import ./deal { deal }
import ./face { Face }
import ./inking { Stream, ink_streams }
import ./mix { Mix }
import ./streams { streams_of }
import ./tile { Layout }

pub type Pattern { pub readonly faces: List<Face>, pub readonly streams: List<Stream> }
  // Wherever water meets water, it's the same color.
  claim every one in @streams {
    every other in @streams {
      if any a in one.reaches {
        any b in other.reaches { a.meets(b) }
      } {
        one.ink == other.ink and one.is_in_word == other.is_in_word
      }
    }
  }

pub fn Pattern.new(layout: Layout, mix: Mix, seed: Int) -> Pattern {
  faces = deal(layout, mix, seed, Map())
  streams = ink_streams(layout, streams_of(layout, faces))
  Pattern { faces, streams }
}
