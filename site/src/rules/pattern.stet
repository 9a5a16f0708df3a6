// One deal of the tiles, traced and inked, and what's kept of it for the next deal.
import json { Json }
import ./deal { Pins, deal }
import ./face { Face }
import ./inking { Ink, Stream, ink_streams }
import ./mix { Mix }
import ./streams { Reach, streams_of }
import ./tile { Layout }

pub type Pattern { pub readonly faces: List<Face>, pub readonly streams: List<Stream> }
  // Wherever water meets water, it's the same color.
  claim every one in @streams {
    every other in @streams {
      if are_joined(one, other) { one.ink == other.ink and one.is_in_word == other.is_in_word }
    }
  }

pub spec fn are_joined(one: Stream, other: Stream) -> Bool {
  any a in one.reaches {
    any b in other.reaches { a.meets(b) }
  }
}

// Both tiles at each of a stream's mouths carry that stream. So while its tiles keep their faces,
// nothing can join it or cut it.
pub data Kept { faces: Pins = Map(), inks: Map<Size, Ink> = Map() }
Kept is Json

pub fn Pattern.new(layout: Layout, mix: Mix, seed: Int, kept: Kept) -> Pattern {
  claim result.faces.size == layout.tiles.size
  claim every tile, face in kept.faces {
    if tile < result.faces.size { result.faces[tile] == face }
  }

  claim every stream in result.streams {
    if kept.inks.get(stream.id) is some(ink) { stream.ink == ink }
  }

  faces = deal(layout, mix, seed, kept.faces)
  streams = ink_streams(layout, streams_of(layout, faces), kept.inks)
  Pattern { faces, streams }
}

pub fn Pattern.keep(self, locked: [Size]) -> Kept {
  // Every tile of a locked stream is kept.
  claim every stream in @streams {
    if locked.has(stream.id) { @is_pinned(stream.reaches, result) }
  }

  var kept = Kept {}
  for done, stream in @streams {
    if not locked.has(stream.id) { continue }
    kept.inks[stream.id] = stream.ink
    for at, reach in stream.reaches {
      invariant every i in 0..done {
        if locked.has(@streams[i].id) { @is_pinned(@streams[i].reaches, kept) }
      }

      invariant @is_pinned(stream.reaches[..at], kept)

      kept.faces[reach.tile] = @faces[reach.tile]
    }
  }

  kept
}

spec fn Pattern.is_pinned(self, reaches: [Reach], kept: Kept) -> Bool {
  every reach in reaches { kept.faces.get(reach.tile) == @faces.get(reach.tile) }
}
