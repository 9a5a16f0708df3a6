// One deal of the tiles, traced and inked, and what's kept of it for the next deal.
import json { Json }
import ./deal { Pins, deal, is_fair_deal }
import ./face { Face, ends_at }
import ./handwork { Handwork, Mark, mark_of }
import ./inking { Dyes, Ink, Stream, dye, ink_streams }
import ./mix { Mix }
import ./streams {
  Reach, is_connected, is_lowest_mouth, is_sealed, is_stream, is_whole, opens_at, reaches_on,
  streams_of, water_on,
}
import ./tile { Layout }

part proofs/pattern

pub type Pattern { pub readonly faces: List<Face>, pub readonly streams: List<Stream> }
  // Wherever water meets water, it's the same color.
  claim every one in @streams {
    every other in @streams {
      if are_joined(one, other) { one.ink == other.ink and one.is_in_word == other.is_in_word }
    }
  }
  // An id names just one stream, so a lock does too.
  claim every i, one in @streams {
    every j, other in @streams { i == j or one.id != other.id }
  }

pub spec fn are_joined(one: Stream, other: Stream) -> Bool {
  any a in one.reaches {
    any b in other.reaches { a.meets(b) }
  }
}

// Both tiles at each of a stream's mouths carry that stream. So while its tiles keep their faces,
// nothing can join it or cut it.
pub data Kept { faces: Pins = Map(), inks: Map<Size, Ink> = Map() }
Kept is Json

pub fn Pattern.new(layout: Layout, mix: Mix, seed: Int, kept: Kept) -> Pattern {
  claim is_fair_deal(result.faces, layout, mix, kept.faces)
  claim result.is_traced_on(layout)
  claim result.follows(kept)

  faces = deal(layout, mix, seed, kept.faces)
  streams = ink_streams(layout, streams_of(layout, faces), kept.inks)

  // Water that meets has one ink because it's one stream.
  prove every one in streams {
    every other in streams {
      if are_joined(one, other) { one.id == other.id }
    }
  }

  Pattern { faces, streams }
}

// It has all the faces and inks that it was given to keep.
pub spec fn Pattern.follows(self, kept: Kept) -> Bool {
  (every tile, face in kept.faces { tile >= @faces.size or @faces[tile] == face })
    and every stream in @streams {
      if kept.inks.get(stream.id) is some(ink) { stream.ink == ink }
    }
}

// Every channel of every face is in a stream, and each stream is one whole body of that water.
pub spec fn Pattern.is_traced_on(self, layout: Layout) -> Bool {
  if @faces.size != layout.tiles.size { return false }
  water = water_on(layout, @faces, @faces.size)
  (every reach in water {
    any stream in @streams { stream.reaches.has(reach) }
  })
    and every stream in @streams {
      is_stream(stream.id, stream.reaches, water) and stream.is_measured_on(layout)
    }
}

// This deal, with its tiles turned. A stream that no turn has touched has the ink that it was
// dealt.
pub fn Pattern.reworked(self, layout: Layout, handwork: Handwork) -> Pattern {
  claim result.faces.size == @faces.size
  claim every tile, face in @faces {
    result.faces[tile] == face.turned(handwork.quarters_of(tile))
  }

  claim if handwork.is_empty() {
    identical(result, self)
  } else {
    result.is_traced_on(layout) and @dyes() returns _ and result.is_inked_by(handwork, @dyes())
  }

  if handwork.is_empty() { return self }
  faces = List.filled_by(@faces.size, tile => @faces[tile].turned(handwork.quarters_of(tile)))
  traced = streams_of(layout, faces)
  dealt = @dyes()
  var inks = Map<Size, Ink>()
  for id, reaches in traced {
    invariant every done, water in traced {
      _rest.has(done)
        or (inks.get(done) is some(ink) and is_ink_of(ink, done, water, handwork, dealt))
    }

    inks[id] = handwork.inks.get(Mark(id, reaches)) else dealt[reaches[0].from]
  }

  Pattern { faces, streams: ink_streams(layout, traced, inks) }
}

pub spec fn Pattern.is_inked_by(self, handwork: Handwork, dealt: Dyes) -> Bool {
  every stream in @streams {
    is_ink_of(stream.ink, stream.id, stream.reaches, handwork, dealt)
  }
}

spec fn is_ink_of(ink: Ink, id: Size, reaches: [Reach], handwork: Handwork, dealt: Dyes) -> Bool {
  if handwork.inks.get(Mark(id, reaches)) is some(remembered) { return ink == remembered }
  reaches.first() is some(first) and dealt.get(first.from) == ink
}

pub fn Pattern.dyes(self) -> Dyes {
  claim are_dyed(@streams, result)

  var dyes = Dyes()
  for stream in @streams { dye(edit dyes, stream.reaches, stream.ink) }

  dyes
}

spec fn are_dyed(streams: [Stream], dyes: Dyes) -> Bool {
  every stream in streams {
    every mouth: Size {
      if opens_at(stream.reaches, mouth) { dyes.get(mouth) == stream.ink }
    }
  }
}

pub fn Pattern.keep(self, locked: [Size]) -> Kept {
  claim @keeps_just(locked, result)

  var kept = Kept {}
  for done, stream in @streams {
    invariant @keeps_all_of(@streams[..done], locked, kept) and @keeps_no_more(locked, kept)

    if not locked.has(stream.id) { continue }
    kept.inks[stream.id] = stream.ink
    for at, reach in stream.reaches {
      invariant @keeps_all_of(@streams[..done], locked, kept) and @keeps_no_more(locked, kept)
      invariant @is_pinned(stream.reaches[..at], kept)

      kept.faces[reach.tile] = @faces[reach.tile]
    }
  }

  kept
}

pub spec fn Pattern.keeps_just(self, locked: [Size], kept: Kept) -> Bool {
  @keeps_all_of(@streams, locked, kept) and @keeps_no_more(locked, kept)
}

// A locked stream's ink is kept, and so is every one of its tiles.
spec fn Pattern.keeps_all_of(self, streams: [Stream], locked: [Size], kept: Kept) -> Bool {
  every stream in streams {
    if locked.has(stream.id) {
      kept.inks.get(stream.id) == stream.ink and @is_pinned(stream.reaches, kept)
    }
  }
}

// Every other tile and ink is left to the next deal.
spec fn Pattern.keeps_no_more(self, locked: [Size], kept: Kept) -> Bool {
  (every tile, _ in kept.faces { @has_locked_water(tile, locked) }) and every id, _ in kept.inks {
    locked.has(id) and any stream in @streams { stream.id == id }
  }
}

pub spec fn Pattern.has_locked_water(self, tile: Size, locked: [Size]) -> Bool {
  any stream in @streams {
    locked.has(stream.id) and any reach in stream.reaches { reach.tile == tile }
  }
}

spec fn Pattern.is_pinned(self, reaches: [Reach], kept: Kept) -> Bool {
  every reach in reaches { kept.faces.get(reach.tile) == @faces.get(reach.tile) }
}

// A locked stream comes through any new deal as it was: the same id, reaches and ink.
pub proof fn lock_holds(
  layout: Layout,
  before: Pattern,
  locked: [Size],
  kept: Kept,
  after: Pattern,
) {
  require before.is_traced_on(layout) and before.keeps_just(locked, kept)
  require after.is_traced_on(layout) and after.follows(kept)

  about before.keeps_just(locked, kept), after.is_traced_on(layout)
  claim every stream in before.streams {
    if locked.has(stream.id) { after.streams.has(stream) }
  } by {
    kept_stream_returns(layout, before, after, stream)
  }
}

// A stream is the same under other handwork, if that turns its tiles as far and leaves its ink.
pub proof fn turns_stay_local(layout: Layout, dealt: Pattern, one: Handwork, other: Handwork) {
  require dealt.is_traced_on(layout)
  claim if dealt.reworked(layout, one) returns before
      and dealt.reworked(layout, other) returns after {
    every stream in before.streams {
      if are_alike_on(stream, one, other) { after.streams.has(stream) }
    }
  }

  if dealt.reworked(layout, one) returns before and dealt.reworked(layout, other) returns after {
    prove every stream in before.streams {
      if are_alike_on(stream, one, other) { after.streams.has(stream) }
    } by {
      kept_stream_returns(layout, before, after, stream)
    }
  }
}

pub spec fn are_alike_on(stream: Stream, one: Handwork, other: Handwork) -> Bool {
  ink = other.inks.get(mark_of(stream))
  (ink == stream.ink or ink == one.inks.get(mark_of(stream))) and every reach in stream.reaches {
    one.quarters_of(reach.tile) == other.quarters_of(reach.tile)
  }
}

// Four turns of one tile bring back every face, and every stream with its ink. Each step is the
// handwork so far, and the pattern that it makes.
pub proof fn four_turns_come_round(
  layout: Layout,
  dealt: Pattern,
  tile: Size,
  steps: [(Handwork, Pattern); 5],
) {
  require dealt.is_traced_on(layout)
  require every i in 0..5 {
    dealt.reworked(layout, steps[i].0) returns _
      and identical(steps[i].1, dealt.reworked(layout, steps[i].0))
  }

  require every i in 0..4 {
    steps[i].0.with_turn(layout, steps[i].1, tile) returns _
      and identical(steps[i + 1].0, steps[i].0.with_turn(layout, steps[i].1, tile))
  }

  claim steps[4].1.faces == steps[0].1.faces
  claim every stream in steps[0].1.streams { steps[4].1.streams.has(stream) }

  // Those on the tile are remembered from the first turn on, and the rest outlast each of the four.
  spec first = steps[0].1.streams
  a_turn_remembers(layout, dealt, tile, steps[0].0, steps[1].0, first)
  a_turn_remembers(layout, dealt, tile, steps[1].0, steps[2].0, first)
  a_turn_remembers(layout, dealt, tile, steps[2].0, steps[3].0, first)
  a_turn_remembers(layout, dealt, tile, steps[3].0, steps[4].0, first)
  turns_stay_local(layout, dealt, steps[0].0, steps[4].0)
}
