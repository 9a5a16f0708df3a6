// One deal of the tiles, traced and inked, what's done to it by hand, and what's kept of it for the
// next deal.
import json { Json }
import ./deal { Pins, deal, is_fair_deal }
import ./face { Face, ends_at }
import ./inking { Dyes, Ink, Stream, dye, ink_streams, prevailing_ink }
import ./mix { Mix }
import ./streams {
  Reach, is_connected, is_lowest_mouth, is_sealed, is_stream, is_whole, opens_at, reaches_on,
  streams_of, water_on,
}
import ./tile { Layout, Side }

part proofs/pattern

pub type Pattern { pub readonly faces: List<Face>, pub readonly streams: List<Stream> }
  // Wherever water meets water, it's the same color.
  claim every one in @streams {
    every other in @streams {
      if are_joined(one, other) { one.ink == other.ink and one.is_in_word == other.is_in_word }
    }
  }
  // An id names just one stream, so a lock does too.
  claim every i, one in @streams {
    every j, other in @streams { i == j or one.id != other.id }
  }

pub spec fn are_joined(one: Stream, other: Stream) -> Bool {
  any a in one.reaches {
    any b in other.reaches { a.meets(b) }
  }
}

// Both tiles at each of a stream's mouths carry that stream. So while its tiles keep their faces,
// nothing can join it or cut it.
pub data Kept { faces: Pins = Map(), inks: Map<Size, Ink> = Map() }
Kept is Json

pub fn Pattern.new(layout: Layout, mix: Mix, seed: Int, kept: Kept) -> Pattern {
  claim is_fair_deal(result.faces, layout, mix, kept.faces)
  claim result.is_traced_on(layout)
  claim result.follows(kept)

  faces = deal(layout, mix, seed, kept.faces)
  streams = ink_streams(layout, streams_of(layout, faces), kept.inks)

  // Water that meets has one ink because it's one stream.
  prove every one in streams {
    every other in streams {
      if are_joined(one, other) { one.id == other.id }
    }
  }

  Pattern { faces, streams }
}

// It has all the faces and inks that it was given to keep.
pub spec fn Pattern.follows(self, kept: Kept) -> Bool {
  (every tile, face in kept.faces { tile >= @faces.size or @faces[tile] == face })
    and every stream in @streams {
      if kept.inks.get(stream.id) is some(ink) { stream.ink == ink }
    }
}

// Every channel of every face is in a stream, and each stream is one whole body of that water.
pub spec fn Pattern.is_traced_on(self, layout: Layout) -> Bool {
  if @faces.size != layout.tiles.size { return false }
  water = water_on(layout, @faces, @faces.size)
  (every reach in water {
    any stream in @streams { stream.reaches.has(reach) }
  })
    and every stream in @streams {
      is_stream(stream.id, stream.reaches, water) and stream.is_measured_on(layout)
    }
}

// What's been done by hand since the deal: how far each tile is turned, and the inks that were
// given to streams after that. It has no order, so the same turns always make the same print.
pub data Handwork { turns: Map<Size, Side> = Map(), dyes: Dyes = Map() }
Handwork is Json

pub fn Handwork.is_empty(self) -> Bool { @turns.is_empty() and @dyes.is_empty() }

pub fn Handwork.quarters_of(self, tile: Size) -> Side { @turns.get(tile) else 0 }

pub fn Handwork.with_turn(self, tile: Size) -> Handwork {
  claim identical(result.dyes, @dyes)
  claim every other: Size {
    result.quarters_of(other) == (@quarters_of(other) + (if other == tile { 1 } else { 0 })) % 4
  }

  var next = self
  quarters = (@quarters_of(tile) + 1) % 4
  if quarters == 0 { next.turns.swap_remove(tile) } else { next.turns[tile] = quarters }
  next
}

// A stream's ink follows from its own mouths alone, so a turn can't recolor one that's elsewhere.
pub fn Pattern.reworked(self, layout: Layout, handwork: Handwork) -> Pattern {
  claim result.faces.size == @faces.size
  claim every tile, face in @faces {
    result.faces[tile] == face.turned(handwork.quarters_of(tile))
  }

  claim if handwork.is_empty() {
    identical(result, self)
  } else {
    result.is_traced_on(layout)
      and @dyes_under(handwork.dyes) returns _
      and every stream in result.streams {
        is_prevailing(stream.ink, layout, stream.reaches, @dyes_under(handwork.dyes))
      }
  }

  if handwork.is_empty() { return self }
  faces = List.filled_by(@faces.size, tile => @faces[tile].turned(handwork.quarters_of(tile)))
  traced = streams_of(layout, faces)
  dyes = @dyes_under(handwork.dyes)
  var inks = Map<Size, Ink>()
  for id, reaches in traced {
    invariant every done, water in traced {
      _rest.has(done) or (inks.get(done) is some(ink) and is_prevailing(ink, layout, water, dyes))
    }

    inks[id] = prevailing_ink(layout, reaches, dyes)
  }

  Pattern { faces, streams: ink_streams(layout, traced, inks) }
}

pub spec fn is_prevailing(ink: Ink, layout: Layout, reaches: [Reach], dyes: Dyes) -> Bool {
  prevailing_ink(layout, reaches, dyes) returns _ and prevailing_ink(layout, reaches, dyes) == ink
}

// Each mouth has the ink that it was given by hand, or else its stream's.
fn Pattern.dyes_under(self, given: Dyes) -> Dyes {
  claim every stream in @streams {
    every mouth: Size {
      if opens_at(stream.reaches, mouth) { result.get(mouth) == (given.get(mouth) else stream.ink) }
    }
  }

  var dyes = Dyes()
  for done, stream in @streams {
    invariant every earlier in @streams[..done] {
      every mouth: Size {
        if opens_at(earlier.reaches, mouth) { dyes.get(mouth) == earlier.ink }
      }
    }

    dye(edit dyes, stream.reaches, stream.ink)
  }

  spec dealt = dyes
  for mouth, ink in given {
    invariant every other: Size {
      dyes.get(other)
        == (if given.has(other) and not _rest.has(other) {
          given.get(other)
        } else {
          dealt.get(other)
        })
    }

    dyes[mouth] = ink
  }

  dyes
}

pub fn Pattern.keep(self, locked: [Size]) -> Kept {
  claim @keeps_just(locked, result)

  var kept = Kept {}
  for done, stream in @streams {
    invariant @keeps_all_of(@streams[..done], locked, kept) and @keeps_no_more(locked, kept)

    if not locked.has(stream.id) { continue }
    kept.inks[stream.id] = stream.ink
    for at, reach in stream.reaches {
      invariant @keeps_all_of(@streams[..done], locked, kept) and @keeps_no_more(locked, kept)
      invariant @is_pinned(stream.reaches[..at], kept)

      kept.faces[reach.tile] = @faces[reach.tile]
    }
  }

  kept
}

pub spec fn Pattern.keeps_just(self, locked: [Size], kept: Kept) -> Bool {
  @keeps_all_of(@streams, locked, kept) and @keeps_no_more(locked, kept)
}

// A locked stream's ink is kept, and so is every one of its tiles.
spec fn Pattern.keeps_all_of(self, streams: [Stream], locked: [Size], kept: Kept) -> Bool {
  every stream in streams {
    if locked.has(stream.id) {
      kept.inks.get(stream.id) == stream.ink and @is_pinned(stream.reaches, kept)
    }
  }
}

// Every other tile and ink is left to the next deal.
spec fn Pattern.keeps_no_more(self, locked: [Size], kept: Kept) -> Bool {
  (every tile, _ in kept.faces { @has_locked_water(tile, locked) }) and every id, _ in kept.inks {
    locked.has(id) and any stream in @streams { stream.id == id }
  }
}

pub spec fn Pattern.has_locked_water(self, tile: Size, locked: [Size]) -> Bool {
  any stream in @streams {
    locked.has(stream.id) and any reach in stream.reaches { reach.tile == tile }
  }
}

spec fn Pattern.is_pinned(self, reaches: [Reach], kept: Kept) -> Bool {
  every reach in reaches { kept.faces.get(reach.tile) == @faces.get(reach.tile) }
}

// A locked stream comes through any new deal as it was: the same id, reaches and ink.
pub proof fn lock_holds(
  layout: Layout,
  before: Pattern,
  locked: [Size],
  kept: Kept,
  after: Pattern,
) {
  require before.is_traced_on(layout) and before.keeps_just(locked, kept)
  require after.is_traced_on(layout) and after.follows(kept)

  about before.keeps_just(locked, kept), after.is_traced_on(layout)
  claim every stream in before.streams {
    if locked.has(stream.id) { after.streams.has(stream) }
  } by {
    kept_stream_returns(layout, before, after, stream)
  }
}

// A stream whose own tiles are turned just as far is the same stream, in the same ink.
pub proof fn turns_stay_local(layout: Layout, dealt: Pattern, one: Handwork, other: Handwork) {
  require dealt.is_traced_on(layout) and identical(one.dyes, other.dyes)
  claim if dealt.reworked(layout, one) returns before
      and dealt.reworked(layout, other) returns after {
    every stream in before.streams {
      if are_alike_on(stream, one, other) { after.streams.has(stream) }
    }
  }

  if dealt.reworked(layout, one) returns before and dealt.reworked(layout, other) returns after {
    prove every stream in before.streams {
      if are_alike_on(stream, one, other) { after.streams.has(stream) }
    } by {
      kept_stream_returns(layout, before, after, stream)
    }
  }
}

pub spec fn are_alike_on(stream: Stream, one: Handwork, other: Handwork) -> Bool {
  every reach in stream.reaches { one.quarters_of(reach.tile) == other.quarters_of(reach.tile) }
}

// Four turns of one tile bring back every face, and every stream with its ink.
pub proof fn four_turns_come_round(layout: Layout, dealt: Pattern, handwork: Handwork, tile: Size) {
  require dealt.is_traced_on(layout)

  spec around = handwork.with_turn(tile).with_turn(tile).with_turn(tile).with_turn(tile)
  claim if dealt.reworked(layout, handwork) returns before
      and dealt.reworked(layout, around) returns after {
    after.faces == before.faces and every stream in before.streams { after.streams.has(stream) }
  }

  turns_stay_local(layout, dealt, handwork, around)
}
