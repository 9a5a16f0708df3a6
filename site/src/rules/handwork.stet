// What's been done by hand since the deal.
import json { Json }
import ./face { Quarters }
import ./inking { Ink, Stream, prevailing_ink }
import ./pattern { Pattern }
import ./streams { Reach, opens_at, streams_of }
import ./tile { Layout }

// `inks` remembers each stream that a turn has made or unmade, so that one which comes back has the
// ink that it had.
pub data Handwork { turns: Map<Size, Quarters> = Map(), inks: Map<Mark, Ink> = Map() }
Handwork is Json

// A turn may reroute a stream and leave its id, so this adds up the numbers of its mouths too. Two
// routes that happen to agree in both just share an ink.
pub data Mark { id: Size, checksum: u32 }
Mark is Json

pub fn Mark.new(id: Size, reaches: [Reach]) -> Mark {
  claim result.id == id
  claim never panics

  var checksum: u32 = 0
  for reach in reaches {
    checksum = checksum +% u32.wrap(reach.from) +% u32.wrap(reach.to)
  }

  Mark { id, checksum }
}

pub fn mark_of(stream: Stream) -> Mark { Mark(stream.id, stream.reaches) }

pub fn Handwork.is_empty(self) -> Bool { @turns.is_empty() and @inks.is_empty() }

pub fn Handwork.quarters_of(self, tile: Size) -> Quarters { @turns.get(tile) else 0 }

// `shown` is the pattern before the turn.
pub fn Handwork.with_turn(self, layout: Layout, shown: Pattern, tile: Size) -> Handwork {
  claim every other: Size {
    result.quarters_of(other) == (@quarters_of(other) + (if other == tile { 1 } else { 0 })) % 4
  }

  // No ink that's remembered changes, and those of the streams on this tile are remembered now.
  claim every mark, ink in @inks { result.inks.get(mark) == ink }
  claim every stream in shown.streams {
    was = @inks.get(mark_of(stream))
    result.inks.get(mark_of(stream))
      == (if was is none and stream.is_on(tile) { stream.ink } else { was })
  }

  var turns = copy @turns
  quarters = (@quarters_of(tile) + 1) % 4
  if quarters == 0 { turns.swap_remove(tile) } else { turns[tile] = quarters }

  inks = filled_in(@inks, inks_on(shown, tile))
  Handwork { turns, inks: filled_in(inks, inks_of_new_streams(layout, shown, tile)) }
}

fn filled_in(known: Map<Mark, Ink>, more: Map<Mark, Ink>) -> Map<Mark, Ink> {
  claim every mark: Mark {
    result.get(mark) == (if known.has(mark) { known.get(mark) } else { more.get(mark) })
  }

  var inks = known
  for mark, ink in more {
    invariant every other: Mark {
      inks.get(other)
        == (if known.has(other) or _rest.has(other) { known.get(other) } else { more.get(other) })
    }

    if not inks.has(mark) { inks[mark] = ink }
  }

  inks
}

fn inks_on(shown: Pattern, tile: Size) -> Map<Mark, Ink> {
  claim every stream in shown.streams {
    result.get(mark_of(stream)) == (if stream.is_on(tile) { stream.ink } else { none })
  }

  var inks = Map<Mark, Ink>()
  for done, stream in shown.streams {
    invariant every i, other in shown.streams {
      inks.get(mark_of(other)) == (if i < done and other.is_on(tile) { other.ink } else { none })
    }

    if stream.is_on(tile) { inks[mark_of(stream)] = stream.ink }
  }

  inks
}

// Each stream that a turn of this tile would make, and the ink that most of its water has now.
fn inks_of_new_streams(layout: Layout, shown: Pattern, tile: Size) -> Map<Mark, Ink> {
  claim every stream in shown.streams { not result.has(mark_of(stream)) }

  var faces = copy shown.faces
  faces[tile] = faces[tile].turned(1)
  (marks, dyes) = (Set.of(shown.streams.map(mark_of)), shown.dyes())
  var inks = Map<Mark, Ink>()
  for id, reaches in streams_of(layout, faces) {
    mark = Mark(id, reaches)
    if not marks.has(mark) { inks[mark] = prevailing_ink(layout, reaches, dyes) }
  }

  inks
}

// Earlier routes that began in this water are forgotten, or a turn would bring back its old ink.
pub fn Handwork.with_ink(self, stream: Stream, ink: Ink) -> Handwork {
  claim identical(result.turns, @turns) and result.inks.get(mark_of(stream)) == ink
  claim every mark: Mark {
    mark.id == stream.id
      or opens_at(stream.reaches, mark.id)
      or result.inks.get(mark) == @inks.get(mark)
  }

  mouths = Set.of(stream.reaches.flat_map(reach => [reach.from, reach.to]))
  var next = self
  next.inks.retain((mark, _) => not mouths.has(mark.id))
  next.inks[mark_of(stream)] = ink
  next
}
