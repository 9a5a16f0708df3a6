// Traces the channels of all the tiles into streams.
import ./basins { Basins, outlet_in }
import ./face { Channel, Face }
import ./tile { Layout, mouth_count }

// A channel in its place on the sheet: the tile that it's on, and the numbers of its two mouths.
pub data Reach { tile: Size, channel: Channel, from: Size, to: Size }

// Whether each of its mouths is inside a letter.
pub fn Reach.ends_in_word(self, layout: Layout) -> (Bool, Bool) {
  tile = layout.tiles[@tile]
  (from, to) = (tile.mouth(@channel.from), tile.mouth(@channel.to))
  (from.is_in_word(layout.stencil), to.is_in_word(layout.stencil))
}

// A stream is known by the lowest number among its mouths, so one that's left alone keeps its id.
pub type Streams = Map<Size, List<Reach>>

pub fn reaches_on(layout: Layout, index: Size, face: Face) -> List<Reach> {
  tile = layout.tiles[index]
  sheet = layout.stencil.sheet
  face.channels(tile).map(channel => Reach {
    tile: index,
    channel,
    from: tile.mouth(channel.from).number(sheet),
    to: tile.mouth(channel.to).number(sheet),
  })
}

pub fn streams_of(layout: Layout, faces: [Face]) -> Streams {
  var reaches = List<Reach>()
  for index, face in faces { reaches.append(reaches_on(layout, index, face)) }
  trace_streams(reaches, mouth_count(layout.stencil.sheet))
}

pub spec fn Reach.meets(self, other: Reach) -> Bool {
  @from == other.from or @from == other.to or @to == other.from or @to == other.to
}

// No reach leads out of this set of mouths.
spec fn is_sealed(region: Set<Size>, reaches: [Reach]) -> Bool {
  every reach in reaches { region.has(reach.from) == region.has(reach.to) }
}

fn trace_streams(reaches: [Reach], mouths: Size) -> Streams {
  // Every reach is in a stream, and the streams have nothing else.
  claim every reach in reaches {
    any _, stream in result { stream.has(reach) }
  }

  claim every _, stream in result {
    every reach in stream { reaches.has(reach) }
  }

  // Reaches that meet are in the same stream.
  claim every one, first in result {
    every other, second in result {
      every a in first {
        every b in second {
          if a.meets(b) { one == other }
        }
      }
    }
  }

  // A stream is connected: no part of it can be sealed off from the rest.
  claim every region: Set<Size> {
    if is_sealed(region, reaches) {
      every id, stream in result {
        every reach in stream { region.has(reach.from) == region.has(id) }
      }
    }
  }

  basins = flood(reaches, mouths)
  var streams = Streams()
  for done, reach in reaches {
    invariant every i in 0..done {
      streams.get(outlet_in(basins.drains, reaches[i].from)) is some(stream)
        and stream.has(reaches[i])
    }

    invariant every id, stream in streams {
      every member in stream {
        reaches.has(member) and outlet_in(basins.drains, member.from) == id
      }
    }

    streams.get_or_insert(basins.outlet(reach.from), []).push(reach)
  }

  streams
}

fn flood(reaches: [Reach], mouths: Size) -> Basins {
  claim every reach in reaches {
    outlet_in(result.drains, reach.from) == outlet_in(result.drains, reach.to)
  }

  claim stays_within(result, reaches)

  var basins = Basins(mouths)
  for reach in reaches { basins.join(reach.from, reach.to) }

  basins
}

// No mouth drains out of a sealed region.
spec fn stays_within(basins: Basins, reaches: [Reach]) -> Bool {
  every region: Set<Size> {
    if is_sealed(region, reaches) {
      every mouth: Size {
        region.has(mouth) == region.has(outlet_in(basins.drains, mouth))
      }
    }
  }
}
