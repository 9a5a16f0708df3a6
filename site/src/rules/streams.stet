// Traces the channels of all the tiles into streams.
import ./basins { Basins, outlet_in }
import ./face { Channel, Face }
import ./tile { Layout, mouth_count }

// A channel in its place on the sheet: the tile that it's on, and the numbers of its two mouths.
pub data Reach { tile: Size, channel: Channel, from: Size, to: Size }

// Its mouths are where its tile has the two ends of its channel.
pub spec fn Reach.lies_on(self, layout: Layout) -> Bool {
  tile = layout.tiles.get(@tile) else return false
  @from == tile.mouth(@channel.from).number(layout.stencil.sheet)
    and @to == tile.mouth(@channel.to).number(layout.stencil.sheet)
}

// Whether each of its mouths is inside a letter.
pub fn Reach.ends_in_word(self, layout: Layout) -> (Bool, Bool) {
  tile = layout.tiles[@tile]
  (from, to) = (tile.mouth(@channel.from), tile.mouth(@channel.to))
  (from.is_in_word(layout.stencil), to.is_in_word(layout.stencil))
}

pub spec fn Reach.crosses_edge(self, layout: Layout) -> Bool {
  tile = layout.tiles.get(@tile) else return false
  (from, to) = (tile.mouth(@channel.from), tile.mouth(@channel.to))
  from.is_in_word(layout.stencil) != to.is_in_word(layout.stencil)
}

// A stream is known by the lowest number among its mouths, so one that's left alone keeps its id.
pub type Streams = Map<Size, List<Reach>>

pub fn reaches_on(layout: Layout, index: Size, face: Face) -> List<Reach> {
  require index < layout.tiles.size
  claim result.map(reach => reach.channel) == face.channels(layout.tiles[index])
  claim every reach in result { reach.tile == index and reach.lies_on(layout) }
  claim never panics

  tile = layout.tiles[index]
  sheet = layout.stencil.sheet
  face.channels(tile).map(channel => Reach {
    tile: index,
    channel,
    from: tile.mouth(channel.from).number(sheet),
    to: tile.mouth(channel.to).number(sheet),
  })
}

// All the reaches of the first `count` faces, tile by tile.
pub spec fn water_on(layout: Layout, faces: [Face], count: Int) -> [Reach] {
  require 0 <= count <= faces.size and faces.size == layout.tiles.size
  decreases count

  if count == 0 { return [] }
  water_on(layout, faces, count - 1) + reaches_on(layout, count - 1, faces[count - 1])
}

pub fn streams_of(layout: Layout, faces: [Face]) -> Streams {
  require faces.size == layout.tiles.size
  spec water = water_on(layout, faces, faces.size)
  claim every reach in water {
    any _, stream in result { stream.has(reach) }
  }

  claim are_apart(result)
  claim every id, stream in result { is_stream(id, stream, water) }

  var reaches = List<Reach>()
  for index, face in faces { reaches.append(reaches_on(layout, index, face)) }

  trace_streams(reaches, mouth_count(layout.stencil.sheet))
}

// Reaches that meet are in the same stream.
pub spec fn are_apart(streams: Streams) -> Bool {
  every one, first in streams {
    every other, second in streams {
      every a in first {
        every b in second {
          if a.meets(b) { one == other }
        }
      }
    }
  }
}

// A stream is one whole body of the water, and has its reaches in the same order.
pub spec fn is_stream(id: Size, stream: [Reach], water: [Reach]) -> Bool {
  opaque

  stream == water.filter(reach => stream.has(reach))
    and is_whole(stream, water)
    and is_connected(id, stream, water)
    and is_lowest_mouth(id, stream)
}

// It has all the water that it meets.
pub spec fn is_whole(stream: [Reach], water: [Reach]) -> Bool {
  every a in stream {
    every b in water {
      if a.meets(b) { stream.has(b) }
    }
  }
}

// No part of it can be sealed off from this mouth.
pub spec fn is_connected(mouth: Size, stream: [Reach], water: [Reach]) -> Bool {
  every region: SpecSet<Size> {
    if is_sealed(region, water) {
      every reach in stream { region.has(reach.from) == region.has(mouth) }
    }
  }
}

pub spec fn is_lowest_mouth(mouth: Size, stream: [Reach]) -> Bool {
  opens_at(stream, mouth) and every reach in stream { mouth <= reach.from and mouth <= reach.to }
}

pub spec fn opens_at(reaches: [Reach], mouth: Size) -> Bool {
  any reach in reaches { reach.from == mouth or reach.to == mouth }
}

pub spec fn Reach.meets(self, other: Reach) -> Bool {
  @from == other.from or @from == other.to or @to == other.from or @to == other.to
}

// No reach leads out of this set of mouths.
pub spec fn is_sealed(region: SpecSet<Size>, reaches: [Reach]) -> Bool {
  every reach in reaches { region.has(reach.from) == region.has(reach.to) }
}

fn trace_streams(reaches: [Reach], mouths: Size) -> Streams {
  // Every reach is in a stream, and the streams have nothing else.
  claim every reach in reaches {
    any _, stream in result { stream.has(reach) }
  }

  claim every _, stream in result {
    every reach in stream { reaches.has(reach) }
  }

  claim are_apart(result)
  claim every id, stream in result { is_stream(id, stream, reaches) }

  basins = flood(reaches, mouths)
  var streams = Streams()
  for done, reach in reaches {
    invariant every i in 0..done {
      streams.get(outlet_in(basins.drains, reaches[i].from)) is some(stream)
        and stream.has(reaches[i])
    }

    invariant every id, stream in streams {
      every member in stream {
        reaches.has(member) and outlet_in(basins.drains, member.from) == id
      }
    }

    invariant every id: Size {
      (streams.get(id) else [])
        == reaches[..done].filter(it => outlet_in(basins.drains, it.from) == id)
    }

    invariant every _, stream in streams { stream.size > 0 }

    streams.get_or_insert(basins.outlet(reach.from), []).push(reach)
  }

  prove every id, stream in streams { is_stream(id, stream, reaches) } by {
    basin_is_a_stream(basins, reaches, id, stream)
  }

  streams
}

proof fn basin_is_a_stream(basins: Basins, reaches: [Reach], id: Size, stream: [Reach]) {
  require is_flooded(basins, reaches) and stream.size > 0
  require stream == reaches.filter(it => outlet_in(basins.drains, it.from) == id)
  claim is_stream(id, stream, reaches)

  filter_same(reaches, it => outlet_in(basins.drains, it.from) == id, it => stream.has(it))
  prove reaches.has(stream[0]) and outlet_in(basins.drains, stream[0].from) == id
}

fn flood(reaches: [Reach], mouths: Size) -> Basins {
  claim is_flooded(result, reaches)

  var basins = Basins(mouths)
  for reach in reaches { basins.join(reach.from, reach.to) }

  basins
}

// Both ends of a reach have the same outlet, and that's the mouth of some reach.
spec fn is_flooded(basins: Basins, reaches: [Reach]) -> Bool {
  drains = basins.drains
  stays_within(basins, reaches)
    and (every reach in reaches { outlet_in(drains, reach.from) == outlet_in(drains, reach.to) })
    and every mouth: Size {
      outlet_in(drains, mouth) == mouth or opens_at(reaches, outlet_in(drains, mouth))
    }
}

// No mouth drains out of a sealed region.
spec fn stays_within(basins: Basins, reaches: [Reach]) -> Bool {
  every region: SpecSet<Size> {
    if is_sealed(region, reaches) {
      every mouth: Size {
        region.has(mouth) == region.has(outlet_in(basins.drains, mouth))
      }
    }
  }
}
