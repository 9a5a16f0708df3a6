part of pattern

// The proofs of lock_holds and of the rules for turns. None of this runs.

proof fn kept_stream_returns(layout: Layout, before: Pattern, after: Pattern, stream: Stream) {
  require before.is_traced_on(layout) and after.is_traced_on(layout) and before.streams.has(stream)
  require every reach in stream.reaches {
    before.faces.get(reach.tile) == after.faces.get(reach.tile)
  }

  require every other in after.streams {
    if other.id == stream.id and other.reaches == stream.reaches { other.ink == stream.ink }
  }

  claim after.streams.has(stream)

  count = layout.tiles.size
  water = water_on(layout, after.faces, count)
  stream_outlasts_deal(layout, before.faces, after.faces, stream.id, stream.reaches)
  prove every other in after.streams {
    if other.reaches.has(stream.reaches[0]) { other == stream }
  } by {
    streams_are_disjoint(
      water,
      stream.id,
      stream.reaches,
      other.id,
      other.reaches,
      stream.reaches[0],
    )
  }
}

proof fn water_lies_on_faces(layout: Layout, faces: [Face], count: Int) {
  require 0 <= count <= faces.size and faces.size == layout.tiles.size
  claim every reach: Reach {
    water_on(layout, faces, count).has(reach)
      == (reach.tile < count and reaches_on(layout, reach.tile, faces[reach.tile]).has(reach))
  }

  decreases count

  if count > 0 { water_lies_on_faces(layout, faces, count - 1) }
}

// If one face of a tile would meet a reach, so would any other.
proof fn faces_share_mouths(layout: Layout, one: Face, other: Face, own: Reach, met: Reach) {
  require own.tile < layout.tiles.size
    and reaches_on(layout, own.tile, one).has(own)
    and met.meets(own)
  claim any reach in reaches_on(layout, own.tile, other) { met.meets(reach) }

  tile = layout.tiles[own.tile]
  port = if met.from == own.from or met.to == own.from { own.channel.from } else { own.channel.to }
  prove ends_at(other.channels(tile), port)
}

// While a stream's own tiles keep their faces, it's still a stream.
proof fn stream_outlasts_deal(
  layout: Layout,
  before: [Face],
  after: [Face],
  id: Size,
  stream: [Reach],
) {
  require before.size == layout.tiles.size and after.size == layout.tiles.size
  require is_stream(id, stream, water_on(layout, before, before.size))
  require every reach in stream { before.get(reach.tile) == after.get(reach.tile) }
  claim is_stream(id, stream, water_on(layout, after, after.size))

  count = layout.tiles.size
  was = water_on(layout, before, count)
  now = water_on(layout, after, count)
  water_lies_on_faces(layout, before, count)
  water_lies_on_faces(layout, after, count)
  prove is_whole(stream, was)
  order_is_kept(layout, before, after, stream, count)

  // Nothing joins it, since it was already on every tile that it meets.
  prove every a in stream {
    every b in now {
      if a.meets(b) { stream.has(b) }
    }
  } by {
    faces_share_mouths(layout, after[b.tile], before[b.tile], b, a)
    prove every met in reaches_on(layout, b.tile, before[b.tile]) {
      if a.meets(met) { before[b.tile] == after[b.tile] }
    } by {
      prove stream.has(met)
    }
  }

  connection_is_its_own(id, stream, was, now)
}

proof fn order_is_kept(layout: Layout, before: [Face], after: [Face], stream: [Reach], count: Int) {
  require before.size == layout.tiles.size and after.size == layout.tiles.size
  require 0 <= count <= layout.tiles.size
  require every reach in stream { before.get(reach.tile) == after.get(reach.tile) }
  claim water_on(layout, before, count).filter(reach => stream.has(reach))
    == water_on(layout, after, count).filter(reach => stream.has(reach))
  decreases count

  if count > 0 {
    last = count - 1
    was = reaches_on(layout, last, before[last])
    now = reaches_on(layout, last, after[last])
    order_is_kept(layout, before, after, stream, last)
    if before[last] != after[last] {
      filter_none(was, reach => stream.has(reach))
      filter_none(now, reach => stream.has(reach))
    }
  }
}

spec fn mouths_of(stream: [Reach]) -> SpecSet<Size> {
  claim every mouth: Size { result.has(mouth) == opens_at(stream, mouth) }

  SpecSet.of(stream.map(reach => Size(reach.from)))
    .union(SpecSet.of(stream.map(reach => Size(reach.to))))
}

// A stream is held together by its own reaches, whatever other water there is.
proof fn connection_is_its_own(id: Size, stream: [Reach], was: [Reach], now: [Reach]) {
  require is_stream(id, stream, was) and every reach in stream { now.has(reach) }
  claim is_connected(id, stream, now)

  prove every region: SpecSet<Size> {
    if is_sealed(region, now) {
      every reach in stream { region.has(reach.from) == region.has(id) }
    }
  } by {
    prove is_sealed(region.intersection(mouths_of(stream)), was)
  }
}

// Two streams that share a reach are the same stream.
proof fn streams_are_disjoint(
  water: [Reach],
  id: Size,
  one: [Reach],
  other_id: Size,
  other: [Reach],
  shared: Reach,
) {
  require is_stream(id, one, water) and is_stream(other_id, other, water)
  require one.has(shared) and other.has(shared)
  claim id == other_id and one == other

  stream_takes_in(water, id, one, other_id, other, shared)
  stream_takes_in(water, other_id, other, id, one, shared)
  filter_same(water, reach => one.has(reach), reach => other.has(reach))
}

proof fn stream_takes_in(
  water: [Reach],
  id: Size,
  one: [Reach],
  other_id: Size,
  other: [Reach],
  shared: Reach,
) {
  require is_stream(id, one, water) and is_stream(other_id, other, water)
  require one.has(shared) and other.has(shared)
  claim every reach in other { one.has(reach) }

  prove is_sealed(mouths_of(one), water)
  prove every reach in other { mouths_of(one).has(reach.from) }
}

// Each of the streams is either off the tile and in the pattern, or on it and remembered.
spec fn are_safe(streams: [Stream], tile: Size, handwork: Handwork, shown: Pattern) -> Bool {
  every stream in streams {
    if stream.is_on(tile) {
      handwork.inks.get(mark_of(stream)) == stream.ink
    } else {
      shown.streams.has(stream)
    }
  }
}

proof fn a_turn_remembers(
  layout: Layout,
  dealt: Pattern,
  tile: Size,
  one: Handwork,
  next: Handwork,
  streams: [Stream],
) {
  require dealt.is_traced_on(layout)
  require dealt.reworked(layout, one) returns _ and dealt.reworked(layout, next) returns _

  spec before = dealt.reworked(layout, one)

  require one.with_turn(layout, before, tile) returns _
    and identical(next, one.with_turn(layout, before, tile))
  require identical(streams, before.streams) or are_safe(streams, tile, one, before)

  claim are_safe(streams, tile, next, dealt.reworked(layout, next))

  turns_stay_local(layout, dealt, one, next)
}
