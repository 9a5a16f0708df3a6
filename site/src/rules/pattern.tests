import random
import ./samples { blotted, layout_of }

test "locked streams come through any new deal unchanged" (
  blots: List<(u8, u8)>,
  mixes: [Mix; 2],
  seed: u8,
  picks: List<u8>,
) {
  layout = blotted(blots)
  before = Pattern(layout, mixes[0], -1, Kept {})
  locked = picks.map(pick => before.streams[Int(pick) % before.streams.size])
  after = Pattern(layout, mixes[1], seed, before.keep(locked.map(stream => Size(stream.id))))
  expect locked.all(stream => after.streams.has(stream))
}

test "the other long streams don't" {
  layout = layout_of("Ebb")
  before = Pattern(layout, Mix {}, 1, Kept {})
  after = Pattern(layout, Mix {}, 2, before.keep([before.streams[1].id]))
  expect before.streams[..10].filter(stream => after.streams.has(stream)) == [before.streams[1]]
}

test "every mouth on the sheet has water of just one stream" (blots: List<(u8, u8)>, mix: Mix) {
  layout = blotted(blots)
  var owners = Map<Size, Size>()
  for stream in Pattern(layout, mix, 1, Kept {}).streams {
    for reach in stream.reaches {
      for mouth in [reach.from, reach.to] {
        expect owners.get_or_insert(mouth, stream.id) == stream.id
      }
    }
  }

  for tile in layout.tiles {
    for port in [0, 1, 2, 3].flat_map(side => tile.ports(side)) {
      expect owners.has(tile.mouth(port).number(layout.stencil.sheet))
    }
  }
}

// The turns are all among a few tiles, so that they join and part each other's streams.
fn tile_near(layout: Layout, start: u8, pick: u8) -> Size {
  Size((Int(start) + Int(pick) % 8) % layout.tiles.size)
}

test "each of any turns leaves every other tile, and every stream that isn't on its own" (
  blots: List<(u8, u8)>,
  mix: Mix,
  start: u8,
  picks: [u8; 6],
) {
  set_time_limit(120s)
  layout = blotted(blots)
  dealt = Pattern(layout, mix, 1, Kept {})
  var handwork = Handwork {}, before = dealt
  for pick in picks {
    tile = tile_near(layout, start, pick)
    handwork = handwork.with_turn(tile)
    after = dealt.reworked(layout, handwork)
    expect after.faces[tile].turns == (before.faces[tile].turns + 1) % 4
    for other, face in before.faces { expect other == tile or after.faces[other] == face }
    expect after.streams.filter(it => not it.is_on(tile))
      == before.streams.filter(it => not it.is_on(tile))
    before = after
  }
}

test "four turns of each of some tiles, in any order, leave no handwork" (
  tiles: List<u8>,
  seed: u8,
) {
  var order = tiles + tiles + tiles + tiles, rng = random.new(seed), handwork = Handwork {}
  rng.shuffle(edit order)
  for tile in order { handwork = handwork.with_turn(tile) }
  expect handwork.is_empty()
}

test "when two streams join the longer keeps its ink, and when one parts both halves do" {
  set_time_limit(120s)
  layout = layout_of("I")
  dealt = Pattern(layout, Mix {}, each(1..4), Kept {})
  var joins = 0, partings = 0
  for tile in 0..layout.tiles.size {
    before = dealt.streams.filter(it => it.is_on(tile))
    after = dealt.reworked(layout, Handwork {}.with_turn(tile)).streams.filter(it => it.is_on(tile))
    if before is [whole] {
      expect after.all(it => it.ink == whole.ink)
      partings += after.size - 1
    } else if after is [joined] and before is [longer, shorter] and longer.length > shorter.length {
      expect joined.ink == longer.ink
      joins += 1
    }
  }

  expect joins > 0 and partings > 0
}
