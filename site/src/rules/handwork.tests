import random
import ./mix { Mix }
import ./pattern { Kept }
import ./samples { blotted, layout_of }

// The turns are all among a few tiles, so that they join and part each other's streams.
fn tiles_near(layout: Layout, start: u8, picks: [u8]) -> List<Size> {
  picks.map(pick => Size((Int(start) + Int(pick) % 8) % layout.tiles.size))
}

test "each of any turns leaves every other tile, and every stream that isn't on its own" (
  blots: List<(u8, u8)>,
  mix: Mix,
  start: u8,
  picks: [u8; 6],
) {
  set_time_limit(120s)
  layout = blotted(blots)
  dealt = Pattern(layout, mix, 1, Kept {})
  var handwork = Handwork {}, before = dealt
  for tile in tiles_near(layout, start, picks) {
    handwork = handwork.with_turn(layout, before, tile)
    after = dealt.reworked(layout, handwork)
    expect after.faces[tile].turns == (before.faces[tile].turns + 1) % 4
    for other, face in before.faces { expect other == tile or after.faces[other] == face }
    expect after.streams.filter(it => not it.is_on(tile))
      == before.streams.filter(it => not it.is_on(tile))
    before = after
  }
}

test "four turns of each of some tiles, in any order, bring back the pattern" (
  mix: Mix,
  start: u8,
  picks: [u8; 3],
  seed: u8,
) {
  set_time_limit(120s)
  layout = blotted([])
  dealt = Pattern(layout, mix, 1, Kept {})
  tiles = tiles_near(layout, start, picks)
  var order = tiles + tiles + tiles + tiles, rng = random.new(seed), handwork = Handwork {}
  rng.shuffle(edit order)
  for tile in order {
    handwork = handwork.with_turn(layout, dealt.reworked(layout, handwork), tile)
  }

  expect dealt.reworked(layout, handwork) == dealt
}

// Every tile is turned in its place, so each turn meets the streams that earlier ones have made.
test "when two streams join the longer keeps its ink, and when one parts both halves do" {
  set_time_limit(120s)
  layout = layout_of("I")
  dealt = Pattern(layout, Mix {}, each(1..4), Kept {})
  var handwork = Handwork {}, shown = dealt, joins = 0, partings = 0
  for tile in 0..layout.tiles.size {
    before = shown.streams.filter(it => it.is_on(tile))
    known = copy handwork.inks
    handwork = handwork.with_turn(layout, shown, tile)
    shown = dealt.reworked(layout, handwork)
    after = shown.streams.filter(it => it.is_on(tile))
    if after.any(it => known.has(mark_of(it))) { continue }
    if before is [whole] {
      expect after.all(it => it.ink == whole.ink)
      partings += after.size - 1
    } else if after is [joined] and before is [longer, shorter] and longer.length > shorter.length {
      expect joined.ink == longer.ink
      joins += 1
    }
  }

  expect joins > 10 and partings > 10
}
