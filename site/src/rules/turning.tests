import ./face { Face }
import ./handwork { Handwork }
import ./mix { Mix }
import ./pattern { Kept }
import ./samples { blotted }
import ./square { Square }
import ./tile { Tile }

test "only springs have the same channels after a turn, whatever the connectors" (
  face: Face,
  smaller: [Bool; 4],
) {
  tile = Tile { square: Square { level: 1, column: 0, row: 0 }, meets_smaller: smaller }
  looks = [face, face.turned(1)].map(it => {
    Set.of(it.channels(tile)
      .flat_map(channel => [(channel.from, channel.to), (channel.to, channel.from)]))
  })

  expect (looks[0] == looks[1]) == (face.motif == :springs)
}

test "a turn is refused just when it would do nothing, blur a letter or move a locked tile" (
  blots: [(u8, u8); 4],
  mix: Mix,
  locks: [u8; 3],
  picks: [u8; 6],
) {
  set_time_limit(120s)
  layout = blotted(blots)
  dealt = Pattern(layout, mix, 1, Kept {})
  locked = locks.map(pick => dealt.streams[Int(pick) % dealt.streams.size])
  ids = locked.map(stream => Size(stream.id))
  for pick in picks {
    tile = Size(Int(pick) % layout.tiles.size)
    turned = dealt.reworked(layout, Handwork {}.with_turn(layout, dealt, tile))
    blurs = turned.streams.any(stream => {
      stream.reaches.any(it => it.ends_in_word(layout) != (stream.is_in_word, stream.is_in_word))
    })

    match refusal_to_turn(layout, dealt, ids, tile) {
      some(:looks_the_same) => expect dealt.faces[tile].motif == :springs
      some(:crosses_edge) => expect blurs
      some(:holds_a_lock) => expect not blurs and locked.any(it => it.is_on(tile))
      none => {
        expect not blurs and locked.all(it => turned.streams.has(it))

        // A tile that turns once can go all the way round.
        expect refusal_to_turn(layout, turned, ids, tile) is none
      }
    }
  }
}
