import ./samples { blotted, layout_of }

test "locked streams come through any new deal unchanged" (
  blots: List<(u8, u8)>,
  mixes: [Mix; 2],
  seed: u8,
  picks: List<u8>,
) {
  layout = blotted(blots)
  before = Pattern(layout, mixes[0], -1, Kept {})
  locked = picks.map(pick => before.streams[Int(pick) % before.streams.size])
  after = Pattern(layout, mixes[1], seed, before.keep(locked.map(stream => Size(stream.id))))
  expect locked.all(stream => after.streams.has(stream))
}

test "the other long streams don't" {
  layout = layout_of("Ebb")
  before = Pattern(layout, Mix {}, 1, Kept {})
  after = Pattern(layout, Mix {}, 2, before.keep([before.streams[1].id]))
  expect before.streams[..10].filter(stream => after.streams.has(stream)) == [before.streams[1]]
}

test "every mouth on the sheet has water of just one stream" (blots: List<(u8, u8)>, mix: Mix) {
  layout = blotted(blots)
  var owners = Map<Size, Size>()
  for stream in Pattern(layout, mix, 1, Kept {}).streams {
    for reach in stream.reaches {
      for mouth in [reach.from, reach.to] {
        expect owners.get_or_insert(mouth, stream.id) == stream.id
      }
    }
  }

  for tile in layout.tiles {
    for port in [0, 1, 2, 3].flat_map(side => tile.ports(side)) {
      expect owners.has(tile.mouth(port).number(layout.stencil.sheet))
    }
  }
}
