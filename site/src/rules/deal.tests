import ./samples { blotted, layout_of }
import ./stencil { Sheet, Stencil }
import ./streams { streams_of }

fn only(motif: Motif) -> Mix { Mix { weights: [0; 6] }.with_weight(motif, 1) }

test "a seed always deals the same faces, and another seed deals others" {
  layout = layout_of("S")
  expect deal(layout, Mix {}, 1, Map()) == deal(layout, Mix {}, 1, Map())
  expect deal(layout, Mix {}, 1, Map()) != deal(layout, Mix {}, 2, Map())
}

test "in open water, motifs come in proportion to their weights" {
  layout = Layout(Stencil(Sheet { columns: 40, rows: 25 }))
  faces = deal(layout, Mix { weights: [1, 4, 0, 0, 0, 5] }, 7, Map())
  counts = Motif.all.map(motif => faces.count(face => face.motif == motif))
  expect 70 < counts[0] < 130 and 350 < counts[1] < 450 and 450 < counts[5] < 550
}

test "with only forks, twin arcs stand in along the letters' edges and nowhere else" {
  layout = layout_of("S")
  for i, face in deal(layout, only(:fork), 1, Map()) {
    expect face.motif == :fork or layout.stencil.has_edge(layout.tiles[i].square)
  }
}

test "with nothing chosen, twin arcs stand in" {
  expect deal(layout_of("S"), Mix { weights: [0; 6] }, 1, Map()).all(face => face.motif == :arcs)
}

test "whatever tiles are chosen, no water crosses a letter's edge" (
  blots: List<(u8, u8)>,
  seed: u8,
) {
  layout = blotted(blots)
  mix = only(each(Motif.all)).with_weight(:fork, 5)
  for _, stream in streams_of(layout, deal(layout, mix, seed, Map())) {
    side = stream[0].ends_in_word(layout).0
    expect stream.all(reach => reach.ends_in_word(layout) == (side, side))
  }
}

test "the usual mix makes long streams, and none that takes over the sheet" {
  layout = layout_of("River")
  streams = streams_of(layout, deal(layout, Mix {}, each(1..4), Map())).values()
  reaches = streams.sum(stream => stream.size)
  expect streams.all(stream => stream.size < reaches / 5)
  expect streams.filter(it => it.size >= 20).sum(it => it.size) > reaches / 2
}
