import ./deal { deal }
import ./face { Face }
import ./mix { Mix }
import ./samples { layout_of }
import ./stencil { Sheet, Stencil }
import ./streams { streams_of }

test "a ring comes first, and the four corners around it take the other inks" {
  layout = Layout(Stencil(Sheet { columns: 2, rows: 2 }))
  faces = [1, 0, 0, 1].map(turns => Face { motif: :arcs, turns, connectors: [:both; 4] })
  streams = ink_streams(layout, streams_of(layout, faces), Map())
  expect streams.map(it => (it.length, Int(it.ink))) == [(32, 0), (8, 1), (8, 2), (8, 3), (8, 4)]
}

test "a stream takes the word's inks if it's inside a letter" {
  layout = layout_of("I")
  streams = ink_streams(layout, streams_of(layout, deal(layout, Mix {}, 1, Map())), Map())
  for stream in streams {
    squares = stream.reaches.map(reach => layout.tiles[reach.tile].square)

    // The sheet is 72 cells by 48, and the I stands in its middle.
    if squares.any(it => it.left() == 36 and it.top() == 24) { expect stream.is_in_word }
    if squares.any(it => it.left() < 30 or it.left() > 42) { expect not stream.is_in_word }
  }
}
