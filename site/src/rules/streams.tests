import ./face { Motif, Quarters }
import ./stencil { Sheet, Stencil }

// The number of reaches in each stream on a sheet of two tiles by two.
fn sizes(motif: Motif, turns: [Quarters]) -> List<Int> {
  layout = Layout(Stencil(Sheet { columns: 2, rows: 2 }))
  faces = turns.map(it => Face { motif, turns: it, connectors: [:both; 4] })
  streams_of(layout, faces).values().map(stream => stream.size).sorted()
}

test "four arcs around a corner close into a ring" {
  expect sizes(:arcs, [1, 0, 0, 1]) == [1, 1, 1, 1, 4]
}

test "turned the other way, they make four bays" {
  expect sizes(:arcs, [0, 1, 1, 0]) == [2, 2, 2, 2]
}

test "both arms of a fork are one stream" { expect sizes(:fork, [0, 0, 2, 2]) == [1, 1, 1, 1, 8] }

test "dead ends that face each other make a pond" {
  expect sizes(:springs, [0, 0, 0, 0]) == [1, 1, 1, 1, 1, 1, 1, 1, 2, 2, 2, 2]
}
