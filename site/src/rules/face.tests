import ./square { Square }

fn tile_meeting(smaller: [Bool]) -> Tile {
  Tile { square: Square { level: 1, column: 0, row: 0 }, meets_smaller: smaller }
}

fn described(face: Face, smaller: [Bool]) -> List<Text> {
  face.channels(tile_meeting(smaller))
    .map(it => "{it.course.name} {it.from.side}.{it.from.place} {it.to.side}.{it.to.place}")
}

test "a face has water at every port of its tile, and nowhere else" (
  face: Face,
  smaller: [Bool; 4],
) {
  tile = tile_meeting(smaller)
  ports = [0, 1, 2, 3].flat_map(side => tile.ports(side))
  ends = face.channels(tile).flat_map(channel => [channel.from, channel.to])
  expect ports.all(port => ends.has(port)) and ends.all(end => ports.has(end))
}

test "each motif has the channels that its name promises" {
  channels = Motif.all.map(motif => {
    face = Face { motif, turns: 0, connectors: [:both; 4] }
    "{motif.label}: {described(face, [false; 4]).join(", ")}"
  })

  expect channels == [
    "Twin arcs: bend 0.2 1.2, bend 2.2 3.2",
    "Fork: bend 1.2 2.2, bend 2.2 3.2, pool 0.2 0.2",
    "Tributary: run 0.2 2.2, bend 1.2 2.2, pool 3.2 3.2",
    "Backwater: bend 0.2 1.2, pool 2.2 2.2, pool 3.2 3.2",
    "Narrows: run 0.2 2.2, pool 1.2 1.2, pool 3.2 3.2",
    "Springs: pool 0.2 0.2, pool 1.2 1.2, pool 2.2 2.2, pool 3.2 3.2",
  ]
}

test "a turned fork joins three sides, and leaves a dead end on the fourth" {
  face = Face { motif: :fork, turns: 2, connectors: [:both; 4] }
  expect described(face, [false; 4]) == ["bend 3.2 0.2", "bend 0.2 1.2", "pool 2.2 2.2"]
}

test "a connector forks to both small tiles, or tapers to one and caps the other" {
  face = Face { motif: :arcs, turns: 0, connectors: [:both, :first, :second, :first] }
  expect described(face, [true, false, true, false])
    == ["bend 0.1 1.2", "bend 0.3 1.2", "bend 2.3 3.2", "cap 2.1 2.1"]
}
