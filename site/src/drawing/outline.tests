import ../rules/tile { Port }

const top = Port { side: 0, place: 2 }
const right = Port { side: 1, place: 2 }

fn path_of(channel: Channel, square: Square) -> Text {
  Outline(channel, square.width(), 0.25).on(square)
}

test "a dead end opens across its mouth, and ends in a half circle" {
  expect path_of(
    Channel { course: :pool, from: top, to: top },
    Square { level: 0, column: 3, row: 1 },
  ) == "M675 200c0 7 0 13 0 20a25 25 0 0 0 50 0c0 -7 0 -13 0 -20z"
}

test "only a wide channel has a glint" {
  bend = Channel { course: :bend, from: top, to: right }
  expect path_of(bend, Square { level: 3, column: 0, row: 0 }).contains("zm")
  expect not path_of(bend, Square { level: 0, column: 0, row: 0 }).contains("zm")
}
