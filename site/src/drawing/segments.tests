fn at(x: Int, y: Int) -> Point { vec2(F64(x), F64(y)) }

test "each step is from the last point, and one after a close is from that piece's start" {
  expect segments_of("M10 20c1 2 3 4 5 -6l-7 0zm1 1l2 2zM100 200l0 5z") == [
    :move(at(10, 20)),
    :curve(at(11, 22), at(13, 24), at(15, 14)),
    :line(at(8, 14)),
    :close,
    :move(at(11, 21)),
    :line(at(13, 23)),
    :close,
    :move(at(100, 200)),
    :line(at(100, 205)),
    :close,
  ]
}

test "a dead end's arc becomes two quarters that bulge away from its mouth" {
  (arc, tip, end) = each(
    ("50 0", at(25, 25), at(50, 0)),
    ("0 50", at(-25, 25), at(0, 50)),
    ("-50 0", at(-25, -25), at(-50, 0)),
    ("0 -50", at(25, -25), at(0, -50)),
  )

  [:move(start), :curve(first, second, middle), :curve(third, fourth, last)] =
    segments_of("M0 0a25 25 0 0 0 {arc}") else panic("not two curves")
  expect middle == tip and last == end
  for halfway in [start + (first + second) * 3.0 + middle, middle + (third + fourth) * 3.0 + last] {
    expect ((halfway * 0.125 - end * 0.5).length() - 25.0).abs() < 0.01
  }
}
