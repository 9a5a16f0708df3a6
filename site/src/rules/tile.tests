import ./samples { blotted }

test "every port meets exactly one other, except on the sheet's border" (blots: List<(u8, u8)>) {
  layout = blotted(blots)
  var ports_at = Map<Mouth, Int>()
  for tile in layout.tiles {
    for side in 0..4 {
      for port in tile.ports(side) { ports_at.get_or_insert(tile.mouth(port), 0) += 1 }
    }
  }

  for mouth, ports in ports_at {
    expect ports == (if mouth.x % 64 == 0 or mouth.y % 48 == 0 { 1 } else { 2 })
  }

  numbers = ports_at.keys().map(mouth => mouth.number(layout.stencil.sheet))
  expect Set.of(numbers).size == numbers.size
  expect numbers.all(number => 0 <= number < mouth_count(layout.stencil.sheet))
}

test "a large tile opens twice toward two smaller ones" {
  large = blotted([(0, 0)]).tiles.first_where(tile => tile.square.level == 3) else panic("none")
  expect large.meets_smaller == [false, false, false, true]
  expect large.ports(3).map(port => large.mouth(port))
    == [Mouth { x: 16, y: 12 }, Mouth { x: 16, y: 4 }]
}
