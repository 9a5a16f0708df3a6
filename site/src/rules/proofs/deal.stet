part of deal

// The proof of deal's claims. None of this runs.

proof fn only_edges_spill(layout: Layout, index: Size, face: Face) {
  require index < layout.tiles.size
  claim if spills(layout, index, face) { layout.is_on_edge(index) }

  prove every reach in reaches_on(layout, index, face) {
    if reach.crosses_edge(layout) { layout.is_on_edge(index) }
  } by {
    mouth_follows_its_tile(layout.stencil, layout.tiles[index], reach.channel.from)
    mouth_follows_its_tile(layout.stencil, layout.tiles[index], reach.channel.to)
  }
}

// Both of the corners that a mouth could follow are on its own tile.
proof fn mouth_follows_its_tile(stencil: Stencil, tile: Tile, port: Port) {
  claim not stencil.is_all(tile.square, not tile.mouth(port).is_in_word(stencil))

  mouth = tile.mouth(port)
  prove tile.square.reaches(mouth.x / 2, mouth.y / 2)
  prove tile.square.reaches(mouth.x - mouth.x / 2, mouth.y - mouth.y / 2)
}
