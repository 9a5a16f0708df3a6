part of deal

// The proof of deal's claims. None of this runs.

// Water can spill only on a letter's edge. Even there, every other turn is safe if the motif has no
// runs, since a cell's mouths agree in pairs.
spec fn may_spill(layout: Layout, index: Size, motif: Motif, turns: Int) -> Bool {
  tile = layout.tiles.get(index) else return false
  layout.is_on_edge(index)
    and (not motif.can_follow_edges() or (tile.square.left() + tile.square.top() + turns) % 2 == 0)
}

proof fn spills_only_if_it_may(layout: Layout, index: Size, face: Face) {
  require index < layout.tiles.size
  claim if spills(layout, index, face) { may_spill(layout, index, face.motif, face.turns) }

  tile = layout.tiles[index]
  prove every reach in reaches_on(layout, index, face) {
    if reach.crosses_edge(layout) { may_spill(layout, index, face.motif, face.turns) }
  } by {
    // One mouth is in a letter and the other isn't, so the tile has corners of both kinds.
    mouth_follows_its_tile(layout.stencil, tile, reach.channel.from)
    mouth_follows_its_tile(layout.stencil, tile, reach.channel.to)
    prove layout.is_on_edge(index)
    prove ends_at(face.channels(tile), reach.channel.from)
      and ends_at(face.channels(tile), reach.channel.to)
    mouths_agree_in_pairs(layout.stencil, tile, reach.channel.from, reach.channel.to)
  }
}

proof fn mouths_agree_in_pairs(stencil: Stencil, tile: Tile, port: Port, next: Port) {
  require tile.square.level == 0 and port.place == 2 and next.place == 2
  claim if next.side == (port.side + 1) % 4
      and (tile.square.left() + tile.square.top() + port.side) % 2 == 1 {
    tile.mouth(port).is_in_word(stencil) == tile.mouth(next).is_in_word(stencil)
  }
}

// Both of the corners that a mouth could follow are on its own tile.
proof fn mouth_follows_its_tile(stencil: Stencil, tile: Tile, port: Port) {
  claim not stencil.is_all(tile.square, not tile.mouth(port).is_in_word(stencil))

  mouth = tile.mouth(port)
  prove tile.square.reaches(mouth.x / 2, mouth.y / 2)
  prove tile.square.reaches(mouth.x - mouth.x / 2, mouth.y - mouth.y / 2)
}
