// Deals a face to every tile. Chance picks the motif, and it's turned to make the best water.
import random { Rng }
import ./basins { Basins }
import ./face { Connector, Face, Motif, ends_at }
import ./mix { Mix }
import ./stencil { Stencil }
import ./streams { Reach, reaches_on }
import ./tile { Layout, Port, Tile, mouth_count }

part proofs/deal

// Faces that stay as they are, by the index of their tile.
pub type Pins = Map<Size, Face>

pub fn deal(layout: Layout, mix: Mix, seed: Int, pins: Pins) -> List<Face> {
  claim is_fair_deal(result, layout, mix, pins)

  var dealer = Dealer(layout, seed)
  for tile, face in pins {
    if tile < layout.tiles.size { dealer.lay(reaches_on(layout, tile, face)) }
  }

  // Dealing row by row would comb all the streams one way.
  var order = List.filled_by(layout.tiles.size, tile => Size(tile))
  prove every tile in 0..layout.tiles.size { order[tile] == tile and order.has(tile) }
  dealer.rng.shuffle(edit order)
  prove every tile in 0..layout.tiles.size { order.has(tile) }

  deck = mix.deck()
  stand_in = if mix.can_follow_edges() { deck[0] } else { :arcs }
  undealt = Face { motif: stand_in, turns: 0, connectors: [:both; 4] }
  var faces = List.filled_by(layout.tiles.size, tile => pins.get(tile) else undealt)
  for done, tile in order {
    invariant faces.size == layout.tiles.size
    invariant every i, face in faces {
      if pins.has(i) or order[..done].has(i) { is_fair(face, layout, i, mix, pins) }
    }

    if pins.has(tile) { continue }
    faces[tile] =
      dealer.choose(layout, tile, deck) else dealer.best_turn(layout, tile, stand_in).face
    dealer.lay(reaches_on(layout, tile, faces[tile]))
  }

  faces
}

pub spec fn is_fair_deal(faces: [Face], layout: Layout, mix: Mix, pins: Pins) -> Bool {
  faces.size == layout.tiles.size
    and every tile, face in faces { is_fair(face, layout, tile, mix, pins) }
}

// A pinned tile keeps its face. Any other bears a motif that's allowed in its place, and carries no
// water across a letter's edge.
spec fn is_fair(face: Face, layout: Layout, tile: Size, mix: Mix, pins: Pins) -> Bool {
  require tile < layout.tiles.size

  if pins.get(tile) is some(pinned) { return face == pinned }
  mix.allows(face.motif, layout.is_on_edge(tile)) and not spills(layout, tile, face)
}

// The pins that carry no water across a letter's edge.
pub fn sound_pins(layout: Layout, pins: Pins) -> Pins {
  claim every tile, face in result { pins.get(tile) == face and not spills(layout, tile, face) }
  claim every tile, face in pins { spills(layout, tile, face) or result.get(tile) == face }

  var sound = copy pins
  sound.retain((tile, face) => is_sound(layout, tile, face))
  sound
}

pub fn is_sound(layout: Layout, tile: Size, face: Face) -> Bool {
  claim result != spills(layout, tile, face)

  tile >= layout.tiles.size or reaches_on(layout, tile, face).all(reach => {
    (starts_in_word, ends_in_word) = reach.ends_in_word(layout)
    starts_in_word == ends_in_word
  })
}

// What the dealer would rather not do, from worst to least bad.
const cost_of_spilling = 1000  // Water that crosses a letter's edge blurs the word.
const cost_of_flooding = 6     // Without this, forks would join the whole sheet into one color.
const cost_of_a_ring = 3
const cost_of_a_pond = 2

// In reaches. Two streams that are both this long are kept apart.
const long_stream = 14

// `lengths` has the number of reaches in each stream so far, at its outlet.
type Dealer { rng: Rng, basins: Basins, lengths: List<Int> }

fn Dealer.new(layout: Layout, seed: Int) -> Dealer {
  mouths = mouth_count(layout.stencil.sheet)
  Dealer { rng: random.new(seed), basins: Basins(mouths), lengths: List.filled(mouths, 0) }
}

fn Dealer.lay(edit self, reaches: [Reach]) {
  for reach in reaches {
    (one, other) = (@basins.outlet(reach.from), @basins.outlet(reach.to))
    length = 1 + @lengths[one] + (if one == other { 0 } else { @lengths[other] })
    @basins.join(one, other)
    @lengths[@basins.outlet(one)] = length
  }
}

// Draws motifs until one can be turned so that it doesn't spill. Returns none if none can.
fn Dealer.choose(edit self, layout: Layout, tile: Size, deck: [Motif]) -> Face? {
  claim if result is some(face) { deck.has(face.motif) and not spills(layout, tile, face) }
  claim if result is none {
    every motif in deck { layout.is_on_edge(tile) and not motif.can_follow_edges() }
  }

  var rest: List<Motif> = deck
  while not rest.is_empty() {
    invariant every motif in rest { deck.has(motif) }
    invariant every motif in deck {
      rest.has(motif) or (layout.is_on_edge(tile) and not motif.can_follow_edges())
    }

    drawn = rest[@rng.below(rest.size)]
    choice = @best_turn(layout, tile, drawn)
    if choice.cost < cost_of_spilling { return choice.face }
    rest = rest.filter(motif => motif != drawn)
  }

  none
}

type Choice { face: Face, cost: Int }

fn Dealer.best_turn(edit self, layout: Layout, tile: Size, motif: Motif) -> Choice {
  claim result.face.motif == motif
  claim (result.cost >= cost_of_spilling) == spills(layout, tile, result.face)
  claim result.cost < cost_of_spilling or (layout.is_on_edge(tile) and not motif.can_follow_edges())

  start = @rng.below(4)
  var choices = List<Choice>()
  for turn in 0..4 {
    invariant every i, choice in choices {
      choice.face.motif == motif
        and (choice.cost >= cost_of_spilling) == spills(layout, tile, choice.face)
        and (choice.cost < cost_of_spilling or may_spill(layout, tile, motif, (start + i) % 4))
    }

    face = Face { motif, turns: (start + turn) % 4, connectors: @connectors(layout.tiles[tile]) }
    cost = @cost_of_face(layout, tile, face)
    proof spills_only_if_it_may(layout, tile, face)
    choices.push(Choice { face, cost })
    if cost == 0 { break }
  }

  choices.min_by(choice => choice.cost) else panic("the first turn is always tried")
}

// Half of all connectors fork. Each one that tapers ends a stream, and more would chop them short.
const connector_deck = [Connector.both, Connector.both, Connector.first, Connector.second]

fn Dealer.connectors(edit self, tile: Tile) -> [Connector; 4] {
  var connectors = [Connector.both; 4]
  for side, is_needed in tile.meets_smaller {
    if is_needed {
      connectors[side] = connector_deck[@rng.below(connector_deck.size)]
    }
  }

  connectors
}

// The lesser costs can never add up to that of spilling.
fn Dealer.cost_of_face(self, layout: Layout, tile: Size, face: Face) -> Int {
  require tile < layout.tiles.size
  claim result >= 0 and (result >= cost_of_spilling) == spills(layout, tile, face)

  reaches = reaches_on(layout, tile, face)
  var cost = 0
  for done, reach in reaches {
    invariant if (any it in reaches[..done] { it.crosses_edge(layout) }) {
      cost >= cost_of_spilling
    } else {
      0 <= cost <= done * cost_of_flooding
    }

    cost += @cost_of(layout, reach)
  }

  cost
}

pub spec fn spills(layout: Layout, tile: Size, face: Face) -> Bool {
  tile < layout.tiles.size
    and any reach in reaches_on(layout, tile, face) { reach.crosses_edge(layout) }
}

fn Dealer.cost_of(self, layout: Layout, reach: Reach) -> Int {
  claim if reach.crosses_edge(layout) {
    result == cost_of_spilling
  } else {
    0 <= result <= cost_of_flooding
  }

  (starts_in_word, ends_in_word) = reach.ends_in_word(layout)
  if starts_in_word != ends_in_word { return cost_of_spilling }

  (one, other) = (@basins.outlet(reach.from), @basins.outlet(reach.to))
  if reach.from == reach.to {
    return if @lengths[one] == 1 { cost_of_a_pond } else { 0 }
  }

  if one == other { return cost_of_a_ring }
  if min(@lengths[one], @lengths[other]) >= long_stream { cost_of_flooding } else { 0 }
}
