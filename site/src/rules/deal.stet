// Deals a face to every tile. Chance picks the motif, and it's turned to make the best water.
import random { Rng }
import ./basins { Basins }
import ./face { Connector, Face, Motif }
import ./mix { Mix }
import ./streams { Reach, reaches_on }
import ./tile { Layout, Tile, mouth_count }

// Faces that stay as they are, by the index of their tile.
pub type Pins = Map<Size, Face>

pub fn deal(layout: Layout, mix: Mix, seed: Int, pins: Pins) -> List<Face> {
  claim result.size == layout.tiles.size
  claim every tile in 0..result.size { is_fair(result[tile], pins.get(tile), mix) }

  var dealer = Dealer(layout, seed)
  for tile, face in pins {
    if tile < layout.tiles.size { dealer.lay(reaches_on(layout, tile, face)) }
  }

  // Dealing row by row would comb all the streams one way.
  var order = List.filled_by(layout.tiles.size, tile => Size(tile))
  dealer.rng.shuffle(edit order)

  deck = mix.deck()
  stand_in = if mix.can_follow_edges() { deck[0] } else { :arcs }
  undealt = Face { motif: stand_in, turns: 0, connectors: [:both; 4] }
  var faces = List.filled_by(layout.tiles.size, tile => pins.get(tile) else undealt)
  for tile in order {
    if pins.has(tile) { continue }
    faces[tile] =
      dealer.choose(layout, tile, deck) else dealer.best_turn(layout, tile, stand_in).face
    dealer.lay(reaches_on(layout, tile, faces[tile]))
  }

  faces
}

// A pinned tile keeps its face, and any other bears a motif that was chosen.
spec fn is_fair(face: Face, pin: Face?, mix: Mix) -> Bool {
  if pin is some(pinned) { face == pinned } else { mix.allows(face.motif) }
}

// What the dealer would rather not do, from worst to least bad.
const cost_of_spilling = 1000  // Water that crosses a letter's edge blurs the word.
const cost_of_flooding = 6     // Without this, forks would join the whole sheet into one color.
const cost_of_a_ring = 3
const cost_of_a_pond = 2

// In reaches. Two streams that are both this long are kept apart.
const long_stream = 14

// `lengths` has the number of reaches in each stream so far, at its outlet.
type Dealer { rng: Rng, basins: Basins, lengths: List<Int> }

fn Dealer.new(layout: Layout, seed: Int) -> Dealer {
  mouths = mouth_count(layout.stencil.sheet)
  Dealer { rng: random.new(seed), basins: Basins(mouths), lengths: List.filled(mouths, 0) }
}

fn Dealer.lay(edit self, reaches: [Reach]) {
  for reach in reaches {
    (one, other) = (@basins.outlet(reach.from), @basins.outlet(reach.to))
    length = 1 + @lengths[one] + (if one == other { 0 } else { @lengths[other] })
    @basins.join(one, other)
    @lengths[@basins.outlet(one)] = length
  }
}

// Draws motifs until one can be turned so that it doesn't spill. Returns none if none can.
fn Dealer.choose(edit self, layout: Layout, tile: Size, deck: [Motif]) -> Face? {
  claim if result is some(face) { deck.has(face.motif) }

  var rest: List<Motif> = deck
  while not rest.is_empty() {
    invariant every motif in rest { deck.has(motif) }

    drawn = rest[@rng.below(rest.size)]
    choice = @best_turn(layout, tile, drawn)
    if choice.cost < cost_of_spilling { return choice.face }
    rest = rest.filter(motif => motif != drawn)
  }

  none
}

type Choice { face: Face, cost: Int }

fn Dealer.best_turn(edit self, layout: Layout, tile: Size, motif: Motif) -> Choice {
  claim result.face.motif == motif

  start = @rng.below(4)
  var choices = List<Choice>()
  for turn in 0..4 {
    face = Face { motif, turns: (start + turn) % 4, connectors: @connectors(layout.tiles[tile]) }
    cost = reaches_on(layout, tile, face).sum(reach => @cost_of(layout, reach))
    choices.push(Choice { face, cost })
    if cost == 0 { break }
  }

  choices.min_by(choice => choice.cost) else panic("the first turn is always tried")
}

// Half of all connectors fork. Each one that tapers ends a stream, and more would chop them short.
const connector_deck = [Connector.both, Connector.both, Connector.first, Connector.second]

fn Dealer.connectors(edit self, tile: Tile) -> [Connector; 4] {
  var connectors = [Connector.both; 4]
  for side, is_needed in tile.meets_smaller {
    if is_needed {
      connectors[side] = connector_deck[@rng.below(connector_deck.size)]
    }
  }

  connectors
}

fn Dealer.cost_of(self, layout: Layout, reach: Reach) -> Int {
  (starts_in_word, ends_in_word) = reach.ends_in_word(layout)
  if starts_in_word != ends_in_word { return cost_of_spilling }

  (one, other) = (@basins.outlet(reach.from), @basins.outlet(reach.to))
  if reach.from == reach.to {
    return if @lengths[one] == 1 { cost_of_a_pond } else { 0 }
  }

  if one == other { return cost_of_a_ring }
  if min(@lengths[one], @lengths[other]) >= long_stream { cost_of_flooding } else { 0 }
}
