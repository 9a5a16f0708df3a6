// Gives each stream one ink.
import ./streams { Reach, Streams, opens_at }
import ./tile { Layout }

pub const ink_count = 5

// A palette has two sets of inks, one for the word and one for the water around it.
pub type Ink = Int where 0 <= it < ink_count

pub data Stream {
  key id: Size,
  reaches: List<Reach>,
  // The sum of the widths of the tiles that it's on, in cells.
  length: Int,
  is_in_word: Bool,
  ink: Ink,
}

pub fn Stream.is_on(self, tile: Size) -> Bool { @reaches.any(reach => reach.tile == tile) }

// Its length and its set of inks depend on its own reaches alone.
pub spec fn Stream.is_measured_on(self, layout: Layout) -> Bool {
  first = @reaches.first() else return false
  first.tile < layout.tiles.size
    and @is_in_word == first.ends_in_word(layout).0
    and @length == length_of(layout, @reaches)
}

fn tiles_of(reaches: [Reach]) -> Set<Size> { Set.of(reaches.map(reach => Size(reach.tile))) }

// The streams come longest first. `chosen` has inks for some of them, by id, and affects no others.
pub fn ink_streams(layout: Layout, streams: Streams, chosen: Map<Size, Ink>) -> List<Stream> {
  claim every stream in result {
    if chosen.get(stream.id) is some(ink) { stream.ink == ink }
  }

  claim every id, _ in streams {
    any stream in result { stream.id == id }
  }

  claim every stream in result { streams.get(stream.id) == stream.reaches }
  claim every stream in result { stream.is_measured_on(layout) }
  claim every i, one in result {
    every j, other in result { i == j or one.id != other.id }
  }

  are_all_chosen = streams.all((id, _) => chosen.has(id))
  inks = if are_all_chosen { Map<Size, Ink>() } else { contrasting_inks(layout, streams) }
  inked = streams.map((id, reaches) => Stream {
    id,
    reaches,
    length: length_of(layout, reaches),
    is_in_word: reaches[0].ends_in_word(layout).0,
    ink: chosen.get(id) else inks.get(id) else panic("every stream was given an ink"),
  })

  inked.sorted_by(stream => -stream.length)
}

fn length_of(layout: Layout, reaches: [Reach]) -> Int {
  var length = 0
  for tile in tiles_of(reaches) { length += layout.tiles[tile].square.width() }
  length
}

// From the longest down, each stream takes the ink that's least seen on its own tiles, so that the
// eye can follow it. A tie goes to the ink that's least used on the sheet.
fn contrasting_inks(layout: Layout, streams: Streams) -> Map<Size, Ink> {
  var inks = Map<Size, Ink>()
  var on_tile = List.filled(layout.tiles.size, [0; ink_count])
  var on_sheet = [0; ink_count]
  lengths = streams.map((id, reaches) => (length_of(layout, reaches), id))
  for (length, id) in lengths.sorted_by(it => -it.0) {
    reaches = streams.get(id) else continue
    clashes = List.filled_by(
      ink_count,
      ink => (reaches.sum(it => on_tile[it.tile][ink]), on_sheet[ink], ink),
    )
    (_, _, ink) = clashes.min() else panic("there are inks")
    inks[id] = ink
    on_sheet[ink] += length
    for reach in reaches { on_tile[reach.tile][ink] = 1 }
  }

  inks
}

// The ink of the water at each mouth, by its number. Turns join and part the streams, but the
// mouths stay where they are.
pub type Dyes = Map<Size, Ink>

pub fn dye(edit dyes: Dyes, reaches: [Reach], ink: Ink) {
  claim every mouth: Size {
    dyes.get(mouth) == (if opens_at(reaches, mouth) { ink } else { (old dyes).get(mouth) })
  }

  for reach in reaches {
    dyes[reach.from] = ink
    dyes[reach.to] = ink
  }
}

// The ink that runs the greatest length of this water, so that taking it changes the least.
pub fn prevailing_ink(layout: Layout, reaches: [Reach], dyes: Dyes) -> Ink {
  claim has_ink(reaches, dyes, result)
  claim every other: Ink {
    if other != result and has_ink(reaches, dyes, other) {
      length_in(layout, reaches, dyes, other) <= length_in(layout, reaches, dyes, result)
    }
  }

  var inks = List<Ink>()
  for done, reach in reaches {
    invariant every ink: Ink { inks.has(ink) == has_ink(reaches[..done], dyes, ink) }

    (one, other) = (dyes[reach.from], dyes[reach.to])
    if not inks.has(one) { inks.push(one) }
    if not inks.has(other) { inks.push(other) }
  }

  if inks is [only] { return only }
  inks.max_by(ink => (length_in(layout, reaches, dyes, ink), ink)) else panic("there's no water")
}

spec fn has_ink(reaches: [Reach], dyes: Dyes, ink: Ink) -> Bool {
  any reach in reaches { dyes.get(reach.from) == ink or dyes.get(reach.to) == ink }
}

fn length_in(layout: Layout, reaches: [Reach], dyes: Dyes, ink: Ink) -> Int {
  length_of(layout, reaches.filter(reach => dyes[reach.from] == ink or dyes[reach.to] == ink))
}
