// The finished print: a sheet of paper, and one filled path for each stream.
import colors { Color }
import ../rules/face { Channel }
import ../rules/inking { Stream }
import ../rules/pattern { Pattern, are_joined }
import ../rules/streams { Reach }
import ../rules/tile { Layout }
import ./area { Area, area_of, units_per_cell }
import ./outline { Outline }
import ./palettes { Clarity, Palette, between }
import ./ribbon { widest_swell }

// `bounds` is the box around its tiles.
pub data Rivulet { key id: Size, path: Text, color: Color, bounds: Area }

pub data Print { width: Int, height: Int, paper: Color, rivulets: List<Rivulet> }

pub fn Print.new(layout: Layout, streams: [Stream], palette: Palette, clarity: Clarity) -> Print {
  claim result.rivulets.size == streams.size
  claim every i, stream in streams { result.rivulets[i].shows(stream, layout, palette, clarity) }

  var outlines = Outlines()
  var rivulets = List<Rivulet>()
  for done, stream in streams {
    invariant is_up_to_date(outlines, clarity) and rivulets.size == done

    rivulets.push(Rivulet {
      id: stream.id,
      path: path_of(edit outlines, layout, stream, clarity),
      color: palette.color(stream.ink, stream.is_in_word, clarity),
      bounds: bounds_of(layout, stream),
    })
  }

  Print {
    width: layout.stencil.sheet.width() * units_per_cell,
    height: layout.stencil.sheet.height() * units_per_cell,
    paper: palette.paper(),
    rivulets,
  }
}

// It's one color, and its path is the outlines of the stream's reaches. No other stream affects it.
pub spec fn Rivulet.shows(
  self,
  stream: Stream,
  layout: Layout,
  palette: Palette,
  clarity: Clarity,
) -> Bool {
  @id == stream.id
    and @color == palette.color(stream.ink, stream.is_in_word, clarity)
    and @path == outlines_of(layout, stream.reaches, stream.is_in_word, clarity)
}

// Wherever water meets water, it's printed in the same color.
pub proof fn joined_water_is_one_color(
  layout: Layout,
  dealt: Pattern,
  palette: Palette,
  clarity: Clarity,
) {
  claim if Print(layout, dealt.streams, palette, clarity) returns picture {
    every i, one in dealt.streams {
      every j, other in dealt.streams {
        if are_joined(one, other) { picture.rivulets[i].color == picture.rivulets[j].color }
      }
    }
  }
}

spec fn outlines_of(layout: Layout, reaches: [Reach], is_in_word: Bool, clarity: Clarity) -> [u8] {
  decreases reaches.size

  last = reaches.last() else return []
  outlines_of(layout, reaches[..reaches.size - 1], is_in_word, clarity)
    + (outline_of(layout, last, is_in_word, clarity) else "").bytes
}

// A reach's outline, worked out afresh. To a proof, it's none if that would panic.
fn outline_of(layout: Layout, reach: Reach, is_in_word: Bool, clarity: Clarity) -> Text? {
  square = layout.tiles[reach.tile].square
  Outline(reach.channel, square.width(), swell(is_in_word, clarity)).on(square)
}

// A sheet has thousands of reaches, but only a few hundred shapes.
type Outlines = Map<(Channel, Int, Bool), Outline>

spec fn is_up_to_date(outlines: Outlines, clarity: Clarity) -> Bool {
  every shape, outline in outlines {
    Outline(shape.0, shape.1, swell(shape.2, clarity)) returns _
      and outline == Outline(shape.0, shape.1, swell(shape.2, clarity))
  }
}

fn path_of(edit outlines: Outlines, layout: Layout, stream: Stream, clarity: Clarity) -> Text {
  proved require is_up_to_date(outlines, clarity)
  claim is_up_to_date(outlines, clarity)
  claim result == outlines_of(layout, stream.reaches, stream.is_in_word, clarity)

  var path = ""
  for done, reach in stream.reaches {
    invariant is_up_to_date(outlines, clarity)

    square = layout.tiles[reach.tile].square
    shape = (reach.channel, square.width(), stream.is_in_word)
    if not outlines.has(shape) {
      outlines[shape] = Outline(reach.channel, square.width(), swell(stream.is_in_word, clarity))
    }

    piece = outlines[shape].on(square)
    prove outline_of(layout, reach, stream.is_in_word, clarity) == piece
    prove stream.reaches[..done + 1][..done] == stream.reaches[..done]
    path.add(piece)
  }

  path
}

fn bounds_of(layout: Layout, stream: Stream) -> Area {
  var bounds = area_of(layout.tiles[stream.reaches[0].tile].square)
  for reach in stream.reaches {
    bounds = bounds.joined(area_of(layout.tiles[reach.tile].square))
  }

  bounds
}

const even_swell = 0.32
const thinnest_swell = 0.27

// The plainer the word, the fuller the water runs inside it, and the thinner outside.
fn swell(is_in_word: Bool, clarity: Clarity) -> F64 {
  between(even_swell, if is_in_word { widest_swell } else { thinnest_swell }, F64(clarity) / 100.0)
}
