// Everything that the designer has chosen. The print follows from it.
import json { Json }
import ./drawing/palettes { Clarity, Palette }
import ./letters/glyph { spell }
import ./letters/lettering { Grain, Shape, is_hard_to_read, set_word }
import ./paper/paper { Paper }
import ./rules/deal { is_sound, sound_pins, spills }
import ./rules/face { Face }
import ./rules/handwork { Handwork }
import ./rules/inking { Stream, ink_count }
import ./rules/mix { Mix }
import ./rules/pattern { Kept, Pattern, turns_stay_local }
import ./rules/tile { Layout }
import ./rules/turning { refusal_to_turn }
import ./word { Word }

// The choices that decide where the tiles lie.
pub data Setting { word: Word = "River", shape: Shape = :landscape, grain: Grain = :medium }
Setting is Json

pub fn Setting.layout(self) -> Layout { Layout(set_word(spell(@word).words, @shape, @grain)) }

pub fn Setting.is_hard_to_read(self) -> Bool { is_hard_to_read(spell(@word).words, @shape, @grain) }

fn Setting.has_same_tiles(self, other: Setting) -> Bool {
  spell(@word).words == spell(other.word).words and @shape == other.shape and @grain == other.grain
}

pub data Design {
  setting: Setting = Setting {},
  mix: Mix = Mix {},
  seed: Int = 1,
  palette: Palette = :night,
  clarity: Clarity = 80,
  // What the present deal was given to keep. It's apart from the locks, which are for the next
  // deal, so that locking or unlocking a stream never changes the print.
  kept: Kept = Kept {},
  locked: List<Size> = [],
  paper: Paper = Paper {},
  handwork: Handwork = Handwork {},
}

Design is Json

// The page works this out in two stages, so that a turn doesn't deal the tiles again.
fn Design.pattern(self, layout: Layout) -> Pattern {
  Pattern(layout, @mix, @seed, @kept).reworked(layout, @handwork)
}

pub fn Design.with_lock_toggled(self, id: Size) -> Design {
  claim result.locked.has(id) != @locked.has(id)
  claim every other: Size {
    other == id or result.locked.has(other) == @locked.has(other)
  }

  claim identical(result, Design { ..self, locked: result.locked })

  locked = if @locked.has(id) { @locked.filter(other => other != id) } else { @locked + [id] }
  Design { ..self, locked }
}

// `shown` is the pattern that this design has made.
pub fn Design.dealt_again(self, shown: Pattern, mix: Mix, seed: Int) -> Design {
  claim shown.keeps_just(@locked, result.kept)
  claim identical(result, Design { ..self, mix, seed, kept: result.kept, handwork: Handwork {} })

  Design { ..self, mix, seed, kept: shown.keep(@locked), handwork: Handwork {} }
}

// Whatever the new mix and seed, each locked stream is still there as it was, and still locked.
pub proof fn locks_outlast_a_deal(design: Design, layout: Layout, mix: Mix, seed: Int) {
  claim if design.pattern(layout) returns shown
      and design.dealt_again(shown, mix, seed) returns next
      and next.pattern(layout) returns dealt {
    every stream in shown.streams {
      if design.locked.has(stream.id) { dealt.streams.has(stream) and next.locked.has(stream.id) }
    }
  }
}

// `shown` is the pattern that this design has made.
pub fn Design.with_turn(self, layout: Layout, shown: Pattern, tile: Size) -> Design {
  claim fails == (refusal_to_turn(layout, shown, @locked, tile) is not none)
  claim if succeeds {
    identical(result, Design { ..self, handwork: @handwork.with_turn(layout, shown, tile) })
  }

  if refusal_to_turn(layout, shown, @locked, tile) is some(refusal) { fail refusal }
  Design { ..self, handwork: @handwork.with_turn(layout, shown, tile) }
}

// That tile's motif goes a quarter clockwise, without blurring the word, and no other tile changes.
pub proof fn a_turn_changes_one_tile(design: Design, layout: Layout, tile: Size) {
  claim if design.pattern(layout) returns before
      and design.with_turn(layout, before, tile) returns next
      and next.pattern(layout) returns after {
    after.faces.size == before.faces.size
      and not spills(layout, tile, after.faces[tile])
      and every other, face in before.faces {
        quarters = if other == tile { 1 } else { 0 }
        after.faces[other] == Face { ..face, turns: (face.turns + quarters) % 4 }
      }
  }
}

// A stream that has no water on that tile, or is locked, has the same channels and ink.
pub proof fn other_streams_outlast_a_turn(design: Design, layout: Layout, tile: Size) {
  claim if design.pattern(layout) returns before
      and design.with_turn(layout, before, tile) returns next
      and next.pattern(layout) returns after {
    every stream in before.streams {
      if not stream.is_on(tile) or design.locked.has(stream.id) { after.streams.has(stream) }
    }
  }

  if Pattern(layout, design.mix, design.seed, design.kept) returns dealt
      and design.with_turn(layout, design.pattern(layout), tile) returns next {
    turns_stay_local(layout, dealt, design.handwork, next.handwork)
  }
}

// After a turn, an id may stand for another stream in the deal, so the handwork keeps the ink.
pub fn Design.with_next_ink(self, stream: Stream) -> Design {
  claim if @handwork.is_empty() {
    result.kept.inks.get(stream.id) is some(ink)
      and ink != stream.ink
      and (every id: Size {
        id == stream.id or result.kept.inks.get(id) == @kept.inks.get(id)
      })
      and identical(result, Design { ..self, kept: Kept { ..@kept, inks: result.kept.inks } })
  }

  claim if not @handwork.is_empty() {
    identical(result, Design {
      ..self,
      handwork: @handwork.with_ink(stream, (stream.ink + 1) % ink_count),
    })
  }

  var next = self
  ink = (stream.ink + 1) % ink_count
  if @handwork.is_empty() {
    next.kept.inks[stream.id] = ink
  } else {
    next.handwork = @handwork.with_ink(stream, ink)
  }

  next
}

// Neither a stream nor a turn can outlast the tiles that it's on.
pub fn Design.with_setting(self, setting: Setting) -> Design {
  // A lock without its tiles would be on some other stream.
  claim identical(result, Design { ..self, setting }) or identical(result, Design {
    ..self,
    setting,
    kept: Kept {},
    locked: [],
    handwork: Handwork {},
  })

  if setting.has_same_tiles(@setting) { return Design { ..self, setting } }
  Design { ..self, setting, kept: Kept {}, locked: [], handwork: Handwork {} }
}

pub fn Design.with_paper(self, paper: Paper) -> Design {
  // The tiles, streams, inks and locks all follow from the rest.
  claim result.paper == paper and identical(Design { ..result, paper: @paper }, self)

  Design { ..self, paper }
}

// A saved design may come from a version of the page whose tiles lay differently.
pub fn Design.reopened(self) -> Design {
  if @locked.is_empty() and @kept.faces.size == 0 and @handwork.is_empty() { return self }
  @fitted_to(@setting.layout())
}

fn Design.fitted_to(self, layout: Layout) -> Design {
  // Every lock is on a stream, and no tile, kept, dealt or turned, carries water across a letter's
  // edge.
  claim if result.pattern(layout) returns shown {
    (every id in result.locked {
      any stream in shown.streams { stream.id == id }
    }) and every tile, face in shown.faces { not spills(layout, tile, face) }
  }

  // Nothing that fits is lost.
  claim every tile, face in @kept.faces {
    spills(layout, tile, face) or result.kept.faces.get(tile) == face
  }

  claim if Pattern(layout, result.mix, result.seed, result.kept) returns dealt {
    every tile, face in dealt.faces {
      quarters = @handwork.quarters_of(tile)
      spills(layout, tile, face.turned(quarters)) or result.handwork.quarters_of(tile) == quarters
    }
  }

  claim if result.pattern(layout) returns shown {
    every stream in shown.streams { result.locked.has(stream.id) == @locked.has(stream.id) }
  }

  claim identical(result, Design {
    ..self,
    kept: Kept { ..@kept, faces: result.kept.faces },
    locked: result.locked,
    handwork: Handwork { ..@handwork, turns: result.handwork.turns },
  })

  kept = Kept { ..@kept, faces: sound_pins(layout, @kept.faces) }
  dealt = Pattern(layout, @mix, @seed, kept)
  var handwork = copy @handwork
  handwork.turns.retain((tile, quarters) => {
    tile < dealt.faces.size and is_sound(layout, tile, dealt.faces[tile].turned(quarters))
  })

  shown = dealt.reworked(layout, handwork)
  locked = @locked.filter(id => shown.streams.any(stream => stream.id == id))
  Design { ..self, kept, locked, handwork }
}
