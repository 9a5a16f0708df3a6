// Everything that the designer has chosen. The print follows from it.
import json { Json }
import unicode
import ./drawing/palettes { Clarity, Palette }
import ./letters/glyph { spell }
import ./letters/lettering { Grain, Shape, is_hard_to_read, set_word }
import ./paper/paper { Paper }
import ./rules/deal { sound_pins, spills }
import ./rules/inking { Stream, ink_count }
import ./rules/mix { Mix }
import ./rules/pattern { Kept, Pattern }
import ./rules/tile { Layout }

pub const longest_word = 16

pub type Word = Text where it.char_count() <= longest_word

// Text that's too long has its accents joined to their letters, and only then is it cut short.
pub fn word_of(typed: Str) -> Word {
  Word.of(typed) else unicode.nfc(typed).first_chars(longest_word)
}

// How long typed text may be, given that an accent takes no room once it's joined to its letter.
pub fn room_for(typed: Str) -> Int {
  longest_word + max(typed.char_count() - unicode.nfc(typed).char_count(), 0)
}

// The choices that decide where the tiles lie.
pub data Setting { word: Word = "River", shape: Shape = :landscape, grain: Grain = :medium }
Setting is Json

pub fn Setting.layout(self) -> Layout { Layout(set_word(spell(@word).words, @shape, @grain)) }

pub fn Setting.is_hard_to_read(self) -> Bool { is_hard_to_read(spell(@word).words, @shape, @grain) }

fn Setting.has_same_tiles(self, other: Setting) -> Bool {
  spell(@word).words == spell(other.word).words and @shape == other.shape and @grain == other.grain
}

pub data Design {
  setting: Setting = Setting {},
  mix: Mix = Mix {},
  seed: Int = 1,
  palette: Palette = :night,
  clarity: Clarity = 80,
  // What the present deal was given to keep. It's apart from the locks, which are for the next
  // deal, so that locking or unlocking a stream never changes the print.
  kept: Kept = Kept {},
  locked: List<Size> = [],
  paper: Paper = Paper {},
}

Design is Json

pub fn Design.with_lock_toggled(self, id: Size) -> Design {
  claim result.locked.has(id) != @locked.has(id)
  claim every other: Size {
    other == id or result.locked.has(other) == @locked.has(other)
  }

  claim identical(result, Design { ..self, locked: result.locked })

  locked = if @locked.has(id) { @locked.filter(other => other != id) } else { @locked + [id] }
  Design { ..self, locked }
}

// `shown` is the pattern that this design has made.
pub fn Design.dealt_again(self, shown: Pattern, mix: Mix, seed: Int) -> Design {
  claim shown.keeps_just(@locked, result.kept)
  claim identical(result, Design { ..self, mix, seed, kept: result.kept })

  Design { ..self, mix, seed, kept: shown.keep(@locked) }
}

// Whatever the new mix and seed, each locked stream is still there as it was, and still locked.
pub proof fn locks_outlast_a_deal(design: Design, layout: Layout, mix: Mix, seed: Int) {
  claim if Pattern(layout, design.mix, design.seed, design.kept) returns shown
      and design.dealt_again(shown, mix, seed) returns next
      and Pattern(layout, next.mix, next.seed, next.kept) returns dealt {
    every stream in shown.streams {
      if design.locked.has(stream.id) { dealt.streams.has(stream) and next.locked.has(stream.id) }
    }
  }
}

pub fn Design.with_next_ink(self, stream: Stream) -> Design {
  claim result.kept.inks.get(stream.id) is some(ink) and ink != stream.ink
  claim every id: Size {
    id == stream.id or result.kept.inks.get(id) == @kept.inks.get(id)
  }

  claim identical(result, Design { ..self, kept: Kept { ..@kept, inks: result.kept.inks } })

  var next = self
  next.kept.inks[stream.id] = (stream.ink + 1) % ink_count
  next
}

// A stream can't outlast the tiles that it's on.
pub fn Design.with_setting(self, setting: Setting) -> Design {
  claim identical(result, Design { ..self, setting, kept: result.kept, locked: result.locked })

  // A lock without its tiles would be on some other stream.
  claim (result.kept == @kept and result.locked == @locked)
    or (result.kept == Kept {} and result.locked.is_empty())

  if setting.has_same_tiles(@setting) { return Design { ..self, setting } }
  Design { ..self, setting, kept: Kept {}, locked: [] }
}

pub fn Design.with_paper(self, paper: Paper) -> Design {
  // The tiles, streams, inks and locks all follow from the rest.
  claim result.paper == paper and identical(Design { ..result, paper: @paper }, self)

  Design { ..self, paper }
}

// A saved design may come from a version of the page whose tiles lay differently.
pub fn Design.reopened(self) -> Design {
  if @locked.is_empty() and @kept.faces.size == 0 { return self }
  @fitted_to(@setting.layout())
}

fn Design.fitted_to(self, layout: Layout) -> Design {
  // Every lock is on a stream, and no tile, kept or dealt, carries water across a letter's edge.
  claim if Pattern(layout, result.mix, result.seed, result.kept) returns shown {
    (every id in result.locked {
      any stream in shown.streams { stream.id == id }
    }) and every tile, face in shown.faces { not spills(layout, tile, face) }
  }

  // Nothing that fits is lost.
  claim every tile, face in @kept.faces {
    spills(layout, tile, face) or result.kept.faces.get(tile) == face
  }

  claim if Pattern(layout, result.mix, result.seed, result.kept) returns shown {
    every stream in shown.streams { result.locked.has(stream.id) == @locked.has(stream.id) }
  }

  claim identical(result, Design {
    ..self,
    kept: Kept { ..@kept, faces: result.kept.faces },
    locked: result.locked,
  })

  kept = Kept { ..@kept, faces: sound_pins(layout, @kept.faces) }
  shown = Pattern(layout, @mix, @seed, kept)
  locked = @locked.filter(id => shown.streams.any(stream => stream.id == id))
  Design { ..self, kept, locked }
}
