// Everything that the designer has chosen. The print follows from it.
import ./drawing/palettes { Clarity, Palette }
import ./letters/glyph { spell }
import ./letters/lettering { Grain, Shape, set_word }
import ./rules/mix { Mix }
import ./rules/tile { Layout }

pub const longest_word = 16

// The choices that decide where the tiles lie.
pub data Setting { word: Text = "River", shape: Shape = :landscape, grain: Grain = :medium }

pub fn Setting.layout(self) -> Layout { Layout(set_word(spell(@word).words, @shape, @grain)) }

pub data Design {
  setting: Setting = Setting {},
  mix: Mix = Mix {},
  seed: Int = 1,
  palette: Palette = :night,
  clarity: Clarity = 80,
}
