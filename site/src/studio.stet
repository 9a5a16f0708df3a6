// The page's state: the design, all that's worked out from it, and the ways to change it.
import ./design { Design }
import ./drawing/palettes { Clarity, Palette }
import ./drawing/print { Print }
import ./letters/lettering { Grain, Shape }
import ./rules/face { Motif }
import ./rules/mix { Weight }
import ./rules/pattern { Kept, Pattern }

pub var current = Design {}

// Each stage reads only its own part of the design, so a new palette doesn't deal the tiles again.
pub live setting = @current.setting
pub live mix = @current.mix
live seed = @current.seed
pub live palette = @current.palette
pub live clarity = @current.clarity

pub live layout = @setting.layout()
pub live dealt = Pattern(@layout, @mix, @seed, Kept {})
pub live picture = Print(@layout, @dealt.streams, @palette, @clarity)

pub fn set_word(word: Str) { @current.setting.word = word }

pub fn set_shape(shape: Shape) { @current.setting.shape = shape }

pub fn set_grain(grain: Grain) { @current.setting.grain = grain }

pub fn set_weight(motif: Motif, weight: Weight) { @current.mix.set(motif, weight) }

pub fn set_palette(chosen: Palette) { @current.palette = chosen }

pub fn set_clarity(chosen: Clarity) { @current.clarity = chosen }

pub fn reshuffle() { @current.seed = Random.below(1_000_000_000) }
