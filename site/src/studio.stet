// The page's state: the design, all that's worked out from it, and the ways to change it.
import widgets/toasts
import ./design { Design, Setting }
import ./drawing/palettes { Clarity, Palette }
import ./drawing/print { Print }
import ./letters/lettering { Grain, Shape }
import ./rules/face { Motif }
import ./rules/mix { Weight }
import ./rules/pattern { Pattern }

pub var current = Design {}

// Each stage reads only its own part of the design, so a new palette doesn't deal the tiles again.
pub live setting = @current.setting
pub live mix = @current.mix
live seed = @current.seed
live kept = @current.kept
pub live locked = @current.locked
pub live palette = @current.palette
pub live clarity = @current.clarity

pub live layout = @setting.layout()
pub live dealt = Pattern(@layout, @mix, @seed, @kept)
pub live picture = Print(@layout, @dealt.streams, @palette, @clarity)

// The stream that's under the pointer, or whose card has the focus.
pub var pointed_at: Size? = none

pub fn point_at(id: Size?) { @pointed_at = id }

pub fn set_word(word: Str) { change_setting(Setting { ..@setting, word }) }

pub fn set_shape(shape: Shape) { change_setting(Setting { ..@setting, shape }) }

pub fn set_grain(grain: Grain) { change_setting(Setting { ..@setting, grain }) }

fn change_setting(next: Setting) {
  locks = @locked.size
  @current.change_setting(next)
  if @locked.size < locks {
    toasts.show("The tiles were laid afresh, which released {locks.with_noun("lock", "locks")}.")
  }
}

pub fn set_weight(motif: Motif, weight: Weight) {
  var next = copy @mix
  next.set(motif, weight)
  @current.deal_again(@dealt, next, @seed)
}

pub fn reshuffle() {
  @current.deal_again(@dealt, @mix, Random.below(1_000_000_000))
}

pub fn set_palette(chosen: Palette) { @current.palette = chosen }

pub fn set_clarity(chosen: Clarity) { @current.clarity = chosen }

pub fn toggle_lock(id: Size) { @current.toggle_lock(id) }

pub fn unlock_all() { @current.locked = [] }

pub fn give_next_ink(id: Size) {
  stream = @dealt.streams.first_where(it => it.id == id) else return
  @current.give_next_ink(stream)
}
