// The page's state: the design, all that's worked out from it, and the ways to change it.
import storage
import unicode
import extra/undo
import widgets/toasts
import ./design { Design, Setting }
import ./drawing/palettes { Clarity, Palette }
import ./drawing/placement { Placement }
import ./drawing/print { Print }
import ./letters/lettering { Grain, Shape }
import ./paper/fit { Fit }
import ./paper/paper { Format, Measure }
import ./rules/face { Motif }
import ./rules/mix { Weight, most_weight }
import ./rules/pattern { Pattern }
import ./rules/turning { Refusal }
import ./word { word_of }

live stored = storage.slot("design", Design {}, on.outside_change: follow_other_tab())

pub var current = @stored.value.reopened()

// This tab's history goes, or Undo would erase what was done in the other.
fn follow_other_tab() {
  end_gesture()
  @history.clear()
  @current = @stored.value.reopened()
}

// Each stage reads only its own part of the design, so a new palette doesn't deal the tiles again.
pub live setting = @current.setting
pub live mix = @current.mix
live seed = @current.seed
live kept = @current.kept
live handwork = @current.handwork
pub live locked = @current.locked
pub live palette = @current.palette
pub live clarity = @current.clarity
pub live paper = @current.paper

pub live layout = @setting.layout()
pub live is_hard_to_read = @setting.is_hard_to_read()
live dealt = Pattern(@layout, @mix, @seed, @kept)
pub live shown = @dealt.reworked(@layout, @handwork)
pub live picture = Print(@layout, @shown.streams, @palette, @clarity)
pub live fit = Fit(@layout, @paper, @setting.shape == :portrait)
pub live placement = Placement(@fit)

// Every lock is on a stream that's in the print. The page tests check this after each event.
tested claim every id in @locked { @shown.streams.any(stream => stream.id == id) }

// The stream that's under the pointer, or whose card has the focus. It's a position in the print,
// since after a new deal the same path or card stands for whichever stream is there.
var pointed_position: Int? = none
pub live pointed_at = if @pointed_position is some(at) { @picture.rivulets.get(at) } else { none }

pub fn point_at(position: Int?) { @pointed_position = position }

// A burst of typing, the drag of a slider or a double click is at most one step to undo.
pub type Gesture = typing | clarifying | weighing(Motif) | clicking

var history = undo.History<Design>.new(max_steps: 200)
var gesture: Gesture? = none

// The design before the latest step. It joins the history only when that step is over, so one that
// comes to nothing leaves Undo and Redo as they were.
var before: Design? = none
live is_mid_step = @before is some(before) and before != @current

pub live can_undo = @is_mid_step or @history.can_undo()
pub live can_redo = not @is_mid_step and @history.can_redo()

fn adopt(next: Design, during: Gesture? = none) {
  if next == @current { return }
  if during is none or during != @gesture {
    end_gesture()
    @before = @current
  }

  @gesture = during
  @current = next
  @stored.set(@current)
}

pub fn end_gesture() {
  if @before is some(before) and @is_mid_step { @history.record(before) }
  @before = none
  @gesture = none
}

// The design as it was when this gesture began, or as it is if that's not under way.
fn start_of(gesture: Gesture) -> Design {
  if @gesture == gesture and @before is some(before) { before } else { @current }
}

// Any other gesture goes on. A press on a slider, say, moves it before the word's field is left.
pub fn end(gesture: Gesture) {
  if @gesture == gesture { end_gesture() }
}

// If the gesture is still under way, it then comes to nothing.
pub fn take_back(gesture: Gesture) { adopt(start_of(gesture), during: gesture) }

pub fn step_back() {
  end_gesture()
  if @history.undo(edit @current) { @stored.set(@current) }
}

pub fn step_forward() {
  end_gesture()
  if @history.redo(edit @current) { @stored.set(@current) }
}

pub fn set_word(typed: Str) {
  change_setting(Setting { ..@setting, word: word_of(typed) }, during: :typing)
}

pub fn set_shape(shape: Shape) { change_setting(Setting { ..@setting, shape }) }

pub fn set_grain(grain: Grain) { change_setting(Setting { ..@setting, grain }) }

// Each spelling starts from the design before the typing, so a slip that's mended costs no locks.
fn change_setting(next: Setting, during: Gesture? = none) {
  locks = @locked.size
  start = if during is some(gesture) { start_of(gesture) } else { @current }
  adopt(start.with_setting(next), during: during)
  if @locked.size < locks {
    toasts.show("New tiles released {locks.with_noun("lock", "locks")}. Undo goes back.")
  }
}

pub fn set_weight(motif: Motif, weight: Weight) {
  adopt(
    @current.dealt_again(@shown, @mix.with_weight(motif, weight), @seed),
    during: :weighing(motif),
  )
}

pub fn toggle_motif(motif: Motif) {
  weight = if @mix.weight(motif) > 0 { 0 } else { most_weight / 2 }
  adopt(@current.dealt_again(@shown, @mix.with_weight(motif, weight), @seed))
}

pub fn reshuffle() {
  adopt(@current.dealt_again(@shown, @mix, Random.below(1_000_000_000)))
}

pub fn set_palette(chosen: Palette) { adopt(Design { ..@current, palette: chosen }) }

pub fn set_clarity(chosen: Clarity) {
  adopt(Design { ..@current, clarity: chosen }, during: :clarifying)
}

pub fn set_format(format: Format) { adopt(@current.with_paper(@paper.with_format(format))) }

// Returns false, and changes nothing, unless it's whole millimeters within the range.
pub fn set_length(measure: Measure, typed: Str) -> Bool {
  mm = unicode.trim(typed).bytes.parse_digits(10) else return false
  next = @paper.with_length(measure, mm) else return false
  adopt(@current.with_paper(next))
  true
}

pub fn toggle_lock(id: Size, during: Gesture? = none) {
  adopt(@current.with_lock_toggled(id), during: during)
}

// Returns why it wasn't turned.
pub fn turn_tile(tile: Size, during: Gesture) -> Refusal? {
  next = @current.with_turn(@layout, @shown, tile) catch refusal { return refusal }
  adopt(next, during: during)
  none
}

pub fn unlock_all() { adopt(Design { ..@current, locked: [] }) }

pub fn give_next_ink(id: Size) {
  stream = @shown.streams.first_where(it => it.id == id) else return
  adopt(@current.with_next_ink(stream))
}
