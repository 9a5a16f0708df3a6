// What a click on the print means. It goes by when and where the presses were made, since systems
// count double clicks in their own ways, and a busy page hears a press late.
import browser
import vectors { Vec2, vec2 }
import ../studio

const double_ms = 350.0
const reach_pixels = 24.0

// A menu that closes leaves the print under the pointer, so a press off the print is given longer.
const stray_ms = 500.0

// A double is the second half of a double click. A spare does nothing.
pub type Click = single | double | spare

// `rank` is its place in a run of quick presses on the print, or 0 if that run began off it.
data Press { place: Vec2<F64>, time: F64, rank: Int }

fn Press.is_near(self, place: Vec2<F64>) -> Bool { (place - @place).length() < reach_pixels }

fn Press.meaning(self) -> Click {
  if @rank == 1 { :single } else if @rank > 0 and @rank % 2 == 0 { :double } else { :spare }
}

var last: Press? = none
var presses_on_print = 0

// A screen reader's click may come with no press.
var awaits_click = false

// This has to hear every press, on the print or not.
pub fn hear_press(event: PointerEvent) {
  if event.button != 0 { return }
  is_on_print =
    browser.event_of(event.handle)?.target_element?.closest(".zoomable-frame") is not none
  (place, time) = (vec2(event.client_x, event.client_y), event.time_stamp)
  rank = if is_on_print { rank_after(@last, place, time) } else { 0 }

  // Only the press that comes straight after a click may take it back.
  if rank != 2 { studio.end_click() }
  @last = Press { place, time, rank }
  @presses_on_print = if is_on_print { @presses_on_print + 1 } else { 0 }
  @awaits_click = is_on_print
}

fn rank_after(before: Press?, place: Vec2<F64>, time: F64) -> Int {
  press = before else return 1
  if not press.is_near(place) { return 1 }
  if press.rank == 0 {
    return if time - press.time < stray_ms { 0 } else { 1 }
  }

  if time - press.time < double_ms { press.rank + 1 } else { 1 }
}

// It's none unless the click ends a press on the print.
fn meaning_of(event: PointerEvent) -> Click? {
  if not @awaits_click or event.click_count == 0 { return none }

  // However slow it is, a double click that the browser counts may have begun off the print.
  if event.click_count > @presses_on_print { :spare } else { @last?.meaning() }
}

// This is for when the pointer lifts, since a press that has slid a little gives no click.
pub fn ends_double(event: PointerEvent) -> Bool {
  press = @last else return false
  event.button == 0
    and press.meaning() == :double
    and press.is_near(vec2(event.client_x, event.client_y))
}

pub fn may_edit(event: PointerEvent) -> Bool { meaning_of(event) is none | some(:single) }

// This is for the last handler that hears a click.
pub fn finish_click(event: PointerEvent) -> Click? {
  meaning = meaning_of(event)
  @awaits_click = false
  meaning
}
