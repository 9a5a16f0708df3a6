// From a press on the print to its lock, turn or zoom. The browser's events come in this order.
//
// 1. The pointer goes down, and `hear_press` decides what that press means.
// 2. It lifts. If that ends a double click, `hear_lift` undoes the first half's edit, and zooms.
// 3. Unless it was dragged, there's a click. The stream or the tile that's under it calls `aim_at`.
//    The click then bubbles up to `hear_click`, where a single one locks or turns that target.
import browser
import vectors { Vec2, vec2 }
import extra/gestures { Motion }
import extra/zoomable { Zoom, Zoomable }
import extra/zoomable/zoom { Extent }
import ../rules/turning { Refusal }
import ../studio

const double_ms = 350.0
const reach_pixels = 24.0

// A menu that closes leaves the print under the pointer, so a press off the print is given longer.
const stray_ms = 500.0

const most_scale = 8.0

type Meaning =
  // It locks or turns.
  | single
  // It's the second half of a double click, and zooms.
  | double
  // It comes straight after a double click, and does nothing but begin another.
  | spare
  // It's off the print, or comes straight after a press that was, and does nothing.
  | stray

data Press { place: Vec2<F64>, time: F64, meaning: Meaning }

fn Press.is_near(self, place: Vec2<F64>) -> Bool { (place - @place).length() < reach_pixels }

// What a press on the print means. It goes by when and where the presses were made, since systems
// count double clicks in their own ways, and a busy page hears a press late.
fn meaning_after(before: Press?, place: Vec2<F64>, time: F64) -> Meaning {
  press = before else return :single
  limit = if press.meaning == :stray { stray_ms } else { double_ms }
  if not press.is_near(place) or time - press.time >= limit { return :single }
  match press.meaning {
    :single | :spare => :double
    :double => :spare
    :stray => :stray
  }
}

var last_press: Press? = none

// These count from the last press that was off the print.
var presses_on_print = 0

// A screen reader's click may come with no press, and mustn't be taken for an earlier one's.
var awaits_click = false

// This has to hear every press, on the print or not.
pub fn hear_press(event: PointerEvent) {
  if event.button != 0 { return }
  is_on_print =
    browser.event_of(event.handle)?.target_element?.closest(".zoomable-frame") is not none
  (place, time) = (vec2(event.client_x, event.client_y), event.time_stamp)
  meaning = if is_on_print { meaning_after(@last_press, place, time) } else { :stray }

  // Only the press that comes straight after a single click may take it back.
  if meaning != :double or @last_press?.meaning != :single { studio.end(:clicking) }
  @last_press = Press { place, time, meaning }
  @presses_on_print = if is_on_print { @presses_on_print + 1 } else { 0 }
  @awaits_click = is_on_print
}

// A click on bare paper, with "Turn tiles" on, is on no tile.
pub type Target = stream(id: Size) | tile(Size?)

var target: Target? = none

// An element that calls this needs `data-allow-double-press`, or a padlock that comes or goes would
// stop the second half of a double click.
pub fn aim_at(clicked: Target) { @target = clicked }

// Its children are the print, to be dragged, zoomed and clicked.
pub view Clickable(edit zoom: Zoom, children: view()) {
  // Zoomable times a double click by when it's heard, so a click sets aside whatever that has done.
  var zoom_at_press = Zoom.new()

  // A double click doesn't wait for its click, since a press that has slid a little gives none.
  fn hear_lift(event: PointerEvent) {
    press = @last_press else return
    is_near = press.is_near(vec2(event.client_x, event.client_y))
    if event.button != 0 or press.meaning != :double or not is_near { return }
    studio.take_back(:clicking)
    @zoom = zoomed_by_double(@zoom_at_press, event)
  }

  fn hear_click(event: PointerEvent) {
    meaning = meaning_of_click(event)
    @awaits_click = false
    if meaning is some(:single | :spare | :stray) { @zoom = @zoom_at_press }

    may_edit = meaning is none | some(:single)
    match @target.take() {
      some(:stream(id)) if may_edit => lock(id)
      some(:tile(tile)) => @refusal = if may_edit { turn(tile) } else { none }
      else => {}
    }
  }

  <Zoomable
    label="The print, up close"
    zoom={edit @zoom}
    most={most_scale}
    fills={true}
    wheel_zooms={true}
    role="presentation"
    data-allow-double-press=""
    on.pointerdown={@zoom_at_press = @zoom}
    on.pointerup={hear_lift(event)}
    on.click={hear_click(event)}
  >
    children()
  </Zoomable>
}

// It's none unless the click ends a press on the print.
fn meaning_of_click(event: PointerEvent) -> Meaning? {
  if not @awaits_click or event.click_count == 0 { return none }

  // However slow it is, a double click that the browser counts may have begun off the print.
  if event.click_count > @presses_on_print { :stray } else { @last_press?.meaning }
}

// A double click goes twice as close, or from the closest back to the whole print.
fn zoomed_by_double(take zoom: Zoom, event: PointerEvent) -> Zoom {
  paper = studio.placement.paper
  fit = min(event.width / paper.width, event.height / paper.height)
  across = Extent(event.width, paper.width * fit)
  down = Extent(event.height, paper.height * fit)
  scale = if zoom.scale < most_scale { 2.0 } else { 1.0 / most_scale }
  zoom.follow(Motion { x: event.x, y: event.y, scale }, across, down, most_scale)
  zoom
}

// Each click begins a step of its own, and leaves it open in case a double click takes it back.
fn lock(id: Size) {
  studio.end_gesture()
  studio.toggle_lock(id, during: :clicking)
}

fn turn(tile: Size?) -> Refusal? {
  studio.end_gesture()
  studio.turn_tile(try tile, during: :clicking)
}

// Why the last click turned nothing.
pub var refusal: Refusal? = none

pub fn forget_refusal() { @refusal = none }
