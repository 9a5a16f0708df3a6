// The browser's slider, made safe to scroll past. Chromium moves one as soon as a finger lands on
// it, so that value waits until the touch has turned out to be a tap or a sideways drag.
import browser
import vectors { Vec2, vec2 }

// How far a finger goes before it's clear which way it's going.
const slack_pixels = 15.0

type Touch = unsure(start: Vec2<F64>) | sliding | scrolling

// `on.slide` hears each new level, and `on.settle` the end of a drag, a tap or a key.
pub view Slider(level: Int, on.slide: Int, on.settle, ...input) {
  var touch: Touch? = none
  var held: Int? = none

  // A touch that only stops a coasting page is no tap.
  task notice_coasting {
    run while @touch is some(:unsure(_))

    document.on_scrollend(_ => @held = none, capture: true)
    await until false
  }

  fn press(event: PointerEvent) {
    @touch = if event.touch or event.pen {
      :unsure(vec2(event.client_x, event.client_y))
    } else {
      none
    }

    @held = none
  }

  fn hear(next: Int) {
    if @touch is none | some(:sliding) { on.slide(next) } else { @held = next }
  }

  fn start_sliding() {
    @touch = :sliding
    if @held is some(held) { on.slide(held) }
  }

  fn follow(event: PointerEvent) {
    some(:unsure(start)) = @touch else return
    way = vec2(event.client_x, event.client_y) - start
    if way.length() < slack_pixels { return }
    if way.x.abs() > way.y.abs() { start_sliding() } else { @touch = :scrolling }
  }

  fn lift() {
    if @touch is some(:unsure(_)) { start_sliding() }
    if @touch is some(:sliding) { on.settle() }
  }

  fn cancel() {
    if @touch is some(:sliding) { on.settle() }
    @touch = :scrolling
  }

  // The slider goes on hearing the finger after the browser has taken the pointer to scroll.
  <input
    type="range"
    value={level}
    on.input={hear(value)}
    on.change={if @touch is none { on.settle() }}
    on.pointerdown={press(event)}
    on.pointermove={follow(event)}
    on.pointerup={lift()}
    on.pointercancel={cancel()}
    on.touchend={@touch = none}
    on.keydown={@touch = none}
    ...
  />
}
