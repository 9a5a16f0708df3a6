// Turning one tile by hand.
import browser
import vectors { Vec2, vec2 }
import ../drawing/area { area_of, tile_under }
import ../drawing/ribbon { Point }
import ../rules/turning { Refusal }
import ../studio
import ./clicks

table reason_for(refusal: Refusal) -> Str {
  :looks_the_same => "That tile would look no different if it were turned."
  :crosses_edge   => "That tile can't turn, or its water would cross a letter's edge."
  :holds_a_lock   => "That tile can't turn while a locked stream is on it."
}

pub view TurnSwitch(edit is_on: Bool) {
  task forget_refusal {
    restart on @is_on, studio.current

    clicks.forget_refusal()
  }

  <div class="turning">
    <label><input type="checkbox" role="switch" checked={edit @is_on}/>"Turn tiles"</label>
    <p
      id="turn-hint"
      role="status"
      class={if clicks.refusal is none { "muted" } else { "warning" }}
    >
      if clicks.refusal is some(refusal) {
        {reason_for(refusal)}
      } else {
        "{studio.shown.streams.size.with_noun("stream", "streams")}. "
        if @is_on { "Click a tile to turn it clockwise." } else { "Click one to lock it." }
      }
    </p>
  </div>
}

// Where the pointer is, or was when it left the print.
data Pointer {
  is_over: Bool = false,
  // In pixels, from the corner of the browser's window.
  on_screen: Vec2<F64> = vec2(0.0, 0.0),
  // A click goes by this, since its own place is rounded to a pixel, and may be on the next tile.
  on_print: Point? = none,
}

// It lies over the water and the padlocks, outlines the tile that's under the pointer, and aims
// clicks at that. `pixel` is about how many of the print's units make one on the screen.
pub view Turner(pixel: F64) {
  var pointer = Pointer {}

  // A tap is on the tile that it came down on, though a resting mouse may take the outline back.
  var pressed_tile: Size? = none

  live window = studio.placement.window
  live place = @pointer.on_print
  live tile = tile_under(studio.layout, try @place)

  fn follow(event: PointerEvent) {
    @pointer.on_screen = vec2(event.client_x, event.client_y)
    point_to(event.x / event.width, event.y / event.height)
  }

  // A resting pointer hears nothing when a zoom slides the print under it.
  fn follow_zooms(area: Element) {
    document.on_transitionend(_ => {
      if not @pointer.is_over { return }
      (box, at) = (area.get_bounding_client_rect(), @pointer.on_screen)
      point_to((at.x - box.x) / box.width, (at.y - box.y) / box.height)
    })
  }

  fn point_to(across: F64, down: F64) {
    at = vec2(@window.x + across * @window.width, @window.y + down * @window.height)

    // A browser may pass on a tap that was only near.
    @pointer.on_print = if @window.nearest_to(at) == at { at } else { none }
  }

  <g
    class="turner"
    role="presentation"
    data-allow-double-press=""
    on.pointerenter={@pointer.is_over = true}
    on.pointerleave={@pointer.is_over = false}
    on.pointerdown={@pressed_tile = @tile}
    on.click={clicks.aim_at(:tile(if event.touch { @pressed_tile } else { @tile }))}
  >
    <rect
      x={@window.x}
      y={@window.y}
      width={@window.width}
      height={@window.height}
      on.mount={follow_zooms(element)}
      on.pointerenter={follow(event)}
      on.pointermove={follow(event)}
    />
    if @pointer.is_over and @tile is some(tile) {
      area = area_of(studio.layout.tiles[tile].square)
      <rect
        class="outlined"
        x={area.x}
        y={area.y}
        width={area.width}
        height={area.height}
        stroke-width={2.5 * pixel}
        on.pointermove={@pointer.on_screen = vec2(event.client_x, event.client_y)}
      />
    }
  </g>
}
