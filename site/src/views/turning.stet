// Turning one tile by hand.
import browser
import vectors { vec2 }
import ../drawing/outline { units_per_cell }
import ../drawing/ribbon { Point }
import ../rules/turning { Refusal, tile_at }
import ../studio
import ./clicks { may_edit }

// Why the last click turned nothing.
var refusal: Refusal? = none

table reason_for(refusal: Refusal) -> Str {
  :looks_the_same => "That tile would look no different if it were turned."
  :crosses_edge   => "That tile can't turn, or its water would cross a letter's edge."
  :holds_a_lock   => "That tile can't turn while a locked stream is on it."
}

pub view TurnSwitch(edit is_on: Bool) {
  task forget_refusal {
    restart on @is_on, studio.current

    @refusal = none
  }

  <div class="turning">
    <label><input type="checkbox" role="switch" checked={edit @is_on}/>"Turn tiles"</label>
    <p id="turn-hint" role="status" class={if @refusal is none { "muted" } else { "warning" }}>
      if @refusal is some(refusal) {
        {reason_for(refusal)}
      } else {
        "{studio.shown.streams.size.with_noun("stream", "streams")}. "
        if @is_on { "Click a tile to turn it clockwise." } else { "Click one to lock it." }
      }
    </p>
  </div>
}

// It lies over the water and the padlocks, and takes their clicks. `pixel` is about how many of the
// print's units make one on the screen.
pub view Turner(pixel: F64) {
  // A click goes by this, since its own place is rounded to a pixel, and may be on the next tile.
  var last_place: Point? = none

  // It's measured from the window's corner.
  var pointer = vec2(0.0, 0.0)

  // A finger has left by the time that its tap is heard.
  var is_pointer_over = false

  // A resting mouse may take the outline back while the finger is down.
  var touched: Size? = none

  live window = studio.placement.window
  live tile = tile_under(try @last_place)

  fn follow(event: PointerEvent) {
    @pointer = vec2(event.client_x, event.client_y)
    point_to(event.x / event.width, event.y / event.height)
  }

  // A resting pointer hears nothing when a zoom slides the print under it.
  fn follow_zooms(area: Element) {
    document.on_transitionend(_ => {
      if not @is_pointer_over { return }
      box = area.get_bounding_client_rect()
      point_to((@pointer.x - box.x) / box.width, (@pointer.y - box.y) / box.height)
    })
  }

  fn point_to(across: F64, down: F64) {
    place = vec2(@window.x + across * @window.width, @window.y + down * @window.height)

    // A browser may pass on a tap that was only near.
    @last_place = if @window.nearest_to(place) == place { place } else { none }
  }

  fn hear_click(event: PointerEvent) {
    clicked = if event.touch { @touched } else { @tile }
    @refusal = if may_edit(event) { studio.click_tile(clicked) } else { none }
  }

  <g
    class="turner"
    role="presentation"
    data-allow-double-press=""
    on.pointerenter={@is_pointer_over = true}
    on.pointerleave={@is_pointer_over = false}
    on.pointerdown={@touched = @tile}
    on.click={hear_click(event)}
  >
    <rect
      x={@window.x}
      y={@window.y}
      width={@window.width}
      height={@window.height}
      on.mount={follow_zooms(element)}
      on.pointerenter={follow(event)}
      on.pointermove={follow(event)}
    />
    if @is_pointer_over and @tile is some(tile) {
      square = studio.layout.tiles[tile].square
      <rect
        class="outlined"
        x={square.left() * units_per_cell}
        y={square.top() * units_per_cell}
        width={square.width() * units_per_cell}
        height={square.width() * units_per_cell}
        stroke-width={2.5 * pixel}
        on.pointermove={@pointer = vec2(event.client_x, event.client_y)}
      />
    }
  </g>
}

fn tile_under(place: Point) -> Size? {
  cell = place / F64(units_per_cell)
  tile_at(studio.layout, try cell.x.floor().to_int(), try cell.y.floor().to_int())
}
