// The print up close, where a click locks a stream or turns a tile.
import extra/gestures { Motion }
import extra/zoomable { Zoom, Zoomable }
import extra/zoomable/zoom { Extent }
import ../drawing/marker { marker_of }
import ../drawing/print { Rivulet }
import ../studio
import ./clicks { ends_double, finish_click, may_edit }
import ./paper { Trimmed }
import ./tiles { Seams }
import ./turning { Turner }

const most_scale = 8.0

pub view CloseUp(shows_seams: Bool, turns_tiles: Bool) {
  var zoom = Zoom.new()
  var zoom_at_press = Zoom.new()

  live paper = studio.placement.paper

  // A padlock is about the same size on the screen whatever the paper and the zoom.
  live padlock_scale = max(@paper.width, @paper.height * 1.5) / 1000.0 / @zoom.scale

  // Zoomable times a double click by when it's heard, so whatever it made of this one is set aside.
  fn hear_click(event: PointerEvent) {
    if finish_click(event) is some(:single | :spare) { @zoom = @zoom_at_press }
  }

  // A double click goes twice as close, or from the closest back to the whole print.
  fn hear_lift(event: PointerEvent) {
    if not ends_double(event) { return }
    studio.take_back_click()
    @zoom = @zoom_at_press

    fit = min(event.width / @paper.width, event.height / @paper.height)
    across = Extent(event.width, @paper.width * fit)
    down = Extent(event.height, @paper.height * fit)
    scale = if @zoom.scale < most_scale { 2.0 } else { 1.0 / most_scale }
    @zoom.follow(Motion { x: event.x, y: event.y, scale }, across, down, most_scale)
  }

  <Zoomable
    label="The print, up close"
    zoom={edit @zoom}
    most={most_scale}
    fills={true}
    wheel_zooms={true}
    role="presentation"
    data-allow-double-press=""
    on.pointerdown={@zoom_at_press = @zoom}
    on.pointerup={hear_lift(event)}
    on.click={hear_click(event)}
  >
    <svg
      class="print"
      viewBox={@paper.view_box()}
      role="img"
      aria-label="Winding streams that hide “{studio.setting.word}”"
      style.--ratio="{@paper.width / @paper.height}"
      class.on-dark={studio.picture.paper.green() < 128}
    >
      <rect
        x={@paper.x}
        y={@paper.y}
        width={@paper.width}
        height={@paper.height}
        fill="{studio.picture.paper}"
      />
      <Trimmed>
        // The fringes lie under all the water, or one would take clicks from the stream beside it.
        <g on.pointerleave={studio.point_at(none)}>
          <g class="fringes"><Rivulets/></g>
          <g class="rivulets"><Rivulets/></g>
        </g>
        if shows_seams { <Seams/> }
        <Marks padlock_scale={@padlock_scale}/>
        if turns_tiles { <Turner pixel={@padlock_scale}/> }
      </Trimmed>
    </svg>
  </Zoomable>
}

// If a padlock comes or goes, it's `data-allow-double-press` that lets a double click through.
fn hear_stream_click(id: Size, event: PointerEvent) {
  if may_edit(event) { studio.click_stream(id) }
}

view Rivulets() {
  for i, rivulet in studio.picture.rivulets key i {
    <path
      role="presentation"
      d={rivulet.path}
      fill="{rivulet.color}"
      data-allow-double-press=""
      on.pointerenter={studio.point_at(i)}
      on.click={hear_stream_click(rivulet.id, event)}
    />
  }
}

// These are only on the screen, and never in a saved print.
view Marks(padlock_scale: F64) {
  live locked = studio.picture.rivulets.filter(it => studio.locked.has(it.id))

  <g class="marks">
    if studio.pointed_at is some(rivulet) {
      <path class="pointed" d={rivulet.path}/>
    }
    <g class="locked" stroke="{studio.palette.lock_color()}">
      for rivulet in @locked {
        <path d={rivulet.path} fill="{rivulet.color}"/>
      }
    </g>
    for rivulet in @locked {
      <Padlock rivulet={rivulet} scale={padlock_scale}/>
    }
  </g>
}

view Padlock(rivulet: Rivulet, scale: F64) {
  live window = studio.placement.window
  live stream = studio.shown.streams.first_where(it => it.id == rivulet.id)
  live marker = marker_of(studio.layout, try @stream, rivulet.path, @window)

  at = @marker else return

  <g
    class="padlock"
    role="presentation"
    transform="translate({at.x} {at.y}) scale({scale})"
    style.--left="{(@window.x - at.x) / scale}px"
    style.--right="{(@window.x + @window.width - at.x) / scale}px"
    style.--top="{(@window.y - at.y) / scale}px"
    style.--bottom="{(@window.y + @window.height - at.y) / scale}px"
    data-allow-double-press=""
    on.click={hear_stream_click(rivulet.id, event)}
  >
    <circle
      r="13"
      fill="{studio.palette.lock_color()}"
      stroke="{studio.picture.paper}"
      stroke-width="2"
    />
    <path
      d="M-3.2 -1v-3a3.2 3.2 0 0 1 6.4 0v3"
      fill="none"
      stroke="currentColor"
      stroke-width="1.8"
    />
    <rect x="-5.5" y="-1.5" width="11" height="8.5" rx="1.5" fill="currentColor"/>
  </g>
}
