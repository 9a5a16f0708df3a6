// The print up close, where a click locks a stream or turns a tile.
import extra/zoomable { Zoom }
import ../drawing/marker { marker_of }
import ../drawing/print { Rivulet }
import ../studio
import ./clicks { Clickable, aim_at }
import ./paper { Trimmed }
import ./tiles { Seams }
import ./turning { Turner }

pub view CloseUp(shows_seams: Bool, turns_tiles: Bool) {
  var zoom = Zoom.new()

  live paper = studio.placement.paper

  // About how many of the print's units make one pixel. By this, a padlock or an outline is much
  // the same size on the screen whatever the paper and the zoom.
  live pixel = max(@paper.width, @paper.height * 1.5) / 1000.0 / @zoom.scale

  <Clickable zoom={edit @zoom}>
    <svg
      class="print"
      viewBox={@paper.view_box()}
      role="img"
      aria-label="Winding streams that hide “{studio.setting.word}”"
      style.--ratio="{@paper.width / @paper.height}"
      class.on-dark={studio.picture.paper.green() < 128}
    >
      <rect
        x={@paper.x}
        y={@paper.y}
        width={@paper.width}
        height={@paper.height}
        fill="{studio.picture.paper}"
      />
      <Trimmed>
        // The fringes lie under all the water, or one would take clicks from the stream beside it.
        <g on.pointerleave={studio.point_at(none)}>
          <g class="fringes"><Rivulets/></g>
          <g class="rivulets"><Rivulets/></g>
        </g>
        if shows_seams { <Seams/> }
        <Marks pixel={@pixel}/>
        if turns_tiles { <Turner pixel={@pixel}/> }
      </Trimmed>
    </svg>
  </Clickable>
}

view Rivulets() {
  for i, rivulet in studio.picture.rivulets key i {
    <path
      role="presentation"
      d={rivulet.path}
      fill="{rivulet.color}"
      data-allow-double-press=""
      on.pointerenter={studio.point_at(i)}
      on.click={aim_at(:stream(rivulet.id))}
    />
  }
}

// These are only on the screen, and never in a saved print.
view Marks(pixel: F64) {
  live locked = studio.picture.rivulets.filter(it => studio.locked.has(it.id))

  <g class="marks">
    if studio.pointed_at is some(rivulet) {
      <path class="pointed" d={rivulet.path}/>
    }
    <g class="locked" stroke="{studio.palette.lock_color()}">
      for rivulet in @locked {
        <path d={rivulet.path} fill="{rivulet.color}"/>
      }
    </g>
    for rivulet in @locked {
      <Padlock rivulet={rivulet} pixel={pixel}/>
    }
  </g>
}

view Padlock(rivulet: Rivulet, pixel: F64) {
  live window = studio.placement.window
  live stream = studio.shown.streams.first_where(it => it.id == rivulet.id)
  live marker = marker_of(studio.layout, try @stream, rivulet.path, @window)

  at = @marker else return

  <g
    class="padlock"
    role="presentation"
    transform="translate({at.x} {at.y}) scale({pixel})"
    style.--left="{(@window.x - at.x) / pixel}px"
    style.--right="{(@window.x + @window.width - at.x) / pixel}px"
    style.--top="{(@window.y - at.y) / pixel}px"
    style.--bottom="{(@window.y + @window.height - at.y) / pixel}px"
    data-allow-double-press=""
    on.click={aim_at(:stream(rivulet.id))}
  >
    <circle
      r="13"
      fill="{studio.palette.lock_color()}"
      stroke="{studio.picture.paper}"
      stroke-width="2"
    />
    <path
      d="M-3.2 -1v-3a3.2 3.2 0 0 1 6.4 0v3"
      fill="none"
      stroke="currentColor"
      stroke-width="1.8"
    />
    <rect x="-5.5" y="-1.5" width="11" height="8.5" rx="1.5" fill="currentColor"/>
  </g>
}
