// The print in a frame on a far wall, to judge whether the word can be read from there.
import ../studio
import ./paper { Trimmed }

// The room is 1000 by 660, and the print hangs in this much of its wall.
const hanging_width = 270.0
const hanging_height = 180.0

// Each of the plant's leaves has a lean in degrees, and a size.
const leaves = [(-48, 0.7), (44, 0.75), (-24, 0.95), (22, 1.0), (-3, 1.15), (-12, 0.6), (14, 0.65)]

pub view Room() {
  <svg
    class="room"
    viewBox="0 0 1000 660"
    preserveAspectRatio="xMidYMid slice"
    role="img"
    aria-label="The print, framed on a wall above a bench"
  >
    <g class="scene">
      <rect class="wall" width="1000" height="660"/>
      <rect class="skirting" y="532" width="1000" height="20"/>
      <rect class="floor" y="550" width="1000" height="110"/>
      <Framed/>
      <Seat/>
      <Plant/>
      <Lamp/>
    </g>
  </svg>
}

view Framed() {
  live paper = studio.placement.paper
  live scale = min(hanging_width / @paper.width, hanging_height / @paper.height)
  live width = @paper.width * @scale
  live height = @paper.height * @scale

  <g transform="translate({500.0 - @width / 2.0} {270.0 - @height / 2.0})">
    <rect class="frame" x="-18" y="-18" width={@width + 36.0} height={@height + 36.0}/>
    <rect width={@width} height={@height} fill="{studio.picture.paper}"/>
    <g class="distant">
      <g transform="scale({@scale}) translate({-@paper.x} {-@paper.y})">
        <Trimmed>
          for i, rivulet in studio.picture.rivulets key i {
            <path d={rivulet.path} fill="{rivulet.color}"/>
          }
        </Trimmed>
      </g>
    </g>
  </g>
}

view Seat() {
  <ellipse class="shadow" cx="500" cy="584" rx="215" ry="11"/>
  <path class="legs" d="M345 492l-14 90M655 492l14 90M340 530h320"/>
  <rect
    x="318"
    y="462"
    width="364"
    height="24"
    rx="11"
    fill="{studio.palette.color(0, false, 100)}"
  />
  <rect class="wood" x="308" y="483" width="384" height="11" rx="4"/>
}

view Plant() {
  <g transform="translate(810 512)">
    <ellipse class="shadow" cy="68" rx="48" ry="8"/>
    for i, (lean, size) in leaves key i {
      <path
        class="leaf"
        d="M-2 8C-34 -70 -24 -140 0 -180C24 -140 34 -70 2 8z"
        transform="rotate({lean}) scale({size})"
      />
    }
    <path class="pot" d="M-38 -6h76l-9 66q-1 8 -9 8h-40q-8 0 -9 -8z"/>
  </g>
}

view Lamp() {
  <g transform="translate(185 580)">
    <ellipse class="shadow" rx="58" ry="8"/>
    <path class="legs" d="M0 -240v130l-38 110M0 -110l38 110"/>
    <path class="shade" d="M-32 -310h64l18 76h-100z"/>
  </g>
}
