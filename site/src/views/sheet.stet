// The print, up close.
import extra/zoomable { Zoomable }
import ../studio

pub view CloseUp() {
  <Zoomable label="The print, up close" fills={true} wheel_zooms={true}>
    <svg
      class="print"
      viewBox="0 0 {studio.picture.width} {studio.picture.height}"
      role="img"
      aria-label="Winding streams that hide “{studio.setting.word}”"
    >
      <Rivulets/>
    </svg>
  </Zoomable>
}

pub view Rivulets() {
  <rect width={studio.picture.width} height={studio.picture.height} fill="{studio.picture.paper}"/>
  <g class="rivulets">
    for i, rivulet in studio.picture.rivulets key i {
      <path d={rivulet.path} fill="{rivulet.color}"/>
    }
  </g>
}
