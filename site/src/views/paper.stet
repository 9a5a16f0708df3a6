// The paper to print on.
import ../paper/paper { Format }
import ../studio

pub view PaperChoices() {
  <fieldset>
    <legend>"Paper"</legend>
    <div class="segmented formats" role="group" aria-label="Size">
      for format in Format.all {
        <button aria-pressed={format == studio.paper.format} on.click={studio.set_format(format)}>
          {format.label}
        </button>
      }
    </div>
  </fieldset>
}

// Its children are neither seen nor clicked in the margin, or off the paper.
pub view Trimmed(children: view()) {
  live window = studio.placement.window

  <clipPath id="window">
    <rect x={@window.x} y={@window.y} width={@window.width} height={@window.height}/>
  </clipPath>
  <g clip-path="url(#window)">children()</g>
}
