// The seams between the tiles, drawn over the print, and a count of each size.
import ../drawing/seams { connectors_of, seams_of }
import ../rules/square { top_level, width_at }
import ../studio

live connectors = connectors_of(studio.layout.tiles)

pub view Seams() {
  <g class="overlay">
    <rect
      width={studio.picture.width}
      height={studio.picture.height}
      fill="{studio.picture.paper}"
      opacity="0.35"
    />
    <path class="seams" d={seams_of(studio.layout.tiles)}/>
    <path class="connectors" d={@connectors.join("")}/>
  </g>
}

pub view Census() {
  <div class="census">
    <p class="muted">
      "A tile splits only for a letter's edge, or to stay within one size of its neighbors."
    </p>
    <dl>
      for level in reverse 0..=top_level {
        <div>
          <dt>"{width_at(level)} × {width_at(level)} tiles"</dt>
          <dd>
            <span class="sample" style.width="{width_at(level) * 4}px"></span>
            {studio.layout.tiles.count(tile => tile.square.level == level).with_commas()}
          </dd>
        </div>
      }
      <div>
        <dt>"Connectors"</dt>
        <dd><span class="dash"></span>{@connectors.size.with_commas()}</dd>
      </div>
    </dl>
  </div>
}
