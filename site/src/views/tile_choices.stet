// The tiles to choose among. Each has a switch, and a slider for how often it's dealt.
import ../drawing/area { units_per_cell }
import ../drawing/outline { Outline }
import ../rules/face { Face, Motif }
import ../rules/mix { most_weight }
import ../rules/square { Square }
import ../rules/tile { Tile }
import ../studio
import ./slider { Slider }

pub view TileChoices() {
  <fieldset>
    <legend>"Tiles " <small class="muted">"and how many of each"</small></legend>
    <div class="motifs">
      for motif in Motif.all {
        <MotifChoice motif={motif}/>
      }
    </div>
    if studio.mix.is_empty() {
      <small class="warning" role="status">"Every tile is off, so twin arcs stand in."</small>
    } else if not studio.mix.can_follow_edges() {
      <small class="warning" role="status">
        "These tiles can't turn along a letter's edge, so twin arcs stand in there."
      </small>
    }
  </fieldset>
}

view MotifChoice(motif: Motif) {
  live weight = studio.mix.weight(motif)

  <div class="motif">
    <button class="plain choice" aria-pressed={@weight > 0} on.click={studio.toggle_motif(motif)}>
      <svg viewBox="0 0 {units_per_cell} {units_per_cell}" aria-hidden="true">
        <path d={sample_of(motif)}/>
      </svg>
      {motif.label}
    </button>
    <Slider
      aria-label="How many: {motif.label}"
      min="0"
      max={most_weight}
      level={@weight}
      on.slide={studio.set_weight(motif, value)}
      on.settle={studio.end_gesture()}
    />
  </div>
}

fn sample_of(motif: Motif) -> Text {
  square = Square { level: 0, column: 0, row: 0 }
  face = Face { motif, turns: 0, connectors: [:both; 4] }
  var path = ""
  for channel in face.channels(Tile { square, meets_smaller: List.filled(4, false) }) {
    path.add(Outline(channel, 1, 0.26).on(square))
  }

  path
}
