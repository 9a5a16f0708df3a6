// The paper to print on.
import ../letters/glyph { spell }
import ../paper/paper { Format, Measure, as_sheet_mm }
import ../studio
import ./commands { pass_on_undo }

pub view PaperChoices() {
  // The field whose last entry was turned down.
  var refused: Measure? = none

  task forget_refusal {
    restart on studio.paper

    @refused = none
  }

  <fieldset>
    <legend>"Paper"</legend>
    <div class="segmented formats" role="group" aria-label="Size">
      for format in Format.all {
        <button aria-pressed={format == studio.paper.format} on.click={studio.set_format(format)}>
          {format.label}
        </button>
      }
    </div>
    // It's above the fields, so that it's in sight when they're at the foot of the window.
    <small id="paper-hint" role="status" class={if @refused is none { "muted" } else { "warning" }}>
      if @refused is some(measure) {
        (least, most) = studio.paper.range(measure)
        "{measure.label} takes whole millimeters, from {least} to {most}."
      } else if studio.paper.format == :as_sheet {
        "{as_sheet_mm} mm long, with no margin or bleed."
      } else {
        "In millimeters. The bleed is cut off after printing."
      }
    </small>
    <div class="lengths">
      for measure in Measure.all {
        if studio.paper.format == :own or measure is :margin | :bleed {
          <LengthField measure={measure} on.enter={@refused = if value { none } else { measure }}/>
        }
      }
    </div>
  </fieldset>
}

// A length waits for Enter, or a width of 1000 would lower the margin on its way through 100.
// `on.enter` hears whether it was taken.
view LengthField(measure: Measure, on.enter: Bool) {
  var draft: Text? = none

  fn finish() -> Bool {
    typed = @draft.take() else return true
    is_taken = studio.set_length(measure, typed)
    on.enter(is_taken)
    is_taken
  }

  <label>
    {measure.label}
    <input
      inputmode="numeric"
      autocomplete="off"
      aria-describedby="paper-hint"
      disabled={studio.paper.format == :as_sheet}
      value={@draft else "{studio.paper.length(measure)}"}
      on.input={@draft = value}
      on.keydown={pass_on_undo(event, () => finish())}
      on.keydown.enter={_ = finish()}
      on.blur={_ = finish()}
    />
  </label>
}

// It goes under the print, since a new word or shape can bring a warning too.
pub view FitNote() {
  live has_letters = not spell(studio.setting.word).words.is_empty()

  <p id="fit-note" role="status">
    if @has_letters and not studio.fit.is_as_sheet {
      <span class="muted">"The smallest tiles are {studio.fit.cell_mm()} mm wide."</span>
      if studio.fit.is_too_fine() {
        <span class="warning">
          " This may be too fine to print. Try larger paper or a coarser grain."
        </span>
      }
    }
    if studio.fit.stops_short {
      <span class="warning">
        " The water stops short, to keep the word whole. Try another shape."
      </span>
    }
  </p>
}

// Its children are neither seen nor clicked in the margin, or off the paper.
pub view Trimmed(children: view()) {
  live window = studio.placement.window

  <clipPath id="window">
    <rect x={@window.x} y={@window.y} width={@window.width} height={@window.height}/>
  </clipPath>
  <g clip-path="url(#window)">children()</g>
}
