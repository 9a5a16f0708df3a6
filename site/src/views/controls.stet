// The choices of inks and of the sheet, in the column beside the print.
import ../drawing/palettes { Palette }
import ../letters/lettering { Grain, Shape }
import ../rules/inking { ink_count }
import ../studio
import ./slider { Slider }

pub view InkChoices() {
  <fieldset>
    <legend>"Inks"</legend>
    <div class="swatches">
      for choice in Palette.all {
        <button
          class="plain choice"
          aria-pressed={choice == studio.palette}
          on.click={studio.set_palette(choice)}
        >
          <Swatch palette={choice}/>
          {choice.label}
        </button>
      }
    </div>
    <div class="scale">
      <small>"Word hidden"</small>
      <Slider
        aria-label="How plainly the word shows"
        min="0"
        max="100"
        step="5"
        level={studio.clarity}
        on.slide={studio.set_clarity(value)}
        on.settle={studio.end_gesture()}
      />
      <small>"Plain"</small>
    </div>
  </fieldset>
}

view Swatch(palette: Palette) {
  <svg viewBox="0 0 84 30" aria-hidden="true" fill="none" stroke-width="6">
    <rect width="84" height="30" fill="{palette.paper()}"/>
    for ink in 0..ink_count {
      color = palette.color(ink, ink % 2 == 1, 100)
      <path d="M{14 + 14 * ink} -3q9 9 0 18t0 18" stroke="{color}"/>
    }
  </svg>
}

pub view SheetChoices() {
  <fieldset>
    <legend>"Sheet"</legend>
    <div class="segmented" role="group" aria-label="Shape">
      for shape in Shape.all {
        <button aria-pressed={shape == studio.setting.shape} on.click={studio.set_shape(shape)}>
          {shape.label}
        </button>
      }
    </div>
    <div class="segmented" role="group" aria-label="Grain">
      for grain in Grain.all {
        <button aria-pressed={grain == studio.setting.grain} on.click={studio.set_grain(grain)}>
          {grain.label}
        </button>
      }
    </div>
  </fieldset>
}
