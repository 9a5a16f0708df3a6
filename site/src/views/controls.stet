// The column of choices beside the print.
import ../design { longest_word, room_for }
import ../drawing/palettes { Palette }
import ../letters/glyph { Spelling, spell }
import ../letters/lettering { Grain, Shape }
import ../rules/inking { ink_count }
import ../studio
import ./commands { hear_key, is_undo_or_redo }
import ./slider { Slider }

pub view WordField() {
  // What's been typed and isn't on the print yet.
  var draft: Text? = none

  // What a key or a paste is about to add. The field makes room for its accents before taking it.
  var arriving = ""

  live typed = @draft else studio.setting.word

  // A long word takes a moment to lay out, so the print waits for a pause in the typing.
  action hear(text: Text) {
    restart if running

    @draft = text
    await sleep(220ms)
    use_draft()
  }

  fn use_draft() {
    if @draft.take() is some(word) { studio.set_word(word) }
  }

  fn finish() {
    use_draft()
    studio.end_typing()
  }

  // The field's own Undo would bring back a word without its locks, so the page's takes its place.
  fn pass_on_undo(event: KeyEvent) {
    if not is_undo_or_redo(event) { return }
    finish()
    hear_key(KeyEvent { ..event, in_text_field: false })
  }

  <div class="word">
    <label>
      "Hidden word"
      <input
        maxlength={room_for(@typed + @arriving)}
        autocomplete="off"
        spellcheck="false"
        aria-describedby="word-hint"
        value={@typed}
        on.beforeinput={@arriving = event.text}
        on.paste={@arriving = event.text}
        on.input={hear(value)}
        on.keydown={pass_on_undo(event)}
        on.keydown.enter={finish()}
        on.blur={finish()}
      />
    </label>
    <Hint spelling={spell(@typed)}/>
  </div>
}

// The spelling is of what's being typed, but it's the print that's shown that may be hard to read.
view Hint(spelling: Spelling) {
  live warnings = warnings_about(spelling, studio.is_hard_to_read)

  <small id="word-hint" role="status" class.warning={not @warnings.is_empty()}>
    if spelling.words.is_empty() {
      {(@warnings + ["Open water. Type a word to hide in it."]).join(" ")}
    } else if @warnings.is_empty() {
      "Up to {longest_word} characters. Lines can break at a space."
    } else {
      {@warnings.join(" ")}
    }
  </small>
}

fn warnings_about(spelling: Spelling, is_hard_to_read: Bool) -> List<Text> {
  var warnings = List<Text>()
  if not spelling.short_of_accents.is_empty() {
    warnings.push("An accent is missing from: {spelling.short_of_accents.join(" ")}.")
  }

  if not spelling.left_out.is_empty() {
    warnings.push("Left out: {spelling.left_out.join(" ")}. Try Latin letters, digits, & ! ? or ♥.")
  }

  if is_hard_to_read {
    warnings.push("These letters may be hard to read. Try a finer grain, a wider sheet or a space.")
  }

  warnings
}

pub view InkChoices() {
  <fieldset>
    <legend>"Inks"</legend>
    <div class="swatches">
      for choice in Palette.all {
        <button
          class="plain choice"
          aria-pressed={choice == studio.palette}
          on.click={studio.set_palette(choice)}
        >
          <Swatch palette={choice}/>
          {choice.label}
        </button>
      }
    </div>
    <div class="scale">
      <small>"Word hidden"</small>
      <Slider
        aria-label="How plainly the word shows"
        min="0"
        max="100"
        step="5"
        level={studio.clarity}
        on.slide={studio.set_clarity(value)}
        on.settle={studio.end_gesture()}
      />
      <small>"Plain"</small>
    </div>
  </fieldset>
}

view Swatch(palette: Palette) {
  <svg viewBox="0 0 84 30" aria-hidden="true" fill="none" stroke-width="6">
    <rect width="84" height="30" fill="{palette.paper()}"/>
    for ink in 0..ink_count {
      color = palette.color(ink, ink % 2 == 1, 100)
      <path d="M{14 + 14 * ink} -3q9 9 0 18t0 18" stroke="{color}"/>
    }
  </svg>
}

pub view SheetChoices() {
  <fieldset>
    <legend>"Sheet"</legend>
    <div class="segmented" role="group" aria-label="Shape">
      for shape in Shape.all {
        <button aria-pressed={shape == studio.setting.shape} on.click={studio.set_shape(shape)}>
          {shape.label}
        </button>
      }
    </div>
    <div class="segmented" role="group" aria-label="Grain">
      for grain in Grain.all {
        <button aria-pressed={grain == studio.setting.grain} on.click={studio.set_grain(grain)}>
          {grain.label}
        </button>
      }
    </div>
  </fieldset>
}
