// The column of choices beside the print.
import ../design { cut_to_fit, longest_word, most_pieces, word_of }
import ../drawing/palettes { Palette }
import ../letters/glyph { Spelling, spell }
import ../letters/lettering { Grain, Shape }
import ../rules/inking { ink_count }
import ../studio
import ./commands { hear_key, is_undo_or_redo }
import ./slider { Slider }

// The browser takes minutes to lay out a huge paste. This is room for a full field and as much
// again, at two UTF-16 units a piece, so it turns away nothing that would fit.
const most_units = 4 * most_pieces

pub view WordField() {
  // What's been typed and isn't on the print yet.
  var draft: Text? = none

  // The design may spell the word another way. Showing that in mid-word would move the caret.
  var as_typed = ""

  live word = studio.setting.word
  live typed = @draft else (if word_of(@as_typed) == @word { @as_typed } else { @word })

  // `maxlength` can't count characters, so the limit is kept here. What's new ends at the caret,
  // and that's where it's cut, once any input method has finished with it.
  fn hear(text: Text, event: TextEvent) {
    caret = event.selection?.1 else text.size
    (head, tail) = (text[..caret], text[caret..])
    kept = if event.is_composing { head } else { cut_to_fit(head, tail) }
    if kept != head { Window.place_caret("word", kept) }
    set_draft(kept + tail)
  }

  // A long word takes a moment to lay out, so the print waits for a pause in the typing.
  action set_draft(text: Text) {
    restart if running

    @draft = text
    @as_typed = text
    await sleep(220ms)
    use_draft()
  }

  fn use_draft() {
    if @draft.take() is some(text) { studio.set_word(text) }
  }

  fn finish() {
    use_draft()
    @as_typed = ""
    studio.end(:typing)
  }

  // The field's own Undo would bring back a word without its locks, so the page's takes its place.
  fn pass_on_undo(event: KeyEvent) {
    if not is_undo_or_redo(event) { return }
    finish()
    hear_key(KeyEvent { ..event, in_text_field: false })
  }

  <div class="word">
    <label>
      "Hidden word"
      <input
        id="word"
        maxlength={most_units}
        autocomplete="off"
        spellcheck="false"
        aria-describedby="word-hint"
        value={@typed}
        on.input={hear(value, event)}
        on.compositionend={hear(value, event)}
        on.keydown={pass_on_undo(event)}
        on.keydown.enter={finish()}
        on.blur={finish()}
      />
    </label>
    <Hint spelling={spell(@typed)}/>
  </div>
}

// The spelling is of what's being typed, but it's the print that's shown that may be hard to read.
view Hint(spelling: Spelling) {
  live warnings = warnings_about(spelling, studio.is_hard_to_read)

  <small id="word-hint" role="status" class.warning={not @warnings.is_empty()}>
    if spelling.words.is_empty() {
      {(@warnings + ["Open water. Type a word to hide in it."]).join(" ")}
    } else if @warnings.is_empty() {
      "Up to {longest_word} characters. Lines can break at a space."
    } else {
      {@warnings.join(" ")}
    }
  </small>
}

fn warnings_about(spelling: Spelling, is_hard_to_read: Bool) -> List<Text> {
  var warnings = List<Text>()
  if not spelling.short_of_accents.is_empty() {
    warnings.push("An accent is missing from: {spelling.short_of_accents.join(" ")}.")
  }

  if not spelling.left_out.is_empty() {
    warnings.push("Left out: {spelling.left_out.join(" ")}. Try A to Z, digits, & ! ? or ♥.")
  }

  if is_hard_to_read {
    warnings.push("These letters may be hard to read. Try a finer grain, a wider sheet or a space.")
  }

  warnings
}

pub view InkChoices() {
  <fieldset>
    <legend>"Inks"</legend>
    <div class="swatches">
      for choice in Palette.all {
        <button
          class="plain choice"
          aria-pressed={choice == studio.palette}
          on.click={studio.set_palette(choice)}
        >
          <Swatch palette={choice}/>
          {choice.label}
        </button>
      }
    </div>
    <div class="scale">
      <small>"Word hidden"</small>
      <Slider
        aria-label="How plainly the word shows"
        min="0"
        max="100"
        step="5"
        level={studio.clarity}
        on.slide={studio.set_clarity(value)}
        on.settle={studio.end_gesture()}
      />
      <small>"Plain"</small>
    </div>
  </fieldset>
}

view Swatch(palette: Palette) {
  <svg viewBox="0 0 84 30" aria-hidden="true" fill="none" stroke-width="6">
    <rect width="84" height="30" fill="{palette.paper()}"/>
    for ink in 0..ink_count {
      color = palette.color(ink, ink % 2 == 1, 100)
      <path d="M{14 + 14 * ink} -3q9 9 0 18t0 18" stroke="{color}"/>
    }
  </svg>
}

pub view SheetChoices() {
  <fieldset>
    <legend>"Sheet"</legend>
    <div class="segmented" role="group" aria-label="Shape">
      for shape in Shape.all {
        <button aria-pressed={shape == studio.setting.shape} on.click={studio.set_shape(shape)}>
          {shape.label}
        </button>
      }
    </div>
    <div class="segmented" role="group" aria-label="Grain">
      for grain in Grain.all {
        <button aria-pressed={grain == studio.setting.grain} on.click={studio.set_grain(grain)}>
          {grain.label}
        </button>
      }
    </div>
  </fieldset>
}
