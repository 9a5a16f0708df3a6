// The field for the hidden word, and the hint under it.
import ../letters/glyph { Spelling, spell }
import ../studio
import ../word { cut_to_fit, longest_word, most_utf16_units, word_of }
import ./commands { pass_on_undo }

// What's been typed since she last pressed Enter or left the field.
type Entry = nothing | waiting(Text) | on_print(Text)

pub view WordField() {
  var entry = Entry.nothing

  live text = match @entry {
    :waiting(typed) => typed
    // The design may spell the word another way. Showing that in mid-word would move the caret.
    :on_print(typed) if word_of(typed) == studio.setting.word => typed
    else => studio.setting.word
  }

  // `maxlength` can't count characters, so the limit is kept here. What's new ends at the caret,
  // and that's where it's cut, once any input method has finished with it.
  fn hear(typed: Text, event: TextEvent) {
    caret = event.selection?.1 else typed.size
    (head, tail) = (typed[..caret], typed[caret..])
    kept = if event.is_composing { head } else { cut_to_fit(head, tail) }
    if kept != head { Window.place_caret("word", kept) }
    wait_for_pause(kept + tail)
  }

  // A long word takes a moment to lay out, so the print waits for a pause in the typing.
  action wait_for_pause(typed: Text) {
    restart if running

    @entry = :waiting(typed)
    await sleep(220ms)
    put_on_print()
  }

  fn put_on_print() {
    :waiting(typed) = @entry else return
    @entry = :on_print(typed)
    studio.set_word(typed)
  }

  // Returns whether the entry was taken, which a word always is.
  fn finish() -> Bool {
    put_on_print()
    @entry = :nothing
    studio.end(:typing)
    true
  }

  <div class="word">
    <label>
      "Hidden word"
      <input
        id="word"
        maxlength={most_utf16_units}
        autocomplete="off"
        spellcheck="false"
        aria-describedby="word-hint"
        value={@text}
        on.input={hear(value, event)}
        on.compositionend={hear(value, event)}
        on.keydown={pass_on_undo(event, () => finish())}
        on.keydown.enter={_ = finish()}
        on.blur={_ = finish()}
      />
    </label>
    <Hint spelling={spell(@text)}/>
  </div>
}

// The spelling is of what's being typed, but it's the print that's shown that may be hard to read.
view Hint(spelling: Spelling) {
  live warnings = warnings_about(spelling, studio.is_hard_to_read)

  <small id="word-hint" role="status" class.warning={not @warnings.is_empty()}>
    if spelling.words.is_empty() {
      {(@warnings + ["Open water. Type a word to hide in it."]).join(" ")}
    } else if @warnings.is_empty() {
      "Up to {word.longest_word} characters. Lines can break at a space."
    } else {
      {@warnings.join(" ")}
    }
  </small>
}

fn warnings_about(spelling: Spelling, is_hard_to_read: Bool) -> List<Text> {
  var warnings = List<Text>()
  if not spelling.short_of_accents.is_empty() {
    warnings.push("An accent is missing from: {spelling.short_of_accents.join(" ")}.")
  }

  if not spelling.left_out.is_empty() {
    warnings.push("Left out: {spelling.left_out.join(" ")}. Try A to Z, digits, & ! ? or ♥.")
  }

  if is_hard_to_read {
    warnings.push("These letters may be hard to read. Try a finer grain, a wider sheet or a space.")
  }

  warnings
}
