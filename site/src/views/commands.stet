// The buttons above the print, and their keys.
import icons { Icon }
import widgets/shortcuts { Command }
import ../studio

type Order = reshuffle | undo | redo

const commands = [
  Command { id: Order.reshuffle, label: "Reshuffle", keys: "r" },
  Command { id: Order.undo, label: "Undo", keys: "mod+z" },
  Command { id: Order.redo, label: "Redo", keys: "mod+shift+z" },
]

var listener = shortcuts.Listener()

pub fn hear_key(event: KeyEvent) {
  order = @listener.press(event, commands) else return
  match order {
    :reshuffle => studio.reshuffle()
    :undo => studio.step_back()
    :redo => studio.step_forward()
  }
}

// In a text field, the page's Undo and Redo take the place of the field's own, which would bring
// back a word without its locks. What's typed is entered first, and the key goes no further if
// `enter` says that it was refused.
pub fn pass_on_undo(event: KeyEvent, enter: fn() -> Bool) {
  if not is_undo_or_redo(event) { return }
  event.prevent_default()
  if enter() { hear_key(KeyEvent { ..event, in_text_field: false }) }
}

fn is_undo_or_redo(event: KeyEvent) -> Bool {
  commands.any(it => it.id is :undo | :redo and it.keys == shortcuts.keys_of(event))
}

pub view Commands() {
  <button
    class="ghost icon"
    aria-label="Undo"
    data-tip="Undo"
    disabled={not studio.can_undo}
    on.click={studio.step_back()}
  >
    <Icon name={icons.undo_2}/>
  </button>
  <button
    class="ghost icon"
    aria-label="Redo"
    data-tip="Redo"
    disabled={not studio.can_redo}
    on.click={studio.step_forward()}
  >
    <Icon name={icons.redo_2}/>
  </button>
  <button
    class="primary"
    data-tip="Deal again, around the locked streams"
    data-tip-keys="R"
    on.click={studio.reshuffle()}
  >
    <Icon name={icons.shuffle}/>"Reshuffle"
  </button>
}
