import widgets/toasts
import widgets/tooltips
import ./views/bench { Bench }
import ./views/clicks { hear_press }
import ./views/commands { hear_key }
import ./views/controls { InkChoices, SheetChoices }
import ./views/paper { PaperChoices }
import ./views/tile_choices { TileChoices }
import ./views/word_field { WordField }

view Page() {
  <main class="studio" on.keydown={hear_key(event)} on.pointerdown={hear_press(event)}>
    <header class="masthead">
      <hgroup>
        <h1>"Rivulets"</h1>
        <p>"Water up close, a word from across the room."</p>
      </hgroup>
      <WordField/>
    </header>
    <Bench/>
    <aside class="choices" aria-label="Choices">
      <TileChoices/>
      <InkChoices/>
      <SheetChoices/>
      <PaperChoices/>
    </aside>
    <toasts.ToastList/>
    <tooltips.Tooltips/>
  </main>
}
