import widgets/toasts
import widgets/tooltips
import ./views/commands { Commands, hear_key }
import ./views/controls { InkChoices, SheetChoices, WordField }
import ./views/saving { SaveMenu }
import ./views/sheet { CloseUp }
import ./views/shelf { Shelf }
import ./views/tile_choices { TileChoices }

view Page() {
  <main class="studio" on.keydown={hear_key(event)}>
    <header class="masthead">
      <hgroup>
        <h1>"Rivulets"</h1>
        <p>"Water up close, a word from across the room."</p>
      </hgroup>
      <WordField/>
    </header>
    <section class="bench" aria-label="Print">
      <div class="tools">
        <Commands/>
        <SaveMenu/>
      </div>
      <div class="stage"><CloseUp/></div>
      <Shelf/>
    </section>
    <aside class="choices" aria-label="Choices">
      <TileChoices/>
      <InkChoices/>
      <SheetChoices/>
    </aside>
    <toasts.ToastList/>
    <tooltips.Tooltips/>
  </main>
}
