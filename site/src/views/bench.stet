// The print, the ways of looking at it, and the buttons that act on it.
import widgets/tabs
import ../studio
import ./commands { Commands }
import ./paper { FitNote }
import ./room { Room }
import ./saving { SaveMenu }
import ./sheet { CloseUp }
import ./shelf { Shelf }
import ./tiles { Census }
import ./turning { TurnSwitch }

table Vantage | label: Str {
  close       | "Up close"
  tiles       | "Tiles"
  room        | "Across the room"
}

pub view Bench() {
  var vantage = Vantage.close
  var is_turning = false

  fn look_from(next: Vantage) {
    @vantage = next
    studio.point_at(none)
  }

  <section class="bench" aria-label="Print">
    <div class="tools">
      <tabs.Tabs
        id="vantage"
        aria-label="View"
        items={Vantage.all}
        selected={@vantage}
        on.select={look_from(value)}
      >
        view label(item) { {item.label} }
      </tabs.Tabs>
      <div class="row">
        <Commands/>
        <SaveMenu/>
      </div>
    </div>
    <tabs.Panel id="vantage" class="stage">
      if @vantage == :room {
        <Room/>
      } else {
        <CloseUp shows_seams={@vantage == :tiles} turns_tiles={@vantage == :tiles and @is_turning}/>
      }
    </tabs.Panel>
    <div>
      <FitNote/>
      match @vantage {
        :close => <Shelf/>
        :tiles => {
          <TurnSwitch is_on={edit @is_turning}/>
          <Census/>
        }
        :room => <p class="advice muted">
          "Can you read it from here? If not, move the slider under Inks toward Plain."
        </p>
      }
    </div>
  </section>
}
