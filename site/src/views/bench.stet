// The print, the ways of looking at it, and the buttons that act on it.
import widgets/tabs
import ./commands { Commands }
import ./saving { SaveMenu }
import ./sheet { CloseUp }
import ./shelf { Shelf }
import ./tiles { Census }

table Vantage | label: Str {
  close | "Up close"
  tiles | "Tiles"
}

pub view Bench() {
  var vantage = Vantage.close

  <section class="bench" aria-label="Print">
    <div class="tools">
      <tabs.Tabs id="vantage" aria-label="View" items={Vantage.all} selected={@vantage} on.select={@vantage = value}>
        view label(item) { {item.label} }
      </tabs.Tabs>
      <div class="row">
        <Commands/>
        <SaveMenu/>
      </div>
    </div>
    <tabs.Panel id="vantage" class="stage">
      <CloseUp shows_seams={@vantage == :tiles}/>
    </tabs.Panel>
    if @vantage == :tiles { <Census/> } else { <Shelf/> }
  </section>
}
