import ./drawing/palettes { Palette }
import ./drawing/print { Print }
import ./letters/glyph { spell }
import ./letters/lettering { set_word }
import ./rules/mix { Mix }
import ./rules/pattern { Pattern }
import ./rules/tile { Layout }

var word = "River"

live layout = Layout(set_word(spell(@word).words, :landscape, :medium))
live picture = Print(@layout, Pattern(@layout, Mix {}, 1).streams, Palette.night, 75)

view Page() {
  <main class="flow">
    <label>"Hidden word" <input value={edit @word}/></label>
    <svg
      class="print"
      viewBox="0 0 {@picture.width} {@picture.height}"
      role="img"
      aria-label="The print"
    >
      <rect width="100%" height="100%" fill="{@picture.paper}"/>
      <g class="rivulets">
        for rivulet in @picture.rivulets {
          <path d={rivulet.path} fill="{rivulet.color}"/>
        }
      </g>
    </svg>
  </main>
}
