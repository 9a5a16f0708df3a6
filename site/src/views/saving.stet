// The menu that saves the print as a file.
import icons { Icon }
import widgets/menus
import widgets/toasts
import ../files/name { name_for }
import ../files/pdf { pdf_of }
import ../files/plan { Plan }
import ../files/png { png_of }
import ../files/svg { svg_of }
import ../studio

live plan = Plan(studio.fit)

pub view SaveMenu() {
  <menus.Menu aria-busy={save_png.running}>
    view label() {
      <Icon name={icons.download}/>
      "Save print"
    }
    (width, height) = @plan.pixels
    <menus.MenuItem on.click={save_svg()}>"SVG, one shape per stream"</menus.MenuItem>
    <menus.MenuItem on.click={save_pdf()}>"PDF, for the print shop"</menus.MenuItem>
    <menus.MenuItem on.click={save_png()}>
      "PNG, {width} × {height} pixels"
      if @plan.resolution is some(resolution) { " at {resolution.dpi()} dpi" }
    </menus.MenuItem>
  </menus.Menu>
}

fn save_svg() {
  name = name_for(studio.setting.word)
  svg = svg_of(studio.picture, @plan, name)
  Files.download(Files.from_bytes("{name}.svg", "image/svg+xml", svg))
}

fn save_pdf() {
  name = name_for(studio.setting.word)
  pdf = pdf_of(studio.picture, studio.fit)
  Files.download(Files.from_bytes("{name}.pdf", "application/pdf", pdf))
}

action save_png() {
  skip if running

  name = name_for(studio.setting.word)
  if await png_of(studio.picture, @plan) is some(png) {
    Files.download(Files.from_bytes("{name}.png", "image/png", png))
  } else {
    toasts.show("This browser couldn't make the PNG. Try the SVG.", kind: :error)
  }
}
