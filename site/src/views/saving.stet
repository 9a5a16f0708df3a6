// Saves the print as a file.
import browser
import icons { Icon }
import widgets/menus
import widgets/toasts
import ../drawing/export { long_side_pixels, name_for, scaled_size, svg_of }
import ../drawing/print { Print }
import ../studio

pub view SaveMenu() {
  <menus.Menu aria-busy={save_png.running}>
    view label() {
      <Icon name={icons.download}/>
      "Save print"
    }
    (width, height) = scaled_size(studio.picture, long_side_pixels)
    <menus.MenuItem on.click={save_svg()}>"SVG, one shape per stream"</menus.MenuItem>
    <menus.MenuItem on.click={save_png()}>"PNG, {width} × {height} pixels"</menus.MenuItem>
  </menus.Menu>
}

fn save_svg() {
  name = name_for(studio.setting.word)
  svg = svg_of(studio.picture, studio.fit, name)
  Files.download(Files.from_bytes("{name}.svg", "image/svg+xml", svg))
}

action save_png() {
  skip if running

  name = name_for(studio.setting.word)
  if await png_of(studio.picture) is some(png) {
    Files.download(File([png], "{name}.png", type: "image/png"))
  } else {
    toasts.show("This browser couldn't make the PNG. Try the SVG.", kind: :error)
  }
}

fn png_of(picture: Print) -> Blob? {
  (width, height) = scaled_size(picture, long_side_pixels)
  canvas = OffscreenCanvas(width, height)
  pen = try canvas.get_context("2d")
  pen.fill_style = "{picture.paper}"
  pen.fill_rect(0, 0, width, height)
  scale = F64(width) / F64(picture.width)
  pen.scale(scale, scale)
  for rivulet in picture.rivulets {
    pen.fill_style = "{rivulet.color}"
    pen.fill(Path2D(rivulet.path))
  }

  await canvas.convert_to_blob(type: "image/png") catch _ { return none }
}
