// Saves the print as a file.
import browser
import icons { Icon }
import widgets/menus
import widgets/toasts
import ../drawing/export { name_for, svg_of }
import ../drawing/pdf { pdf_of }
import ../drawing/placement { Placement }
import ../drawing/print { Print }
import ../drawing/raster { Resolution }
import ../paper/fit { Fit }
import ../studio

pub view SaveMenu() {
  <menus.Menu aria-busy={save_png.running}>
    view label() {
      <Icon name={icons.download}/>
      "Save print"
    }
    resolution = Resolution(studio.fit)
    (width, height) = resolution.size_of(studio.fit.file())
    <menus.MenuItem on.click={save_svg()}>"SVG, one shape per stream"</menus.MenuItem>
    <menus.MenuItem on.click={save_pdf()}>"PDF, for the print shop"</menus.MenuItem>
    <menus.MenuItem on.click={save_png()}>
      "PNG, {width} × {height} pixels"
      if not studio.fit.is_as_sheet { " at {resolution.dpi()} dpi" }
    </menus.MenuItem>
  </menus.Menu>
}

fn save_svg() {
  name = name_for(studio.setting.word)
  svg = svg_of(studio.picture, studio.fit, name)
  Files.download(Files.from_bytes("{name}.svg", "image/svg+xml", svg))
}

fn save_pdf() {
  name = name_for(studio.setting.word)
  pdf = pdf_of(studio.picture, studio.fit)
  Files.download(Files.from_bytes("{name}.pdf", "application/pdf", pdf))
}

action save_png() {
  skip if running

  name = name_for(studio.setting.word)
  if await png_of(studio.picture, studio.fit) is some(png) {
    Files.download(Files.from_bytes("{name}.png", "image/png", png))
  } else {
    toasts.show("This browser couldn't make the PNG. Try the SVG.", kind: :error)
  }
}

fn png_of(picture: Print, fit: Fit) -> List<u8>? {
  resolution = Resolution(fit)
  (width, height) = resolution.size_of(fit.file())
  canvas = OffscreenCanvas(width, height)
  pen = try canvas.get_context("2d")
  pen.fill_style = "{picture.paper}"
  pen.fill_rect(0, 0, width, height)

  Placement { file, water, .. } = Placement(fit)
  pen.scale(F64(width) / file.width, F64(height) / file.height)
  pen.translate(-file.x, -file.y)
  if fit.margin > 0 {
    pen.rect(water.x, water.y, water.width, water.height)
    pen.clip()
  }

  for rivulet in picture.rivulets {
    pen.fill_style = "{rivulet.color}"
    pen.fill(Path2D(rivulet.path))
  }

  blob = await canvas.convert_to_blob(type: "image/png") catch _ { return none }
  png = try await Files.read_bytes(File([blob], "print.png"))

  // "As the sheet" saves just the file that it did before there were papers.
  if fit.is_as_sheet { png } else { resolution.recorded_in(png) }
}
