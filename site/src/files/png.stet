// The print as a PNG, which the browser paints.
import browser
import ../drawing/placement { Placement }
import ../drawing/print { Print }
import ./plan { Plan }

// It's none if the browser can't make it.
pub fn png_of(picture: Print, plan: Plan) -> List<u8>? {
  (width, height) = plan.pixels
  canvas = OffscreenCanvas(width, height)
  pen = try canvas.get_context("2d")
  pen.fill_style = "{picture.paper}"
  pen.fill_rect(0, 0, width, height)

  Placement { file, water, .. } = Placement(plan.fit)
  pen.scale(F64(width) / file.width, F64(height) / file.height)
  pen.translate(-file.x, -file.y)
  if plan.fit.margin > 0 {
    pen.rect(water.x, water.y, water.width, water.height)
    pen.clip()
  }

  for rivulet in picture.rivulets {
    pen.fill_style = "{rivulet.color}"
    pen.fill(Path2D(rivulet.path))
  }

  blob = await canvas.convert_to_blob(type: "image/png") catch _ { return none }
  png = try await Files.read_bytes(File([blob], "print.png"))
  if plan.resolution is some(resolution) { resolution.recorded_in(png) } else { png }
}
