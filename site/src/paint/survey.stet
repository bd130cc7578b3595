// The whole course after a run, with its scars and the way that the stone went.
import browser
import ../mineral { Mineral }
import ../run { Run }
import ../surface
import ./pen { fill_circle, fill_polygon, fit, glow, rock_shade, shade, stroke }
import ./terrain { trace_facets }
import ./texture { lightness_of }

const scar_color = "#ff7a3d"

// The canvas has to have the cavern's proportions.
pub fn paint(canvas: HTMLCanvasElement, run: Run) {
  size = fit(canvas)
  pen = canvas.get_context("2d") else return
  cavern = run.cavern
  pen.set_transform(size.x / F64(cavern.width), 0, 0, size.y / F64(cavern.height), 0, 0)
  pixel = F64(cavern.width) / F64(max(canvas.client_width, 1))

  pen.fill_style = color_of(cavern.bedrock)
  pen.fill_rect(0, 0, cavern.width, cavern.height)
  for layer in cavern.layers { fill_polygon(pen, layer.outline, color_of(layer.mineral)) }
  glow(pen, cavern.exit, 300.0, 45, 1.0)

  pen.begin_path()
  for point in run.trail() { pen.line_to(point.x, point.y) }
  stroke(pen, pixel, shade(run.offer.stone, 88.0, opacity: 0.4))
  fill_circle(pen, run.position(), 4.0 * pixel, shade(run.offer.stone, 80.0))

  // A groove would be about a pixel deep, so the scars are drawn larger than life.
  trace_facets(pen, surface.scars(run.world.hill, cavern.untouched_rock()))
  stroke(pen, 9.0 * pixel, "rgb(255 122 61 / 0.25)")
  stroke(pen, 3.0 * pixel, scar_color)
  for streak in run.streaks {
    fill_circle(pen, streak, 1.6 * pixel, shade(run.offer.stone, 78.0))
  }
}

fn color_of(mineral: Mineral?) -> Text {
  mineral.map(solid => rock_shade(solid, 0.72 * lightness_of(solid))) else "#0b0d18"
}
