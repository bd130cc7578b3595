// A still picture of a stone, inside its first outline. The finish shows the worn stone, and the
// choice shows fresh ones, which fill theirs.
import browser
import ../crystal { Crystal }
import ../vector { Vector }
import ./gem
import ./pen { fill_polygon, fit, shade, stroke }

// The picture is this many millimeters across.
const frame_mm = 116.0

pub fn paint(canvas: HTMLCanvasElement, stone: Crystal) {
  size = fit(canvas)
  pen = canvas.get_context("2d") else return
  scale = min(size.x, size.y) / frame_mm
  pen.reset_transform()
  pen.clear_rect(0, 0, size.x, size.y)
  pen.set_transform(scale, 0, 0, scale, size.x / 2.0, size.y / 2.0)

  hub = Vector {}
  first_outline = stone.first_outline(hub, 0.0)
  fill_polygon(pen, first_outline, shade(stone.mineral, 65.0, opacity: 0.2))
  pen.set_line_dash([1.6, 1.6])
  stroke(pen, 0.6, shade(stone.mineral, 85.0))
  pen.set_line_dash(List<F64>())
  gem.paint(pen, stone, hub, stone.outline(hub, 0.0), first_outline)
}
