// What all the painters share.
import browser
import math { tau }
import ../mineral { Mineral }
import ../vector { Vector }

pub type Pen = CanvasRenderingContext2D

// A hue, and a saturation in percent. style.css has the same hues.
table tint(mineral: Mineral) -> (Int, Int) {
  :talc     => (135, 26)
  :calcite  => (38, 58)
  :fluorite => (276, 78)
  :quartz   => (212, 36)
  :topaz    => (344, 37)
}

// A mineral's color, at a lightness from 0 to 100.
pub fn shade(mineral: Mineral, lightness: F64, opacity: F64 = 1.0) -> Text {
  (hue, saturation) = tint(mineral)
  "hsl({hue} {saturation}% {lightness.round()}% / {opacity.round_to(2)})"
}

// Its color as rock. A fluorite stone is as vivid as a cut face, so that rock has to be duller.
pub fn rock_shade(mineral: Mineral, lightness: F64) -> Text {
  if mineral != :fluorite { return shade(mineral, lightness) }
  "hsl({hue_of(mineral)} 36% {lightness.round()}%)"
}

// A number from 0 to 1 that looks random, but is always the same for the same place.
pub fn noise(x: Int, y: Int) -> F64 {
  ((F64(x) * 12.9898 + F64(y) * 78.233).sin() * 43758.5453).floor_mod(1.0)
}

pub fn add_polygon(pen: Pen, points: [Vector]) {
  pen.move_to(points[0].x, points[0].y)
  for point in points[1..] { pen.line_to(point.x, point.y) }
  pen.line_to(points[0].x, points[0].y)
}

pub fn fill_polygon(pen: Pen, points: [Vector], color: Str) {
  pen.begin_path()
  add_polygon(pen, points)
  pen.fill_style = color
  pen.fill()
}

pub fn fill_circle(pen: Pen, center: Vector, radius: F64, color: Str) {
  pen.begin_path()
  pen.arc(center.x, center.y, radius, 0, tau)
  pen.fill_style = color
  pen.fill()
}

// Strokes the current path.
pub fn stroke(pen: Pen, width: F64, color: Str) {
  pen.line_cap = :round
  pen.line_join = :round
  pen.line_width = width
  pen.stroke_style = color
  pen.stroke()
}

// A light that fades out at `radius`.
pub fn glow(pen: Pen, center: Vector, radius: F64, hue: Int, opacity: F64) {
  light = pen.create_radial_gradient(center.x, center.y, 0, center.x, center.y, radius)
  light.add_color_stop(0, "hsl({hue} 90% 75% / {opacity})")
  light.add_color_stop(0.35, "hsl({hue} 90% 65% / {opacity * 0.35})")
  light.add_color_stop(1, "hsl({hue} 90% 60% / 0)")
  pen.fill_style = light
  pen.fill_rect(center.x - radius, center.y - radius, 2.0 * radius, 2.0 * radius)
}

pub fn hue_of(mineral: Mineral) -> Int { tint(mineral).0 }

// Gives a canvas a pixel for each of the screen's, up to two for each CSS pixel.
pub fn fit(canvas: HTMLCanvasElement) -> Vector {
  density = min(window.device_pixel_ratio, 2.0)
  width = (F64(canvas.client_width) * density).to_int_clamped(1, 8192)
  height = (F64(canvas.client_height) * density).to_int_clamped(1, 8192)
  if canvas.width != width { canvas.width = width }
  if canvas.height != height { canvas.height = height }
  Vector(F64(width), F64(height))
}

// Paints a still picture whenever its canvas is wiped, which is by a new size or by the browser
// restarting its graphics.
pub fn keep_painted(canvas: HTMLCanvasElement, paint: later nonblocking fn()) {
  ResizeObserver(_ => paint()).observe(canvas)
  canvas.on_contextrestored(_ => paint())
}
