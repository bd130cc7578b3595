// Paints the stone. Everything is clipped to its outline, so not a pixel of it is where it can't
// collide.
import browser
import ../crystal { Crystal }
import ../vector { Vector }
import ./pen { Pen, add_polygon, fill_polygon, glow, hue_of, shade, stroke }

const toward_light = Vector(-0.6, -0.8)

// `outline` and `first_outline` are the stone's, round `hub`.
pub fn paint(pen: Pen, stone: Crystal, hub: Vector, outline: [Vector], first_outline: [Vector]) {
  pen.save()
  fill_polygon(pen, outline, shade(stone.mineral, 70.0))
  pen.clip()

  // The faces are those that the stone was cut with, and they frost over as its corners go.
  pen.global_alpha = 0.45 + 0.55 * stone.bite()
  paint_faces(pen, stone, hub, bends_in(first_outline))
  pen.global_alpha = 1.0
  radius = stone.shortest_spoke()
  glow(pen, hub.plus(toward_light.times(radius * 0.5)), radius, hue_of(stone.mineral), 0.5)

  pen.begin_path()
  add_polygon(pen, outline)
  stroke(pen, 3.0, shade(stone.mineral, 96.0))
  pen.restore()
}

fn paint_faces(pen: Pen, stone: Crystal, hub: Vector, bends: [Vector]) {
  for i, from in bends {
    to = bends[(i + 1) % bends.size]
    light = from.minus(to).unit().turned().dot(toward_light)
    (inner_from, inner_to) = (hub.toward(from, 0.42), hub.toward(to, 0.42))
    fill_polygon(pen, [inner_from, from, to, inner_to], shade(stone.mineral, 66.0 + 22.0 * light))
    stroke(pen, 0.5, shade(stone.mineral, 95.0, opacity: 0.5))
    fill_polygon(pen, [hub, inner_from, inner_to], shade(stone.mineral, 80.0 - 13.0 * light))
  }
}

fn bends_in(outline: [Vector]) -> List<Vector> {
  var bends = List<Vector>()
  for i, point in outline {
    arriving = point.minus(outline[(i + outline.size - 1) % outline.size]).unit()
    leaving = outline[(i + 1) % outline.size].minus(point).unit()
    if arriving.dot(leaving) < 0.999 { bends.push(point) }
  }

  bends
}
