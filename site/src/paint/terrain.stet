// Paints the rock as it is now, with its cut faces marked. The air is left blank.
import browser
import ../mineral { Mineral }
import ../rock { Rock, spacing }
import ../surface { Cells, Facet, all_corners }
import ../vector { Vector }
import ./pen { Pen, add_polygon, hue_of, rock_shade, shade, stroke }
import ./texture

// How far into the rock the light from a cave seems to soak, in millimeters.
pub const glow_depth = 18.0

// How far into the rock a cut face is marked.
pub const mark_depth = 8.0

// The cells have to be blank to begin with, since each pass is masked by the ones before it.
pub fn paint(pen: Pen, hill: Rock, untouched: Rock, cells: Cells) {
  paint_minerals(pen, hill, untouched, cells)
  paint_rim(pen, hill, untouched, cells)
}

// Each mineral is painted together with all the harder ones, which then cover their own parts. That
// leaves no hairline cracks between them.
fn paint_minerals(pen: Pen, hill: Rock, untouched: Rock, cells: Cells) {
  for mineral in minerals_in(hill, cells) {
    pen.save()
    trace_solid(pen, hill, cells, mineral)
    pen.clip()
    pen.fill_style = rock_shade(mineral, texture.lightness_of(mineral))
    pen.fill()
    texture.paint(pen, mineral, corner(cells.left, cells.top), corner(cells.right, cells.bottom))
    border = surface.facets(hill, cells, softest: mineral)
    trace_facets(pen, border)
    stroke(pen, 4.0, shade(mineral, 16.0, opacity: 0.6))

    // A face that has only been uncovered was already part of its mineral's border.
    first_border = surface.facets(untouched, cells, softest: mineral)
    cut = border.filter(facet => facet.mineral(hill) == mineral and not first_border.has(facet))
    mark_cut(pen, cut, mineral)
    pen.restore()
  }
}

// A cut face has a vivid band of its own mineral's hue, scored across so that it needn't be told by
// color alone.
fn mark_cut(pen: Pen, facets: [Facet], mineral: Mineral) {
  trace_facets(pen, facets)
  stroke(pen, 2.0 * mark_depth, "hsl({hue_of(mineral)} 88% 60%)")
  pen.begin_path()
  for facet in facets {
    middle = facet.from.at.toward(facet.to.at, 0.5)
    end = middle.minus(facet.normal().times(mark_depth - 1.0))
    pen.move_to(middle.x, middle.y)
    pen.line_to(end.x, end.y)
  }

  stroke(pen, 1.0, shade(mineral, 20.0, opacity: 0.7))
}

fn paint_rim(pen: Pen, hill: Rock, untouched: Rock, cells: Cells) {
  facets = surface.facets(hill, cells)
  pen.global_composite_operation = :source_atop
  trace_facets(pen, surface.facets(untouched, cells))
  for share in [0.9, 1.8] { stroke(pen, share * glow_depth, "rgb(255 255 255 / 0.09)") }

  for mineral in Mineral.all {
    trace_facets(pen, facets.filter(facet => facet.mineral(hill) == mineral))
    stroke(pen, 4.0, shade(mineral, 84.0))
  }

  pen.global_composite_operation = :source_over
}

fn minerals_in(hill: Rock, cells: Cells) -> List<Mineral> {
  var found = List<Mineral>()
  for row in cells.top..=cells.bottom {
    for column in cells.left..=cells.right {
      if hill.grains[hill.grain_at(column, row)] is some(mineral) and not found.has(mineral) {
        found.push(mineral)
      }
    }
  }

  found.sorted_by(mineral => mineral.hardness)
}

// Makes a path of all the rock that's at least as hard as `softest`.
pub fn trace_solid(pen: Pen, hill: Rock, cells: Cells, softest: Mineral) {
  pen.begin_path()
  for row in cells.top..cells.bottom {
    // A run of whole cells is one rectangle.
    var run_start = cells.left
    for column in cells.left..=cells.right {
      solid: u8 = if column < cells.right {
        surface.solid_corners(hill, column, row, softest)
      } else {
        0
      }

      if solid == all_corners { continue }
      if column > run_start {
        pen.rect(run_start * spacing, row * spacing, (column - run_start) * spacing, spacing)
      }

      if solid != 0 {
        add_polygon(pen, surface.solid_part(hill, column, row, solid))
      }

      run_start = column + 1
    }
  }
}

pub fn trace_facets(pen: Pen, facets: [Facet]) {
  pen.begin_path()
  for facet in facets {
    pen.move_to(facet.from.at.x, facet.from.at.y)
    pen.line_to(facet.to.at.x, facet.to.at.y)
  }
}

fn corner(column: Int, row: Int) -> Vector { Vector(F64(column * spacing), F64(row * spacing)) }
