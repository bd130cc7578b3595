// The rock is slow to paint and seldom changes, so it's kept as square pictures. One is painted
// when it comes into view, and patched when it's carved.
import browser
import ../rock { Rock, spacing }
import ../surface { Cells }
import ../vector { Vector }
import ./pen { Pen }
import ./terrain

pub const tile_mm = 160.0

// Carving a grain changes the picture this many millimeters around it: as far as its arms reach,
// the mark behind them, and a blurred edge.
const carved_reach = F64(spacing) + terrain.mark_depth + 1.0

// `carved` has the places where the rock has changed since the tile was painted.
type Tile { canvas: HTMLCanvasElement, corner: Vector, carved: List<Vector> = [] }

pub type Tiles { untouched: Rock, painted: Map<(Int, Int), Tile> = Map() }

pub fn Tiles.new(take untouched: Rock) -> Tiles { Tiles { untouched } }

pub fn Tiles.discard(edit self) { @painted.clear() }

pub fn Tiles.mark_carved(edit self, grain: Int) {
  point = @untouched.center_of(grain)
  for row in tile_at(point.y - carved_reach)..=tile_at(point.y + carved_reach) {
    for column in tile_at(point.x - carved_reach)..=tile_at(point.x + carved_reach) {
      if edit @painted.get((column, row)) is some(tile) { tile.carved.push(point) }
    }
  }
}

// Draws the rock between two corners. `pixels` is a tile's size on the screen.
pub fn Tiles.draw(edit self, pen: Pen, hill: Rock, from: Vector, to: Vector, pixels: Int) {
  (left, top, right, bottom) = (tile_at(from.x), tile_at(from.y), tile_at(to.x), tile_at(to.y))
  @painted.retain((place, tile) => {
    is_near = left - 1 <= place.0 <= right + 1 and top - 1 <= place.1 <= bottom + 1
    is_near and tile.canvas.width == pixels
  })

  for row in top..=bottom {
    for column in left..=right {
      corner = Vector(F64(column), F64(row)).times(tile_mm)
      if not @painted.has((column, row)) {
        @painted[(column, row)] = Tile(hill, @untouched, corner, pixels)
      }

      edit tile = @painted[(column, row)]
      tile.catch_up(hill, @untouched)
      pen.draw_image(tile.canvas, corner.x, corner.y, tile_mm, tile_mm)
    }
  }
}

fn Tile.new(hill: Rock, untouched: Rock, corner: Vector, pixels: Int) -> Tile {
  canvas = document.create_element("canvas")
  canvas.width = pixels
  canvas.height = pixels
  tile = Tile { canvas, corner }
  tile.paint(hill, untouched, corner.plus(Vector(tile_mm, tile_mm).times(0.5)), tile_mm / 2.0)
  tile
}

fn Tile.catch_up(edit self, hill: Rock, untouched: Rock) {
  if @carved.is_empty() { return }
  center = @carved[0].toward(@carved[@carved.size - 1], 0.5)
  spread = @carved.map(point => point.distance(center)).max() else 0.0
  @paint(hill, untouched, center, spread + carved_reach)
  @carved.clear()
}

// Paints a square of the tile afresh. It's cut on whole pixels, so that its edges don't show.
fn Tile.paint(self, hill: Rock, untouched: Rock, center: Vector, reach: F64) {
  pen = @canvas.get_context("2d") else return
  scale = F64(@canvas.width) / tile_mm
  from = center.minus(@corner).minus(Vector(reach, reach)).times(scale)
  side = (2.0 * reach * scale).ceil() + 1.0
  pen.save()
  pen.begin_path()
  pen.rect(from.x.floor(), from.y.floor(), side, side)
  pen.clip()
  pen.clear_rect(0, 0, @canvas.width, @canvas.height)
  pen.set_transform(scale, 0, 0, scale, -@corner.x * scale, -@corner.y * scale)

  // A surface that's just outside the square still lights it.
  terrain.paint(pen, hill, untouched, Cells.around(center, reach + terrain.glow_depth))
  pen.restore()
}

fn tile_at(mm: F64) -> Int { (mm / tile_mm).floor().to_int_clamped(-10_000, 10_000) }
