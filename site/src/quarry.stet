// Turns a cavern's layers into grains of rock.
import ./layer { Layer }
import ./length { Nanometers, from_mm }
import ./mineral { Mineral }
import ./rock { Rock, Side, full_arm, spacing }
import ./vector { Vector }

type Quarry {
  columns: Int,
  rows: Int,
  grains: List<Mineral?>,
  arms: Map<Int, [Nanometers; 4]> = Map(),
}

// The width and the height are in millimeters. Whatever no layer covers is bedrock.
pub fn build(width: Int, height: Int, bedrock: Mineral, layers: [Layer]) -> Rock {
  (columns, rows) = (width / spacing + 1, height / spacing + 1)
  var quarry = Quarry { columns, rows, grains: List.filled(columns * rows, some(bedrock)) }
  for layer in layers { quarry.paint(layer) }
  Rock(columns, quarry.grains, quarry.arms)
}

// Fills the grains inside a layer, and cuts every arm that crosses its outline.
fn Quarry.paint(edit self, layer: Layer) {
  // The nudge keeps round numbers off the grid's lines, where a grain would be neither in nor out.
  outline = layer.outline.map(point => point.plus(Vector(0.013, 0.007)).times(1.0 / F64(spacing)))

  for row, places in crossings(outline, @rows) {
    for span in places.chunks(2) { @fill(row, span[0], span[1], layer.mineral) }
    for place in places {
      column = place.floor().to_int_clamped(-1, @columns)
      @trim(column, row, :right, place - F64(column))
      @trim(column + 1, row, :left, F64(column + 1) - place)
    }
  }

  for column, places in crossings(outline.map(point => Vector(point.y, point.x)), @columns) {
    for place in places {
      row = place.floor().to_int_clamped(-1, @rows)
      @trim(column, row, :down, place - F64(row))
      @trim(column, row + 1, :up, F64(row + 1) - place)
    }
  }
}

fn Quarry.fill(edit self, row: Int, from: F64, to: F64, mineral: Mineral?) {
  for column in next_line(from, @columns)..next_line(to, @columns) {
    @grains[row * @columns + column] = mineral
    _ = @arms.swap_remove(row * @columns + column)
  }
}

fn Quarry.trim(edit self, column: Int, row: Int, side: Side, share: F64) {
  if not (0 <= column < @columns and 0 <= row < @rows) { return }
  grain = row * @columns + column
  if @grains[grain] is none { return }
  edit arms = @arms.get_or_insert(grain, [full_arm; 4])
  arms[Int(side)] = min(arms[Int(side)], max(1, from_mm(share * F64(spacing))))
}

// For each whole y below `line_count`, the x of each place where the outline crosses it, in order.
fn crossings(outline: [Vector], line_count: Int) -> List<List<F64>> {
  var lines = List.filled(line_count, List<F64>())
  for i, from in outline {
    to = outline[(i + 1) % outline.size]
    for y in next_line(min(from.y, to.y), line_count)..next_line(max(from.y, to.y), line_count) {
      lines[y].push(from.toward(to, (F64(y) - from.y) / (to.y - from.y)).x)
    }
  }

  for edit line in lines { line.sort() }
  lines
}

fn next_line(place: F64, line_count: Int) -> Int { place.ceil().to_int_clamped(0, line_count) }
