// A view of the ground from above. Shapes are painted in meters, onto a grid of cells.
import extra/tui { Color, Frame }
import ./camera { Camera }
import ./cell { Cell, Look }
import ./geometry { Point, Shape, point }
import ./glyphs { across, down, samples_per_cell }
import ./labels
import ./paint { Paint }

pub type Picture { pub readonly camera: Camera, cells: List<Cell>, has_colors: Bool }

pub fn Picture.new(camera: Camera, has_colors: Bool = true) -> Picture {
  Picture { camera, cells: List.filled(camera.columns * camera.rows, Cell {}), has_colors }
}

// Paints a shape, apart from a rim that's `inset` meters wide.
pub fn Picture.fill(edit self, shape: Shape, paint: Paint, inset: F64 = 0.0) {
  camera = @camera
  (southwest, northeast) = shape.bounds()
  (low, high) = (camera.on_screen(southwest), camera.on_screen(northeast))
  to_corner = camera.cell_size().length() / 2.0
  for row in index(high.y, camera.rows)..index(low.y + 1.0, camera.rows) {
    for column in index(low.x, camera.columns)..index(high.x + 1.0, camera.columns) {
      edit samples = @cells[row * camera.columns + column].samples
      distance = shape.distance(camera.on_ground(F64(column) + 0.5, F64(row) + 0.5)) + inset
      if distance < -to_corner {
        samples = [paint; samples_per_cell]
      } else if distance <= to_corner {
        for sample in 0..samples_per_cell {
          x = F64(column) + (F64(sample % across) + 0.5) / F64(across)
          y = F64(row) + (F64(sample / across) + 0.5) / F64(down)
          if shape.distance(camera.on_ground(x, y)) + inset <= 0.0 { samples[sample] = paint }
        }
      }
    }
  }
}

fn index(position: F64, count: Size) -> Int { position.floor().to_int_clamped(0, count) }

// Leaves a small mark on the ground. It shows only in a cell that has no edge and nothing solid.
// A cell's dots have one color, so a dot replaces those of any other.
pub fn Picture.dot(edit self, spot: Point, color: Color) {
  (column, row) = @camera.cell_at(spot) else return
  within = @camera.on_screen(spot) - point(F64(column), F64(row))
  edit cell = @cells[row * @camera.columns + column]
  if cell.dot_color != color { (cell.dots, cell.dot_color) = (0, color) }
  cell.dots |= glyphs.dot(index(within.x * 2.0, 1), index(within.y * 4.0, 3))
}

// Writes a name on whatever is painted here, unless it would cover an edge. A rig hides it.
pub fn Picture.write_name(edit self, spot: Point, name: Str, color: Color) {
  letters = name.char_list()
  shift = F64(letters.size - 1) / 2.0 * @camera.meters_per_column
  (column, row) = @camera.cell_at(spot - point(shift, 0.0)) else return
  if column + letters.size > @camera.columns { return }

  first = row * @camera.columns + column
  if not @cells[first..first + letters.size].all(cell => cell.is_plain()) { return }
  for position, letter in letters { @cells[first + position].letter = (letter, color) }
}

// Keeps labels off the cell that shows this place.
pub fn Picture.reserve(edit self, spot: Point) {
  (column, row) = @camera.cell_at(spot) else return
  @cells[row * @camera.columns + column].is_reserved = true
}

// Writes a label where there's room, and its middle is the fewest `meters_off`.
pub fn Picture.write_label(edit self, text: Str, color: Color, meters_off: fn(Point) -> F64) {
  letters = text.char_list()
  first = labels.best_place(@cells, @camera, letters.size, meters_off) else return
  for position, letter in letters {
    edit cell = @cells[first + position]
    cell.letter = (letter, color)
    cell.samples = [labels.backing(cell) else panic("there's room here"); samples_per_cell]
  }
}

pub fn Picture.draw(self, edit frame: Frame) {
  for position, cell in @cells {
    Look { char, style } = cell.look(@has_colors)
    frame.put(position % @camera.columns, position / @camera.columns, "{char}", style)
  }
}
