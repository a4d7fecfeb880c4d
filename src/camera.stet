// Which part of the ground is in view, and which cell of the screen shows each place.
import ./geometry { Point, point }

// A cell is taken to be twice as tall as it's wide.
pub data Camera { columns: Size, rows: Size, center: Point, meters_per_column: F64 }

// Returns the closest view that has all of an area in it.
pub fn Camera.framing(columns: Size, rows: Size, center: Point, size: Point) -> Camera {
  meters_per_column = max(size.x / F64(max(columns, 1)), size.y / F64(2 * max(rows, 1)))
  Camera { columns, rows, center, meters_per_column }
}

// Returns the view moved as little as it takes to have this place in it, clear of the edge.
pub fn Camera.panned_to_show(self, spot: Point) -> Camera {
  reach = @middle().times(@cell_size()).abs() * 0.8
  Camera { ..self, center: @center.max(spot - reach).min(spot + reach) }
}

pub fn Camera.cell_size(self) -> Point { point(1.0, -2.0) * @meters_per_column }

fn Camera.middle(self) -> Point { point(F64(@columns), F64(@rows)) * 0.5 }

// Converts a place on the ground to columns and rows, with fractions.
pub fn Camera.on_screen(self, spot: Point) -> Point {
  (spot - @center).over(@cell_size()) + @middle()
}

pub fn Camera.on_ground(self, column: F64, row: F64) -> Point {
  (point(column, row) - @middle()).times(@cell_size()) + @center
}

// Returns the column and row that show this place, or none if it's out of view.
pub fn Camera.cell_at(self, spot: Point) -> (Size, Size)? {
  place = @on_screen(spot)
  if not (0.0 <= place.x < F64(@columns) and 0.0 <= place.y < F64(@rows)) { return none }
  (try place.x.floor().to_int(0, @columns), try place.y.floor().to_int(0, @rows))
}
