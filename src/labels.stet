// Finds room on the map for a label, such as a hitch's angle, where it hides nothing that matters.
import ./camera { Camera }
import ./cell { Cell }
import ./geometry { Point }
import ./glyphs { samples_per_cell }
import ./paint { Paint }

// A label goes this many meters out of its way to be on open ground, and not on scenery.
const detour = 2.0

// The bay's edge is only paint, so a letter may cover this many samples on the other side of it.
const sliver = samples_per_cell / 4

// Returns the first cell of the place that has room, and whose middle is the fewest `meters_off`.
pub fn best_place(
  cells: [Cell],
  camera: Camera,
  width: Size,
  meters_off: fn(Point) -> F64,
) -> Int? {
  var best: Int? = none, least = F64.infinity()
  for row in 0..camera.rows {
    line = cells[row * camera.columns..(row + 1) * camera.columns]
    for column in 0..=line.size - width {
      var cost = meters_off(camera.on_ground(F64(column) + F64(width) / 2.0, F64(row) + 0.5))
      under = line[column..column + width]
      if under.any(cell => cell.samples[0].layer is :scenery) { cost += detour }
      if cost >= least or under.any(cell => backing(cell) is none) { continue }

      // A cell to spare at each end keeps it from running into other writing.
      spaced = line[max(column - 1, 0)..min(column + width + 1, line.size)]
      if spaced.all(cell => cell.letter is none and not cell.is_reserved) {
        (best, least) = (row * camera.columns + column, cost)
      }
    }
  }

  best
}

// Returns the paint to put behind a letter here, or none if that would hide something. A bright
// color would be lost on pale scenery, so there it's a dark sign, which is just as solid.
pub fn backing(cell: Cell) -> Paint? {
  if cell.samples.all(paint => paint.layer is :scenery) { return :sign }
  if cell.samples.any(paint => paint.layer is not :ground) { return none }
  gray = cell.samples.count(paint => paint is :bay)
  if gray <= sliver { return :dirt }
  if samples_per_cell - gray <= sliver { :bay } else { none }
}
