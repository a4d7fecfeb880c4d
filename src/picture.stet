// A view of the ground from above. Shapes are painted in meters, and come out as characters.
import extra/tui { Color, Frame, Style }
import ./geometry { Point, Shape, point }
import ./glyphs { Mask, across, down, near_enough, samples_per_cell }
import ./paint { Paint, blend }

// A cell is taken to be twice as tall as it's wide.
pub data Camera { columns: Size, rows: Size, center: Point, meters_per_column: F64 }

// Returns the closest view that has all of an area in it.
pub fn Camera.framing(columns: Size, rows: Size, center: Point, size: Point) -> Camera {
  meters_per_column = max(size.x / F64(max(columns, 1)), size.y / F64(2 * max(rows, 1)))
  Camera { columns, rows, center, meters_per_column }
}

// Returns the view moved as little as it takes to have this place in it, clear of the edge.
pub fn Camera.panned_to_show(self, spot: Point) -> Camera {
  reach = @middle().times(@cell_size()).abs() * 0.8
  Camera { ..self, center: @center.max(spot - reach).min(spot + reach) }
}

fn Camera.cell_size(self) -> Point { point(1.0, -2.0) * @meters_per_column }

fn Camera.middle(self) -> Point { point(F64(@columns), F64(@rows)) * 0.5 }

// Converts a place on the ground to columns and rows, with fractions.
pub fn Camera.on_screen(self, spot: Point) -> Point {
  (spot - @center).over(@cell_size()) + @middle()
}

pub fn Camera.on_ground(self, column: F64, row: F64) -> Point {
  (point(column, row) - @middle()).times(@cell_size()) + @center
}

// Returns the column and row that show this place, or none if it's out of view.
pub fn Camera.cell_at(self, spot: Point) -> (Size, Size)? {
  place = @on_screen(spot)
  if not (0.0 <= place.x < F64(@columns) and 0.0 <= place.y < F64(@rows)) { return none }
  (try place.x.floor().to_int(0, @columns), try place.y.floor().to_int(0, @rows))
}

type Cell {
  samples: [Paint; samples_per_cell] = [:dirt; samples_per_cell],
  dots: u8 = 0,
  dot_color: Color = :usual,
  letter: (Char, Color)? = none,
  is_reserved: Bool = false,
}

pub type Picture { pub readonly camera: Camera, cells: List<Cell>, has_colors: Bool }

pub fn Picture.new(camera: Camera, has_colors: Bool = true) -> Picture {
  Picture { camera, cells: List.filled(camera.columns * camera.rows, Cell {}), has_colors }
}

// Paints a shape, apart from a rim that's `inset` meters wide.
pub fn Picture.fill(edit self, shape: Shape, paint: Paint, inset: F64 = 0.0) {
  camera = @camera
  (southwest, northeast) = shape.bounds()
  (low, high) = (camera.on_screen(southwest), camera.on_screen(northeast))
  to_corner = camera.cell_size().length() / 2.0
  for row in index(high.y, camera.rows)..index(low.y + 1.0, camera.rows) {
    for column in index(low.x, camera.columns)..index(high.x + 1.0, camera.columns) {
      edit samples = @cells[row * camera.columns + column].samples
      distance = shape.distance(camera.on_ground(F64(column) + 0.5, F64(row) + 0.5)) + inset
      if distance < -to_corner {
        samples = [paint; samples_per_cell]
      } else if distance <= to_corner {
        for sample in 0..samples_per_cell {
          x = F64(column) + (F64(sample % across) + 0.5) / F64(across)
          y = F64(row) + (F64(sample / across) + 0.5) / F64(down)
          if shape.distance(camera.on_ground(x, y)) + inset <= 0.0 { samples[sample] = paint }
        }
      }
    }
  }
}

fn index(position: F64, count: Size) -> Int { position.floor().to_int_clamped(0, count) }

// Leaves a small mark on the ground. It shows only in a cell that has no edge and nothing solid.
// A cell's dots have one color, so a dot replaces those of any other.
pub fn Picture.dot(edit self, spot: Point, color: Color) {
  (column, row) = @camera.cell_at(spot) else return
  within = @camera.on_screen(spot) - point(F64(column), F64(row))
  edit cell = @cells[row * @camera.columns + column]
  if cell.dot_color != color { (cell.dots, cell.dot_color) = (0, color) }
  cell.dots |= glyphs.dot(index(within.x * 2.0, 1), index(within.y * 4.0, 3))
}

// Writes a name on whatever is painted here, unless it would cover an edge. A rig hides it.
pub fn Picture.label(edit self, spot: Point, name: Str, color: Color) {
  letters = name.char_list()
  shift = F64(letters.size - 1) / 2.0 * @camera.meters_per_column
  (column, row) = @camera.cell_at(spot - point(shift, 0.0)) else return
  if column + letters.size > @camera.columns { return }

  first = row * @camera.columns + column
  if not @cells[first..first + letters.size].all(cell => cell.is_plain()) { return }
  for position, letter in letters { @cells[first + position].letter = (letter, color) }
}

// Keeps notes off the cell that shows this place.
pub fn Picture.reserve(edit self, spot: Point) {
  (column, row) = @camera.cell_at(spot) else return
  @cells[row * @camera.columns + column].is_reserved = true
}

// Writes a note where there's room, and its middle is the fewest `meters_off`. A bright color would
// be lost on pale scenery, so there it's on a dark sign, which is just as solid.
pub fn Picture.note(edit self, text: Str, color: Color, meters_off: fn(Point) -> F64) {
  letters = text.char_list()
  first = @room_for(letters.size, meters_off) else return
  for position, letter in letters {
    edit cell = @cells[first + position]
    cell.letter = (letter, color)
    cell.samples = [cell.backing() else panic("there's room here"); samples_per_cell]
  }
}

// A note goes this many meters out of its way to be on open ground, and not on scenery.
const detour = 2.0

// Returns the first cell of the best place for a note.
fn Picture.room_for(self, width: Size, meters_off: fn(Point) -> F64) -> Int? {
  var best: Int? = none, least = F64.infinity()
  for row in 0..@camera.rows {
    line = @cells[row * @camera.columns..(row + 1) * @camera.columns]
    for column in 0..=line.size - width {
      var cost = meters_off(@camera.on_ground(F64(column) + F64(width) / 2.0, F64(row) + 0.5))
      under = line[column..column + width]
      if under.any(cell => cell.samples[0].layer is :scenery) { cost += detour }
      if cost >= least or under.any(cell => cell.backing() is none) { continue }

      // A cell to spare at each end keeps it from running into other writing.
      spaced = line[max(column - 1, 0)..min(column + width + 1, line.size)]
      if spaced.all(cell => cell.letter is none and not cell.is_reserved) {
        (best, least) = (row * @camera.columns + column, cost)
      }
    }
  }

  best
}

// Returns the paint to put behind a note's letter here, or none if that would hide something. The
// bay's edge is only paint, so a sliver of it may go, as it may when a glyph is chosen.
fn Cell.backing(self) -> Paint? {
  if @samples.all(paint => paint.layer is :scenery) { return :sign }
  if @samples.any(paint => paint.layer is not :ground) { return none }
  gray = @samples.count(paint => paint is :bay)
  if gray <= near_enough { return :dirt }
  if samples_per_cell - gray <= near_enough { :bay } else { none }
}

fn Cell.is_plain(self) -> Bool { @samples.all(paint => paint == @samples[0]) }

fn Cell.is_nearly_bare(self) -> Bool {
  @samples.count(paint => paint.layer is not :ground) <= near_enough
}

pub fn Picture.draw(self, edit frame: Frame) {
  for position, cell in @cells {
    (char, style) = cell.look(@has_colors)
    frame.put(position % @camera.columns, position / @camera.columns, "{char}", style)
  }
}

// A character has two colors. The ink takes the cell's highest layer, or its highest paint if it's
// all one layer, and the background is a blend of the rest.
fn Cell.look(self, has_colors: Bool) -> (Char, Style) {
  top = @samples.max_by(paint => Int(paint)) else panic("a cell has samples")
  color = top.rgb.color()
  if @is_plain() {
    (char, pen): (Char, Color) = if top.layer is not :rig and @letter is some(letter) {
      letter
    } else if top.layer is :ground and @dots != 0 {
      (glyphs.braille(@dots), @dot_color)
    } else if top is :bay {
      ('.', color)  // This shows only on a terminal with no colors, which has no gray.
    } else {
      (' ', :usual)
    }

    // Solid things are inked, so that they still show on a terminal with no colors.
    if top.layer is :ground { return (char, Style { color: pen, background: color }) }
    return (char, Style { color, background: pen, reverse: true })
  }

  is_one_layer = @samples.all(paint => paint.layer == top.layer)
  var mask: Mask = 0, ink = List<Paint>(), rest = List<Paint>()
  for sample, paint in @samples {
    if paint == top or (not is_one_layer and paint.layer == top.layer) {
      mask |= 1 << sample
      ink.push(paint)
    } else {
      rest.push(paint)
    }
  }

  // With no colors only the ink shows, so in a solid cell it takes the larger share.
  if is_one_layer and top.layer is not :ground and ink.size < rest.size {
    mask = ~mask
    swap(edit ink, edit rest)
  }

  glyph = if is_one_layer { glyphs.nearest_block(mask) } else { glyphs.nearest(mask) }

  // With no colors, ink means something solid. The bay is only paint, so it's dotted instead.
  if not has_colors and (top.layer is :ground or (glyph == glyphs.blank and @is_nearly_bare())) {
    return (@bay_dot(), Style {})
  }

  style = Style {
    color: blend(ink).color(),
    background: blend(rest).color(),
    reverse: glyph.is_inverted,
  }

  (glyph.char, style)
}

// A cell that's less than half bay has a Braille dot, which can be put where the bay is.
fn Cell.bay_dot(self) -> Char {
  var gray = List<Int>()
  for sample, paint in @samples {
    if paint is :bay { gray.push(sample) }
  }

  if 2 * gray.size >= samples_per_cell { return '.' }
  middle = gray.get(gray.size / 2) else return ' '
  glyphs.braille(glyphs.dot(middle % across / 2, middle / across / 2))
}
