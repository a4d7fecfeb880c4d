// Reads a drawn map back as a player would see it, and compares it with what the judge goes by.
// It knows nothing of how the map was painted.
import colors { ColorSupport }
import extra/tui { Color, Frame, Style }
import ./camera { Camera }
import ./depot { Depot }
import ./fixtures { pose }
import ./geometry { Point, Rectangle, Shape, point }
import ./paint { Layer, Paint, unit_paint }
import ./rig { Part, Rig }

pub data Cell { char: Char, style: Style }

pub fn cells(frame: Frame) -> List<List<Cell>> {
  frame.runs().map(runs => {
    var line =
      runs.flat_map(run => run.text.char_list().map(char => Cell { char, style: run.style }))

    // Runs leave out the last blanks.
    line.grow_to(frame.columns, Cell { char: ' ', style: Style {} })
    line
  })
}

// Returns whether a character has ink at a place in its cell, from (0, 0) at the top left to
// (1, 1). This goes by Unicode's names for them, and not by the table that chose them.
pub fn has_ink(char: Char, x: F64, y: F64) -> Bool {
  code = Int(char)
  match char {
    '▁'..='█' => 1.0 - y < F64(code - 0x2580) / 8.0
    '▉'..='▏' => x < F64(0x2590 - code) / 8.0
    '▖' => x < 0.5 and y > 0.5
    '▗' => x > 0.5 and y > 0.5
    '▘' => x < 0.5 and y < 0.5
    '▝' => x > 0.5 and y < 0.5
    '▚' => (x < 0.5) == (y < 0.5)
    '━'..='╻' => is_on_heavy_line(char, x, y)
    '\u{2800}'..='⣿' => {
      order = if x < 0.5 { [0, 1, 2, 6] } else { [3, 4, 5, 7] }
      ((code >> order[(y * 4.0).to_int_clamped(0, 3)]) & 1) == 1
    }
    else => false
  }
}

// A heavy line has arms that meet in the middle of the cell, and reach over the samples on each
// side of it.
fn is_on_heavy_line(char: Char, x: F64, y: F64) -> Bool {
  has_arm = ["┃╹┗┛┣┫┻╋", "┃╻┏┓┣┫┳╋", "━╸┓┛┫┳┻╋", "━╺┏┗┣┳┻╋"].map(each => each.contains("{char}"))
  (is_upright, is_level) = ((x - 0.5).abs() < 0.14, (y - 0.5).abs() < 0.07)
  (is_upright and has_arm[if y < 0.5 { 0 } else { 1 }])
    or (is_level and has_arm[if x < 0.5 { 2 } else { 3 }])
    or (is_upright and is_level and has_arm.count(has => has) > 1)
}

// Returns which of a cell's 2 by 4 dots have ink, counting row by row.
pub fn Cell.dots(self) -> List<Int> {
  all: List<Int> = [0, 1, 2, 3, 4, 5, 6, 7]
  all.filter(n => has_ink(@char, (F64(n % 2) + 0.5) / 2.0, (F64(n / 2) + 0.5) / 4.0))
}

// Returns what a terminal with this palette is sent for a color.
pub fn swatch(color: Color, palette: ColorSupport) -> Text {
  tui.format_runs([tui.Run { text: "#", style: Style { color } }], palette)
}

pub fn Cell.is_mark(self) -> Bool { @char is 'X' | '!' | '◆' }

// Returns the column and row of each cell that has this mark.
pub fn find_all(map: [List<Cell>], mark: Char) -> List<(Size, Size)> {
  var found = List<(Size, Size)>()
  for row, line in map {
    for column, cell in line {
      if cell.char == mark { found.push((column, row)) }
    }
  }

  found
}

// A reading on the map, such as 24°L. Its column is its first, and its color that of its letters.
pub data Label { text: Text, column: Size, row: Size, color: Color }

pub fn labels(map: [List<Cell>]) -> List<Label> {
  find_all(map, '°').map(((sign, row)) => {
    line = map[row]
    var column = sign
    while column > 0 and line[column - 1].char.is_digit() { column -= 1 }
    has_side = line.get(sign + 1) is some(next) and next.char is 'L' | 'R'
    letters = line[column..sign + 1 + Int(has_side)]
    inks =
      letters.map(cell => if cell.style.reverse { cell.style.background } else { cell.style.color })
    expect inks.all(color => color == inks[0])
    Label { text: letters.map(cell => "{cell.char}").join(""), column, row, color: inks[0] }
  })
}

pub fn Label.middle(self, camera: Camera) -> Point {
  camera.on_ground(F64(@column) + F64(@text.char_count()) / 2.0, F64(@row) + 0.5)
}

type Thing = dirt | bay | obstacle | part(Part)

table layer(thing: Thing) -> Layer {
  :dirt or :bay => :ground
  :obstacle     => :scenery
  :part(_)      => :rig
}

fn colors_of(layer: Layer) -> List<Color> {
  Paint.all.filter(paint => paint.layer == layer).map(paint => paint.rgb.color())
}

const ground_colors = colors_of(:ground)
const scenery_colors = colors_of(:scenery)
const rig_colors = colors_of(:rig)

fn Thing.may_be(self, color: Color) -> Bool {
  match self {
    :dirt => color == Paint.dirt.rgb.color()
    :bay => color == Paint.bay.rgb.color()
    // Where the paints of one obstacle or of the truck share a cell, they're blended.
    :obstacle => not ground_colors.has(color) and not rig_colors.has(color)
    :part(:body(0)) => not ground_colors.has(color) and not scenery_colors.has(color)
    :part(:body(trailer)) => color == unit_paint(trailer).rgb.color()
    :part(:drawbar(_)) => color == Paint.drawbar.rgb.color()
  }
}

// Lists what the judge knows of, from the lowest to the highest.
fn things(current: Rig, place: Depot) -> List<(Thing, Shape)> {
  bay: List<(Thing, Shape)> = [(:bay, :rectangle(place.bay))]
  bay
    + place.obstacles.map(obstacle => (Thing.obstacle, obstacle.shape))
    + current.parts().map(part => (Thing.part(part), Shape.rectangle(current.outline(part))))
}

// Asks the judge's own test what a speck at this place would touch.
fn thing_at(spot: Point, nearby: [(Thing, Shape)]) -> Thing {
  speck = Rectangle { middle: pose(spot.x, spot.y), length: 0.0, width: 0.0 }
  nearby.last_where(((_, shape)) => speck.touches(shape))?.0 else :dirt
}

fn ground_under(camera: Camera, column: Size, row: Size) -> Rectangle {
  (middle, scale) = (camera.on_ground(F64(column) + 0.5, F64(row) + 0.5), camera.meters_per_column)
  Rectangle { middle: pose(middle.x, middle.y), length: scale, width: 2.0 * scale }
}

pub fn is_all_dirt(camera: Camera, column: Size, row: Size, current: Rig, place: Depot) -> Bool {
  area = ground_under(camera, column, row)
  not things(current, place).any(((_, shape)) => area.touches(shape))
}

// What's really at one place in a cell, and what the cell shows there.
data Sample { thing: Thing, is_inked: Bool, color: Color }

// Just under a third of a cell's 32 samples.
pub const tolerance = 10

fn Cell.is_true_to(self, samples: [Sample]) -> Bool {
  top = samples.max_by(sample => Int(layer(sample.thing)))?.thing else panic("there are 32")
  on_top = samples.filter(sample => layer(sample.thing) == layer(top))
  is_one_thing = on_top.all(sample => sample.thing == top)

  // Tracks and names are written on the ground, so only its background has to be right.
  if layer(top) is :ground {
    if is_one_thing { return not @style.reverse and top.may_be(@style.background) }
    return samples.all(sample => ground_colors.has(sample.color))
      and samples.count(sample => not sample.thing.may_be(sample.color)) <= tolerance
  }

  if on_top.size == samples.size {
    if is_one_thing and not samples.all(sample => top.may_be(sample.color)) { return false }
    return not ground_colors.has(@style.color) and not ground_colors.has(@style.background)
  }

  // At an edge, the ink is the outline of what's on top, and has its color however little shows.
  samples.count(sample => sample.is_inked != (layer(sample.thing) == layer(top))) <= tolerance
    and @style.color is not :usual
    and not ground_colors.has(@style.color)
    and (not is_one_thing or top.may_be(@style.color))
}

// Returns the column and row of each cell that doesn't show what's there, apart from the marks.
pub fn misdrawn(
  map: [List<Cell>],
  camera: Camera,
  current: Rig,
  place: Depot,
) -> List<(Size, Size)> {
  cells_that_fail(map, camera, current, place, (cell, samples) => cell.is_true_to(samples))
}

// With no colors, only what's solid has blocks or is inverted, and the bay is dotted unless over a
// quarter of its cell is solid.
fn Cell.is_true_without_colors(self, samples: [Sample]) -> Bool {
  solid = samples.count(sample => layer(sample.thing) is not :ground)
  gray = samples.count(sample => sample.thing is :bay)
  if 4 * solid > 32 { return @char != '.' }
  if solid > 0 { return @char != ' ' or @style.reverse or gray == 0 }
  if @style.reverse or @char is '─'..='▟' { return false }
  if gray == 0 { return @char != '.' }
  if gray == samples.size or @char is 'A'..='Z' | '0'..='9' | '°' { return @char != ' ' }

  // An edge is no denser than the rest, and its dot is on the bay or close to it.
  if @char == '.' { return 2 * gray >= samples.size }
  @dots().size == 1 and samples.any(sample => sample.is_inked and sample.thing is :bay)
}

// The same, for a map that's drawn for a terminal with no colors. An edge that runs exactly through
// a sample may be rounded either way, so a cell is also looked at from a nanometer to each side.
pub fn misdrawn_without_colors(
  map: [List<Cell>],
  camera: Camera,
  current: Rig,
  place: Depot,
) -> List<(Size, Size)> {
  var wrong = List<(Size, Size)>()
  for tries, (x, y) in [(0.0, 0.0), (1.0, 1.0), (1.0, -1.0), (-1.0, 1.0), (-1.0, -1.0)] {
    moved = Camera { ..camera, center: camera.center + point(x, y) * 1e-9 }
    found = cells_that_fail(map, moved, current, place, (cell, samples) => {
      cell.is_true_without_colors(samples)
    })

    wrong = found.filter(cell => tries == 0 or wrong.has(cell))
    if wrong.is_empty() { break }
  }

  wrong
}

fn cells_that_fail(
  map: [List<Cell>],
  camera: Camera,
  current: Rig,
  place: Depot,
  passes: fn(Cell, [Sample]) -> Bool,
) -> List<(Size, Size)> {
  require map.size == camera.rows, map.all(row => row.size == camera.columns)

  everything = things(current, place)
  var wrong = List<(Size, Size)>()
  for row, line in map {
    for column, cell in line {
      if cell.is_mark() { continue }
      area = ground_under(camera, column, row)
      nearby = everything.filter(((_, shape)) => area.touches(shape))
      samples = List.filled_by(if nearby.is_empty() { 1 } else { 32 }, n => {
        (x, y) = ((F64(n % 4) + 0.5) / 4.0, (F64(n / 4) + 0.5) / 8.0)
        is_inked = has_ink(cell.char, x, y) != cell.style.reverse
        Sample {
          thing: thing_at(camera.on_ground(F64(column) + x, F64(row) + y), nearby),
          is_inked,
          color: if is_inked { cell.style.color } else { cell.style.background },
        }
      })

      if not passes(cell, samples) { wrong.push((column, row)) }
    }
  }

  wrong
}

// Whether a cell's ink would be lost in the ground on a terminal with this palette. A mark stands
// out by its background.
fn Cell.is_washed_out(self, palette: ColorSupport) -> Bool {
  ink = if @is_mark() { @style.background } else { @style.color }
  (@style.reverse or @char != ' ')
    and not ground_colors.has(ink)
    and ground_colors.any(ground => swatch(ground, palette) == swatch(ink, palette))
}

// Returns the cells that show something in true color, and that a terminal with 256 colors or 16
// would show as bare ground. A cell of the bay counts too, if it has nothing but its gray.
pub fn lost_with_fewer_colors(map: [List<Cell>]) -> List<Cell> {
  var lost = List<Cell>()
  for line in map {
    for cell in line {
      // At the rig's edge the ink is the rig's, so there's none to spare for the bay.
      is_open_ground = cell.style.color is :usual or ground_colors.has(cell.style.color)
      is_blank = is_open_ground and cell.char == ' ' and not cell.style.reverse
      needs_color = is_blank and cell.style.background == Paint.bay.rgb.color()
      if needs_color or cell.is_washed_out(:ansi16) or cell.is_washed_out(:ansi256) {
        lost.push_unique(cell)
      }
    }
  }

  lost
}
