// What's been painted in one cell of the map, and the character and colors that show it.
import extra/tui { Color, Style }
import ./glyphs { Mask, across, samples_per_cell }
import ./paint { Paint, blend }

pub data Cell {
  samples: [Paint; samples_per_cell] = [:dirt; samples_per_cell],
  dots: u8 = 0,  // tracks, or the spotter's route
  dot_color: Color = :usual,
  letter: (Char, Color)? = none,
  is_reserved: Bool = false,  // A mark will go here.
}

pub data Look { char: Char, style: Style }

// With no colors, a cell may pass for bare ground only if it has at most this many solid samples.
const most_solid_when_bare = samples_per_cell / 4

pub fn Cell.is_plain(self) -> Bool { @samples.all(paint => paint == @samples[0]) }

pub fn Cell.look(self, has_colors: Bool) -> Look {
  drawn = if @is_plain() { @plain_look() } else { @edge_look(has_colors) }
  drawn else @bare_look(has_colors)
}

// Draws a cell that's all one paint. Returns none for ground that has nothing on it.
fn Cell.plain_look(self) -> Look? {
  paint = @samples[0]
  color = paint.rgb.color()
  if paint.layer is :ground {
    (char, pen) = try (@letter else @tracks())
    return Look { char, style: Style { color: pen, background: color } }
  }

  // Solid things are inked, so that they still show on a terminal with no colors.
  letter = if paint.layer is :scenery { @letter } else { none }
  (char, pen) = letter else (' ', Color.usual)
  Look { char, style: Style { color, background: pen, reverse: true } }
}

fn Cell.tracks(self) -> (Char, Color)? {
  if @dots == 0 { none } else { (glyphs.braille(@dots), @dot_color) }
}

// Draws a cell that has an edge in it. With no colors, ink means something solid, so this returns
// none if the edge is only the bay's, or too little is solid to show.
fn Cell.edge_look(self, has_colors: Bool) -> Look? {
  top = @samples.max_by(paint => Int(paint)) else panic("a cell has samples")
  if not has_colors and top.layer is :ground { return none }

  is_one_layer = @samples.all(paint => paint.layer == top.layer)
  Inking { mask, ink, rest } = @inking(top, is_one_layer)
  glyph = if is_one_layer { glyphs.nearest_block(mask) } else { glyphs.nearest(mask) }
  if not has_colors and glyph == glyphs.blank and @is_nearly_bare() { return none }

  style = Style {
    color: blend(ink).color(),
    background: blend(rest).color(),
    reverse: glyph.is_inverted,
  }

  Look { char: glyph.char, style }
}

fn Cell.is_nearly_bare(self) -> Bool {
  @samples.count(paint => paint.layer is not :ground) <= most_solid_when_bare
}

// A character has two colors, so a cell's samples are divided between its ink and the rest.
data Inking { mask: Mask, ink: List<Paint>, rest: List<Paint> }

// The ink takes the cell's highest layer, or its highest paint if it's all one layer.
fn Cell.inking(self, top: Paint, is_one_layer: Bool) -> Inking {
  var mask: Mask = 0, ink = List<Paint>(), rest = List<Paint>()
  for sample, paint in @samples {
    if paint == top or (not is_one_layer and paint.layer == top.layer) {
      mask |= 1 << sample
      ink.push(paint)
    } else {
      rest.push(paint)
    }
  }

  // With no colors only the ink shows, so in a solid cell it takes the larger share.
  if is_one_layer and top.layer is not :ground and ink.size < rest.size {
    return Inking { mask: ~mask, ink: rest, rest: ink }
  }

  Inking { mask, ink, rest }
}

// Draws ground that has nothing else to show. The bay is dotted, since a terminal with no colors
// has no gray. In color the cell is all one paint, and the dot is gray on gray.
fn Cell.bare_look(self, has_colors: Bool) -> Look {
  char = @bay_dot()
  if not has_colors { return Look { char, style: Style {} } }
  color = @samples[0].rgb.color()
  Look { char, style: Style { color: if char == ' ' { :usual } else { color }, background: color } }
}

// A cell that's less than half bay has a Braille dot, which can be put where the bay is.
fn Cell.bay_dot(self) -> Char {
  share = @samples.count(paint => paint is :bay)
  if share == 0 { return ' ' }
  if 2 * share >= samples_per_cell { return '.' }

  var gray = List<Int>()
  for sample, paint in @samples {
    if paint is :bay { gray.push(sample) }
  }

  middle = gray[share / 2]
  glyphs.braille(glyphs.dot(middle % across / 2, middle / across / 2))
}
