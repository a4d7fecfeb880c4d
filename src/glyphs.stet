// Chooses the character that looks most like a patch of ink. A cell is sampled 4 times across and
// 8 times down, which makes the samples square. The block elements in eighths and quarters then
// place a slanting edge much more finely than whole cells could.

pub const across = 4
pub const down = 8
pub const samples_per_cell = across * down

// Has a bit for each sample of a cell, row by row from the top left.
pub type Mask = u32

pub const full: Mask = 0xFFFF_FFFF

// An inverted glyph is inked wherever its character isn't.
pub data Glyph { char: Char, is_inverted: Bool }

const blocks: List<(Char, Mask)> = [
  (' ', 0x0000_0000),
  ('▁', 0xF000_0000),
  ('▂', 0xFF00_0000),
  ('▃', 0xFFF0_0000),
  ('▄', 0xFFFF_0000),
  ('▅', 0xFFFF_F000),
  ('▆', 0xFFFF_FF00),
  ('▇', 0xFFFF_FFF0),
  ('▎', 0x1111_1111),
  ('▌', 0x3333_3333),
  ('▊', 0x7777_7777),
  ('▘', 0x0000_3333),
  ('▝', 0x0000_CCCC),
  ('▖', 0x3333_0000),
  ('▗', 0xCCCC_0000),
  ('▚', 0xCCCC_3333),
]

// If no block has this few samples wrong, as for a thin drawbar, Braille dots are used.
const most_wrong_samples = 7

pub fn nearest(ink: Mask) -> Glyph {
  if ink == 0 or ink == full { return Glyph { char: ' ', is_inverted: ink == full } }

  var best = Glyph { char: ' ', is_inverted: false }, fewest_wrong = samples_per_cell + 1
  for (char, mask) in blocks {
    for is_inverted in [false, true] {
      wrong = Int((ink ^ if is_inverted { ~mask } else { mask }).count_ones())
      if wrong < fewest_wrong { (best, fewest_wrong) = (Glyph { char, is_inverted }, wrong) }
    }
  }

  if fewest_wrong <= most_wrong_samples {
    best
  } else {
    Glyph { char: braille(dots_of(ink)), is_inverted: false }
  }
}

// Braille has 2 dots across and 4 down. This returns the bit for one of them.
pub fn dot(column: Int, row: Int) -> u8 {
  bits: [[u8; 2]; 4] = [[0x01, 0x08], [0x02, 0x10], [0x04, 0x20], [0x40, 0x80]]
  bits[row][column]
}

pub fn braille(dots: u8) -> Char {
  Char.of(0x2800 + u32(dots)) else panic("Braille has 256 cells")
}

// A dot stands for 2 by 2 samples, and is shown if half of them are inked.
fn dots_of(ink: Mask) -> u8 {
  var dots: u8 = 0
  for row in 0..4 {
    for column in 0..2 {
      patch = (ink >> (2 * row * across + 2 * column)) & 0x33
      if patch.count_ones() >= 2 { dots |= dot(column, row) }
    }
  }

  dots
}

test nearest {
  0xFF00_0000 => Glyph { char: '▂', is_inverted: false }
  0x0000_00FF => Glyph { char: '▆', is_inverted: true }
  0xFFF3_0000 => Glyph { char: '▃', is_inverted: false }
  0x8888_8888 => Glyph { char: '▊', is_inverted: true }
  0x00FF_0000 => Glyph { char: '⠤', is_inverted: false }
}
