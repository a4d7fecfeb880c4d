// Chooses the character that looks most like a patch of ink. A cell is sampled 4 times across and
// 8 times down, which makes the samples square. The block elements in eighths and quarters then
// place a slanting edge much more finely than whole cells could.

pub const across = 4
pub const down = 8
pub const samples_per_cell = across * down

// Has a bit for each sample of a cell, row by row from the top left.
pub type Mask = u32

// An inverted glyph is inked wherever its character isn't.
pub data Glyph { char: Char, is_inverted: Bool }

pub const blank = Glyph { char: ' ', is_inverted: false }

const blocks: List<(Char, Mask)> = [
  (' ', 0x0000_0000),
  ('▁', 0xF000_0000),
  ('▂', 0xFF00_0000),
  ('▃', 0xFFF0_0000),
  ('▄', 0xFFFF_0000),
  ('▅', 0xFFFF_F000),
  ('▆', 0xFFFF_FF00),
  ('▇', 0xFFFF_FFF0),
  ('▎', 0x1111_1111),
  ('▌', 0x3333_3333),
  ('▊', 0x7777_7777),
  ('▘', 0x0000_3333),
  ('▝', 0x0000_CCCC),
  ('▖', 0x3333_0000),
  ('▗', 0xCCCC_0000),
  ('▚', 0xCCCC_3333),
]

// These run through the middle of a cell, where blocks and dots can only have an edge.
const lines: List<(Char, Mask)> = [
  ('┃', 0x6666_6666),
  ('━', 0x000F_F000),
  ('╹', 0x0000_6666),
  ('╻', 0x6666_0000),
  ('╸', 0x0003_3000),
  ('╺', 0x000C_C000),
  ('┏', 0x666E_E000),
  ('┓', 0x6667_7000),
  ('┗', 0x000E_E666),
  ('┛', 0x0007_7666),
  ('┣', 0x666E_E666),
  ('┫', 0x6667_7666),
  ('┳', 0x666F_F000),
  ('┻', 0x000F_F666),
  ('╋', 0x666F_F666),
]

// Returns the choice that has the fewest samples wrong, and how many that is.
fn best_of(choices: [(Char, Mask)], ink: Mask) -> (Glyph, Int) {
  var best = blank, fewest_wrong = samples_per_cell + 1
  for (char, mask) in choices {
    for is_inverted in [false, true] {
      wrong = differences(ink, if is_inverted { ~mask } else { mask })
      if wrong < fewest_wrong { (best, fewest_wrong) = (Glyph { char, is_inverted }, wrong) }
    }
  }

  (best, fewest_wrong)
}

fn differences(a: Mask, b: Mask) -> Int { Int((a ^ b).count_ones()) }

pub fn nearest_block(ink: Mask) -> Glyph { best_of(blocks, ink).0 }

// A block looks more solid than dots, so it's kept if it has no more samples wrong than this.
const block_tolerance = samples_per_cell / 4

// A line looks least like the rest of an outline, so it's used only to keep within a third.
pub fn nearest(ink: Mask) -> Glyph {
  (glyph, wrong) = block_or_dots(ink)
  if 3 * wrong <= samples_per_cell { return glyph }
  (line, line_wrong) = best_of(lines, ink)
  if line_wrong < wrong { line } else { glyph }
}

// Falls back on Braille dots if they fit where no block does, or if the nearest block would leave
// out something thin, such as a drawbar.
fn block_or_dots(ink: Mask) -> (Glyph, Int) {
  (block, wrong) = best_of(blocks, ink)
  (dots, covered) = dots_of(ink)
  is_lost = block == blank and dots.count_ones() >= 2
  is_poor = wrong > block_tolerance and wrong > differences(ink, covered)
  if not is_lost and not is_poor { return (block, wrong) }
  (Glyph { char: braille(dots), is_inverted: false }, differences(ink, covered))
}

// Braille has 2 dots across and 4 down. This returns the bit for one of them.
pub fn dot(column: Int, row: Int) -> u8 {
  bits: [[u8; 2]; 4] = [[0x01, 0x08], [0x02, 0x10], [0x04, 0x20], [0x40, 0x80]]
  bits[row][column]
}

pub fn braille(dots: u8) -> Char {
  Char.of(0x2800 + u32(dots)) else panic("Braille has 256 cells")
}

// A dot stands for 2 by 2 samples, and is shown if half of them are inked. Returns the dots, and
// the samples that they stand for.
fn dots_of(ink: Mask) -> (u8, Mask) {
  var dots: u8 = 0, covered: Mask = 0
  for row in 0..4 {
    for column in 0..2 {
      patch: Mask = 0x33 << (2 * row * across + 2 * column)
      if (ink & patch).count_ones() >= 2 {
        dots |= dot(column, row)
        covered |= patch
      }
    }
  }

  (dots, covered)
}

test nearest {
  0xFF00_0000 => Glyph { char: '▂', is_inverted: false }
  0x0000_00FF => Glyph { char: '▆', is_inverted: true }
  0xFFF3_0000 => Glyph { char: '▃', is_inverted: false }
  0x8888_8888 => Glyph { char: '▊', is_inverted: true }
  0x000F_0000 => Glyph { char: '⠤', is_inverted: false }
  0x00FF_0000 => Glyph { char: '⠤', is_inverted: false }
  0x0666_6660 => Glyph { char: '┃', is_inverted: false }
}
