import random
import ./sight { has_ink, tolerance }

// Returns the samples that a character inks, as a player sees it.
fn seen(char: Char) -> Mask {
  var mask: Mask = 0
  for n in 0..32 {
    if has_ink(char, (F64(n % 4) + 0.5) / 4.0, (F64(n / 4) + 0.5) / 8.0) { mask |= 1 << n }
  }

  mask
}

// Returns what each line, block and Braille character inks, and the same when it's inverted.
fn all_that_can_be_seen() -> List<Mask> {
  codes = List.filled_by(0xA0, n => 0x2500 + n) + List.filled_by(0x100, n => 0x2800 + n)
  masks = codes.map(code => seen(Char.of(u32(code)) else panic("it's a character")))
  masks + masks.map(mask => ~mask)
}

test "any patch of ink is drawn to within a third, or else as well as any character could" (
  seed: u64,
) {
  choices = all_that_can_be_seen()
  var rng = random.new(seed)
  for _ in 0..200 {
    ink = u32(rng.below(1 << 32))
    glyph = nearest(ink)
    wrong =
      (ink ^ if glyph.is_inverted { ~seen(glyph.char) } else { seen(glyph.char) }).count_ones()
    expect wrong <= tolerance or choices.all(mask => (ink ^ mask).count_ones() >= wrong)
  }
}
