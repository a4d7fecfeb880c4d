// The colors of the outback.
import colors { ColorSupport }
import extra/tui { Color }

pub data Rgb { red: u8, green: u8, blue: u8 }

fn rgb(hex: u32) -> Rgb {
  Rgb { red: u8.wrap(hex >> 16), green: u8.wrap(hex >> 8), blue: u8.wrap(hex) }
}

pub fn Rgb.color(self) -> Color { :rgb(@red, @green, @blue) }

// From lowest to highest. Where a cell can't show every edge in it, the highest layer's is kept.
pub type Layer = ground | scenery | rig

pub table Paint | layer: Layer | rgb: Rgb {
  dirt          | :ground      | rgb(0x64_2c_18)
  bay           | :ground      | rgb(0x3a_3a_3e)
  scrub         | :scenery     | rgb(0x54_5c_20)
  timber        | :scenery     | rgb(0xb8_98_68)
  mud           | :scenery     | rgb(0x78_64_28)
  cow           | :scenery     | rgb(0xe0_d0_b8)
  iron          | :scenery     | rgb(0xa4_ac_b0)
  dark_iron     | :scenery     | rgb(0x80_88_90)
  diesel        | :scenery     | rgb(0x18_80_70)
  water         | :scenery     | rgb(0x38_70_a0)
  straw         | :scenery     | rgb(0xc8_a8_48)
  leaves        | :scenery     | rgb(0x68_88_58)
  stone         | :scenery     | rgb(0xb0_a0_88)
  sign          | :scenery     | rgb(0x20_30_80)
  drawbar       | :rig         | rgb(0xd0_d0_d0)
  truck         | :rig         | rgb(0xf8_f8_f0)
  windscreen    | :rig         | rgb(0x30_58_88)
  first         | :rig         | rgb(0x40_d0_f0)
  second        | :rig         | rgb(0xff_d8_30)
  third         | :rig         | rgb(0xf0_80_e0)
}

// A unit's body, its tracks and its gauge are all in this color.
pub table unit_paint(unit: Size) -> Paint {
  0    => :truck
  1    => :first
  2    => :second
  else => :third
}

// Returns the average color of some paints.
pub fn blend(paints: [Paint]) -> Rgb {
  require not paints.is_empty()

  Rgb {
    red: u8(paints.sum(paint => Int(paint.rgb.red)) / paints.size),
    green: u8(paints.sum(paint => Int(paint.rgb.green)) / paints.size),
    blue: u8(paints.sum(paint => Int(paint.rgb.blue)) / paints.size),
  }
}

expect blend([:truck, :mud]) == rgb(0xb8_ae_8c)

test "the bay is gray, as the instructions say" {
  Rgb { red, green, blue } = Paint.bay.rgb
  expect max(red, max(green, blue)) - min(red, min(green, blue)) < 10
}

test "nothing solid looks like the ground, even on a terminal with few colors" {
  palette = each(ColorSupport.ansi16, :ansi256)
  swatches = Paint.all.map(paint => {
    tui.format_runs([tui.Run { text: "#", style: tui.Style { color: paint.rgb.color() } }], palette)
  })

  for ground in [Paint.dirt, :bay] {
    expect Paint.all.filter(paint => swatches[Int(paint)] == swatches[Int(ground)]) == [ground]
  }
}
