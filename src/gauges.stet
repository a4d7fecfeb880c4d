// The gauges for the wheel and for each hitch. Left on a gauge is the driver's left.
import extra/tui { Color, Frame, Style }
import ./judge { jackknife_degrees }
import ./paint { unit_paint }
import ./rig { Notch, Rig, degrees_per_notch, full_lock }

pub const rows = 2

// A hitch's hollow needle shows where it will be after backing this many steps.
const look_ahead = 2 * rig.steps_per_meter

pub fn danger_color(degrees: F64) -> Color {
  if degrees.abs() < 30.0 { :green } else if degrees.abs() < 50.0 { :yellow } else { :red }
}

// A scale that reaches `half` cells to each side of its middle, where it reads `limit`.
data Gauge { left: Int, half: Int, limit: F64 }

fn Gauge.new(position: Size, count: Size, columns: Size, limit: F64) -> Gauge {
  room = min(columns / count, 44)
  half = max((room - 3) / 2, 1)
  Gauge { left: (columns - room * count) / 2 + position * room + 1, half, limit }
}

fn Gauge.column(self, value: F64) -> Int {
  @left + @half - (value / @limit * F64(@half)).round().to_int_clamped(-@half, @half)
}

fn Gauge.draw(self, edit frame: Frame, title: Str, style: Style, value: F64, needle: Color) {
  frame.put(@left + @half - title.char_count() / 2, 0, title, style)
  arm = "─".repeat(@half - 1)
  frame.put(@left, 1, "├{arm}┼{arm}┤", Style { dim: true })
  (middle, at) = (@column(0.0), @column(value))
  frame.put(min(middle, at), 1, "━".repeat((at - middle).abs() + 1), Style { color: needle })
  frame.put(middle, 1, "┿", Style { color: needle })
  frame.put(at, 1, "●", Style { color: needle, bold: true })
}

// Rounds toward zero, so that a hitch reads 75° only once it has jackknifed.
pub fn reading(degrees: F64) -> Text {
  whole = degrees.abs().floor()
  side = if whole == 0.0 { " " } else if degrees > 0.0 { "L" } else { "R" }
  "{whole.to_fixed(0).pad_start(2)}°{side}"
}

// `wanted` is where the spotter would have the wheel.
pub fn draw(edit frame: Frame, current: Rig, wheel: Notch, wanted: Notch? = none) {
  count = current.axles.size
  steering = F64(wheel * degrees_per_notch)
  dial = Gauge(0, count, frame.columns, F64(full_lock * degrees_per_notch))
  dial.draw(edit frame, "Wheel {reading(steering)}", Style { bold: true }, steering, :usual)
  if wanted is some(notch) and notch != wheel {
    frame.put(dial.column(F64(notch * degrees_per_notch)), 1, "▼", Style { color: :green })
  }

  var ahead = copy current
  for _ in 0..look_ahead { ahead = ahead.rolled(:backward, wheel) }

  for trailer in 1..count {
    gauge = Gauge(trailer, count, frame.columns, jackknife_degrees)
    degrees = current.hitch_degrees(trailer)
    style = if degrees.abs() >= jackknife_degrees {
      Style { color: :red, bold: true, reverse: true }
    } else {
      Style { color: unit_paint(trailer).rgb.color(), bold: true }
    }

    gauge.draw(
      edit frame,
      " Hitch {trailer} {reading(degrees)} ",
      style,
      degrees,
      danger_color(degrees),
    )
    coming = ahead.hitch_degrees(trailer)
    if gauge.column(coming) != gauge.column(degrees) {
      frame.put(gauge.column(coming), 1, "○", Style { color: danger_color(coming) })
    }
  }
}
