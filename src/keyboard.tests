// What a terminal sends for each key, and the drives that any kind of test player can key in.
import ./rig { Gear, Notch }

pub const left = "\x1b[D"
pub const right = "\x1b[C"
pub const up = "\x1b[A"
pub const down = "\x1b[B"
pub const home = "\x1b[H"
pub const end = "\x1b[F"

// Left is positive.
pub fn keys_to_turn(notches: Int) -> Text {
  (if notches > 0 { left } else { right }).repeat(notches.abs())
}

// Returns the keys that put the wheel at this notch, and start the rig.
pub fn keys_to_roll(gear: Gear, wheel: Notch) -> Text {
  "c" + keys_to_turn(wheel) + if gear is :forward { up } else { down }
}

// These are the wheel and the steps of the first 21 m at Roadhouse, which line the rig up with the
// bay.
pub const first_21: [(Notch, Int)] = [(0, 90), (-4, 60), (4, 60)]

// A Game or an OpenGame.
pub trait Player { back_and_stop(edit self, wheel: Notch, steps: Int) }

// Backs with each wheel for its steps, and leaves the rig stopped.
pub fn Player.back_along(edit self, stretches: [(Notch, Int)]) {
  for (wheel, steps) in stretches { @back_and_stop(wheel, steps) }
}

pub fn Player.finish_with(edit self, meters: Int) { @back_and_stop(0, meters * 10) }

pub fn Player.park_at_roadhouse(edit self, last_meters: Int) {
  @back_along(first_21)
  @finish_with(last_meters)
}
