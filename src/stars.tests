// What costs a star, and what a park says about it.
import ./depots
import ./fixtures
import ./keyboard { Player, down, keys_to_roll, left }
import ./player { Game }

// Backs into the first depot the way that its rig came out, with the timer rolling every step.
fn Game.park_unaided(edit self) {
  for (wheel, steps) in fixtures.way_in(depots.all[0]) {
    @press(keys_to_roll(:backward, wheel))
    @wait(steps)
  }

  @press(" ")
}

test "the spotter and a takeover each cost a star, and the best score is kept" {
  var game = Game.new(80, 8)
  game.press("hh{down}")
  game.wait(1)
  game.press("r{left}\r")
  game.park_unaided()
  expect game.shows("PARKED! ★☆☆")
  game.press("n")
  game.park_unaided()
  expect game.shows("PARKED! ★★★")
  game.press("r{down}\r")
  expect game.shows("PARKED! ★★☆")
  game.press("m")
  expect game.shows("Roadhouse       ★★★") and game.shows("Wool Shed       ☆☆☆")
}

test "the spotter stays through a takeover but not a restart, and the praise names each lost star" {
  var game = Game.new()
  for has_spotter in [true, false] {
    if has_spotter { game.press("h") }
    game.back(0, 20)
    game.press("r{left}\r")
    expect game.shows(" 1.0 m ")
    expect game.shows("Spotter: ↓ Come on back, and hold the wheel there.") == has_spotter
    game.back_along([(0, 80), (-4, 60), (4, 60)])
    game.finish_with(10)
    expect game.shows("New best!")
    expect game.line_with("PARKED!")
      == if has_spotter {
        "PARKED! ★☆☆  Now try it with no spotter and no takeover."
      } else {
        "PARKED! ★★☆  Now try it in one go, with no takeover."
      }

    game.press("n")
    expect not game.shows("Spotter:")
  }
}
