// The spotter as a player meets him, by the keys and the screen. spotter.tests tries his calls on
// many more drives, with no screen.
import ./depots
import ./fixtures
import ./keyboard { down, left, right, up }
import ./player { Game }

// How often a driver reads the spotter's call. One who goes by the clock may act on it late.
type Reading = every_80_cm | timed(period: Duration, delay: Duration)

// Returns the keys that the spotter's words on the screen call for.
fn Game.called_keys(edit self) -> Text? {
  said = @line_with("Spotter:")
  if said.contains("I can't get you in") { return none }
  if said.contains("Press Space") { return " " }
  gear = if said.contains("↑") { up } else { down }
  left.repeat(said.count("←")) + right.repeat(said.count("→")) + gear
}

// Plays by nothing but what the spotter says on the screen, until the rig has parked or crashed, or
// the spotter has given up.
fn Game.obey(edit self, reading: Reading) {
  for _ in 0..200 {
    if @app.attempt.status() is not :driving { return }
    keys = @called_keys()
    if reading is :timed(_, delay) { @spend(delay) }
    @press(keys else " ")
    if keys is none { return }
    match reading {
      :every_80_cm => @wait(8)
      :timed(period, delay) => @spend(period - delay)
    }
  }
}

test "obeying once a second parks a rig that has room to straighten" {
  var game = Game.new(80, 8)
  for (wheel, steps) in [(0, 10), (-8, 40), (6, 100)] { game.back(wheel, steps) }
  game.press(" h")
  expect game.shows("Hitch 1 51°L")
  game.obey(:timed(1s, each(0ms, 400ms)))
  expect game.shows("PARKED! ★★☆")
}

test "the spotter doesn't hold a long turn until it jackknifes" {
  var game = Game.at_job(4, 80, 8)
  for (wheel, steps) in [(4, 50), (5, 90)] {
    fixtures.drive(edit game.app.attempt, :forward, wheel, steps)
  }

  game.press(" h")
  (period, delay) = each((1s, 0ms), (1s, 400ms), (400ms, 400ms))
  game.obey(:timed(period, delay))
  expect game.shows("PARKED!") or game.shows("I can't get you in")
}

test "the whole day can be played with the keys" {
  set_time_limit(120s)
  var game = Game.new(80, 8)
  for place in depots.all {
    expect game.shows(place.name)
    game.press("h")
    game.obey(:every_80_cm)
    expect game.shows("PARKED!")
    game.press("\r")
  }

  expect game.app.screen is :menu(list) and list.selected == 6
}

test "the spotter talks a badly bent road train out and back in" {
  var game = Game.new(80, 8)
  game.app.start(6)
  game.press("aa{down}")
  game.wait(70)
  game.press("h")
  expect game.shows("Pull forward")
  game.obey(:every_80_cm)
  expect game.shows("PARKED!")
}

test "the spotter calls a full turn forward, and gives up at the end of it" {
  var game = Game.at_job(4)
  for (wheel, steps) in [(4, 50), (5, 90)] {
    fixtures.drive(edit game.app.attempt, :forward, wheel, steps)
  }

  game.press(" h")
  expect game.line_with("Spotter:") == "Spotter: ↑ Pull forward, and steer {"→".repeat(13)}"
  for (wheel, steps) in [(-8, 73), (-7, 25), (-5, 50)] {
    fixtures.drive(edit game.app.attempt, :forward, wheel, steps)
  }

  game.press(" ")
  expect game.shows(" 28.8 m ")
  expect game.line_with("Spotter:") == "Spotter: I can't get you in from here. Try the replay."
}

test "the spotter is silent in the replay and after a crash" {
  var game = Game.new()
  game.press("h")
  expect game.shows("Spotter:")
  game.press("r")
  expect not game.shows("Spotter:")
  game.press("raaaaaaaa{down}")
  game.wait(100)
  expect game.shows("JACKKNIFE") and game.find_mark('X') is not none
}

test "the spotter's route is dotted while driving, and comes back after a replay" {
  var game = Game.at_job(6)
  for (key, is_dotted) in [("", false), ("h", true), ("r", false), ("r", true), ("h", false)] {
    game.press(key)
    dots = game.map().flat_map(row => row).count(cell => cell.style.color == :rgb(96, 255, 96))
    expect (dots > 0) == is_dotted
  }
}

test "the spotter's arrows turn the wheel to where its gauge points" {
  var game = Game.at_job(0)
  game.press("aa{down}")
  game.wait(20)
  game.press("h")
  lines = game.frame().text().lines().map(line => line.char_list())
  pointer = lines[21].find('▼') else panic("the wheel has to turn")
  for char in lines[22] {
    if char is '←' | '→' {
      game.press(if char == '←' { left } else { right })
    }
  }

  expect game.app.attempt.wheel != 0 and game.shows("hold the wheel there")
  expect game.frame().text().lines()[21].char_list().find('●') == pointer
}
