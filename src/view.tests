import ./depot
import ./depots
import ./fixtures
import ./keyboard { Player, down, end, home, keys_to_roll, left, right, up }
import ./paint { unit_paint }
import ./player { Game }
import ./scene
import ./sight

test "arrows and letters steer" {
  var game = Game.new()
  game.press("{left}{left}aA{right}")
  expect game.app.attempt.wheel == 3
  game.press("cd")
  expect game.app.attempt.wheel == -1
}

test "the rig keeps rolling until it's stopped" {
  var game = Game.new()
  start = game.app.attempt.rig().axles[0].at
  game.press(down)
  game.wait(12)
  game.press(up)
  game.wait(2)
  game.press(" ")
  game.wait(5)
  expect game.shows("1.4 m") and (start.x - game.app.attempt.rig().axles[0].at.x).is_near(1.0, 0.01)
}

test "any size of terminal can be drawn on" {
  var game = Game.new(each(0, 1, 7, 200), each(0, 1, 5, 60))
  game.press(down)
  game.wait(1)
  expect game.app.attempt.now() == 1
}

// Returns the column and row of the map at which this mark is drawn.
fn Game.find_mark(edit self, mark: Char) -> (Size, Size)? { sight.find_all(@map(), mark).first() }

test "a jackknife is announced, and its hitch is marked on the map" {
  var game = jackknifed()
  expect game.shows("JACKKNIFE at hitch 1!") and game.shows("Hitch 1 77°R")
  camera = scene.overview(game.app.attempt.depot, 80, 19)
  expect game.find_mark('X') == camera.cell_at(game.app.attempt.rig().hitch(1))
}

fn jackknifed() -> Game {
  var game = Game.new()
  game.press("aaaaaaaa{down}")
  game.wait(100)
  game
}

test "J finds where the jackknife began, and Enter takes over from there" {
  var game = Game.new()
  game.press("dd{down}")
  game.wait(20)
  game.press("caaaaaaaa")
  game.wait(100)
  history = game.app.attempt.history
  game.press("r\r")
  expect game.shows("REPLAY") and not game.shows("take over")
  game.press("j")
  expect game.shows("The jackknife began here") and game.find_mark('X') is none
  moment = game.app.moment()
  camera = scene.overview(game.app.attempt.depot, 80, 19)
  expect game.find_mark('◆') == camera.cell_at(history[moment].rig.hitch(1))

  game.press("\r")
  expect game.shows("STOPPED") and game.shows("Wheel 40°L")
  expect game.app.attempt.history[..] == history[..moment + 1]
}

test "the replay winds, inches and plays, and leaves the attempt as it was" {
  var game = jackknifed()
  before = game.frame().text()
  game.press("r{left}{left}{down}{down}{up}{right}")
  expect game.shows("REPLAY 2.8 m")
  game.press("{home}{left} ")
  game.wait(7)
  expect game.shows("REPLAY 0.7 m")
  game.press("{end}{right}")
  expect game.shows("REPLAY 3.9 m") and game.shows("JACKKNIFE")
  game.press("\x1b")
  expect game.frame().text() == before
}

test "the rig doesn't roll during a replay, or after it" {
  var game = Game.new()
  game.press(down)
  game.wait(3)
  game.press("r")
  game.wait(3)
  game.press("r")
  game.wait(3)
  expect game.app.attempt.now() == 3
}

test "the menu starts any depot, and going back from it keeps the attempt" {
  var game = Game.new()
  game.press(down)
  game.wait(3)
  game.press("m{up}")
  game.wait(3)
  expect game.shows("The Last Job") and game.shows("> 1. Roadhouse")
  game.press("\x1b")
  expect game.shows("0.3 m") and game.shows("STOPPED")
  game.press("m{down.repeat(9)}\r")
  expect game.shows("The Last Job") and game.shows("Hitch 3") and game.app.attempt.now() == 0
}

test "N starts again after a crash" {
  var game = jackknifed()
  game.press("n")
  var fresh = Game.new()
  expect game.frame().text() == fresh.frame().text()
}

// Returns the keys that the spotter's words on the screen call for.
fn Game.called_keys(edit self) -> Text? {
  said = @line_with("Spotter:")
  if said.contains("I can't get you in") { return none }
  if said.contains("Press Space") { return " " }
  gear = if said.contains("↑") { up } else { down }
  left.repeat(said.count("←")) + right.repeat(said.count("→")) + gear
}

// How often a driver reads the spotter's call. One who goes by the clock may act on it late.
type Reading = every_80_cm | timed(period: Duration, delay: Duration)

// Plays by nothing but what the spotter says on the screen, until the rig has parked or crashed, or
// the spotter has given up.
fn Game.obey(edit self, reading: Reading) {
  for _ in 0..200 {
    if @app.attempt.status() is not :driving { return }
    keys = @called_keys()
    if reading is :timed(_, delay) { @spend(delay) }
    @press(keys else " ")
    if keys is none { return }
    match reading {
      :every_80_cm => @wait(8)
      :timed(period, delay) => @spend(period - delay)
    }
  }
}

test "obeying once a second parks a rig that has room to straighten" {
  var game = Game.new(80, 8)
  for (wheel, steps) in [(0, 10), (-8, 40), (6, 100)] { game.back(wheel, steps) }
  game.press(" h")
  expect game.shows("Hitch 1 51°L")
  game.obey(:timed(1s, each(0ms, 400ms)))
  expect game.shows("PARKED! ★★☆")
}

test "the spotter doesn't hold a long turn until it jackknifes" {
  var game = Game.at_job(4, 80, 8)
  for (wheel, steps) in [(4, 50), (5, 90)] {
    fixtures.drive(edit game.app.attempt, :forward, wheel, steps)
  }

  game.press(" h")
  (period, delay) = each((1s, 0ms), (1s, 400ms), (400ms, 400ms))
  game.obey(:timed(period, delay))
  expect game.shows("PARKED!") or game.shows("I can't get you in")
}

test "the whole day can be played with the keys" {
  set_time_limit(120s)
  var game = Game.new(80, 8)
  for place in depots.all {
    expect game.shows(place.name)
    game.press("h")
    game.obey(:every_80_cm)
    expect game.shows("PARKED!")
    game.press("\r")
  }

  expect game.app.screen is :menu(list) and list.selected == 6
}

// Backs into the first depot the way that its rig came out, with the timer rolling every step.
fn Game.park_unaided(edit self) {
  for (wheel, steps) in fixtures.way_in(depots.all[0]) {
    @press(keys_to_roll(:backward, wheel))
    @wait(steps)
  }

  @press(" ")
}

test "the spotter and a takeover each cost a star, and the best score is kept" {
  var game = Game.new(80, 8)
  game.press("hh{down}")
  game.wait(1)
  game.press("r{left}\r")
  game.park_unaided()
  expect game.shows("PARKED! ★☆☆")
  game.press("n")
  game.park_unaided()
  expect game.shows("PARKED! ★★★")
  game.press("r{down}\r")
  expect game.shows("PARKED! ★★☆")
  game.press("m")
  expect game.shows("Roadhouse       ★★★") and game.shows("Wool Shed       ☆☆☆")
}

test "a close-up has the crash in the middle" {
  var game = jackknifed()
  game.press("z")
  expect game.find_mark('X') == (40, 9)
}

test "any keys, at any size, leave a game that can be drawn" (choices: List<u8>, size: (u8, u8)) {
  var game = Game.new(size.0 % 90, size.1 % 12)
  for choice in choices.first_items(40) {
    events = game.session.active_events()
    game.session.send_event(events[choice % events.size])
    _ = game.frame()
    game.wait(choice % 4)
    expect game.app.moment() <= game.app.attempt.now()
  }
}

// Returns the units whose color is on a line of Braille dots.
fn Game.units_with_tracks(edit self) -> List<Size> {
  lines = @frame()
    .runs()
    .flat_map(row => row)
    .filter(run => { run.text.char_list().count(char => char is '⠁'..='⣿') > 2 })
  units: List<Size> = [0, 1, 2, 3]
  units.filter(unit => lines.any(run => run.style.color == unit_paint(unit).rgb.color()))
}

test "T shows one unit's tracks at a time" {
  var game = Game.new(160, 48)
  game.app.start(5)
  fixtures.back_in(edit game.app.attempt)
  game.press("r")
  for unit in [1, 2, 3, 0] {
    game.press("t")
    expect game.units_with_tracks() == [unit]
  }

  game.press("t")
  expect game.shows("All tracks") and game.units_with_tracks().size > 1
}

test "an hour of driving in circles can be replayed from its start" {
  set_time_limit(120s)
  var game = Game.at(fixtures.yard(3))
  fixtures.drive(edit game.app.attempt, :forward, -3, 120)
  fixtures.drive(edit game.app.attempt, :forward, 3, 89_880)
  expect game.app.attempt.status() is :driving
  expect game.app.attempt.rig().axles.all(axle => axle.facing.length().is_near(1.0, 1e-9))
  game.press("r{home}")
  expect game.shows("0.0 m of 9000.0 m")
}

test "a corner is marked as it comes close, and again when it scrapes" {
  var game = Game.at(fixtures.yard(1, [depot.round(:tree, 22.0, 27.2, 1.0)]))
  camera = scene.overview(game.app.attempt.depot, 80, 19)
  game.press(down)
  game.wait(30)
  expect game.shows("Trailer 1's rear left corner is 0.78 m from the gum tree.")
  expect game.find_mark('!') == camera.cell_at(game.app.attempt.rig().body(1).corner(:rear_left))
  game.wait(30)
  expect game.shows("SCRAPE! Trailer 1's rear left corner hit the gum tree.")
  expect game.find_mark('X') == camera.cell_at(game.app.attempt.rig().body(1).corner(:rear_left))
}

test "the spotter talks a badly bent road train out and back in" {
  var game = Game.new(80, 8)
  game.app.start(6)
  game.press("aa{down}")
  game.wait(70)
  game.press("h")
  expect game.shows("Pull forward")
  game.obey(:every_80_cm)
  expect game.shows("PARKED!")
}

test "the rig backs at 1 m/s and pulls forward at 2.5 m/s, even while a key repeats" {
  (key, distance) = each((down, "2.0 m"), (up, "5.0 m"))
  var game = Game.at(fixtures.yard(1), 80, 8)
  for _ in 0..100 {
    game.press(key)
    game.session.advance(20ms)
  }

  expect game.shows(" {distance} ")
}

test "the spotter is silent in the replay and after a crash" {
  var game = Game.new()
  game.press("h")
  expect game.shows("Spotter:")
  game.press("r")
  expect not game.shows("Spotter:")
  game.press("raaaaaaaa{down}")
  game.wait(100)
  expect game.shows("JACKKNIFE") and game.find_mark('X') is not none
}

test "the zoom stays through a restart and another depot, and Z does nothing in the menu" {
  var game = Game.new(), zoomed = Game.at_job(1)
  game.press("znmz{down}\r")
  expect game.shows("Wool Shed") and game.map() != zoomed.map()
  zoomed.press("z")
  expect game.map() == zoomed.map()
}

test "the heading names the tracks that T shows, and each replay opens on all of them" {
  var game = Game.at_job(3)
  game.back(0, 50)
  game.press("r")
  for tracks in ["All tracks", "Trailer 1", "Trailer 2", "The truck", "All tracks"] {
    expect game.line_with("REPLAY").contains(tracks)
    game.press("t")
  }

  game.press("rr")
  expect game.line_with("REPLAY").contains("All tracks")
}

test "after a scrape, only the keys that are listed do anything" {
  var game = Game.new()
  game.press(up)
  game.wait(1)
  expect game.line_with("Roadhouse").ends_with("1 shunt   ↑ FORWARD")
  game.wait(100)
  expect game.line_with("Roadhouse").ends_with(" 5.6 m   1 shunt     STOPPED")
  expect game.line_with("SCRAPE") == "SCRAPE! The truck's front left corner hit the fence."
  expect game.line_with("Z zoom") == "R replay and take over  Z zoom  N start again  M menu  Q quit"
  for key in ["h", left, down, "\r"] { game.expect_ignored(key) }

  game.press("r")
  expect game.line_with("Esc back") == "←→ wind  ↓↑ inch  Space play  T tracks  Esc back"
  game.expect_ignored("j")
  game.press(left)
  expect game.shows("REPLAY 4.6 m") and game.shows("T tracks  Enter take over  Esc back")
}

fn Game.expect_ignored(edit self, key: Str) {
  (app, screen) = (copy @app, sight.cells(@frame()))
  @press(key)
  @wait(1)
  expect @app == app and sight.cells(@frame()) == screen
}

test "the spotter stays through a takeover but not a restart, and the praise names each lost star" {
  var game = Game.new()
  for has_spotter in [true, false] {
    if has_spotter { game.press("h") }
    game.back(0, 20)
    game.press("r{left}\r")
    expect game.shows(" 1.0 m ")
    expect game.shows("Spotter: ↓ Come on back, and hold the wheel there.") == has_spotter
    game.back_along([(0, 80), (-4, 60), (4, 60)])
    game.finish_with(10)
    expect game.shows("New best!")
    expect game.line_with("PARKED!")
      == if has_spotter {
        "PARKED! ★☆☆  Now try it with no spotter and no takeover."
      } else {
        "PARKED! ★★☆  Now try it in one go, with no takeover."
      }

    game.press("n")
    expect not game.shows("Spotter:")
  }
}

test "the spotter calls a full turn forward, and gives up at the end of it" {
  var game = Game.at_job(4)
  for (wheel, steps) in [(4, 50), (5, 90)] {
    fixtures.drive(edit game.app.attempt, :forward, wheel, steps)
  }

  game.press(" h")
  expect game.line_with("Spotter:") == "Spotter: ↑ Pull forward, and steer {"→".repeat(13)}"
  for (wheel, steps) in [(-8, 73), (-7, 25), (-5, 50)] {
    fixtures.drive(edit game.app.attempt, :forward, wheel, steps)
  }

  game.press(" ")
  expect game.shows(" 28.8 m ")
  expect game.line_with("Spotter:") == "Spotter: I can't get you in from here. Try the replay."
}
