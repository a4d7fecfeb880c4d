// The keys at the wheel and in the menu. replay.tests has those of the replay.
import ./fixtures
import ./keyboard { down, left, right, up }
import ./player { Game, jackknifed }
import ./sight

fn Game.expect_ignored(edit self, key: Str) {
  (app, screen) = (copy @app, sight.cells(@frame()))
  @press(key)
  @wait(1)
  expect @app == app and sight.cells(@frame()) == screen
}

test "arrows and letters steer" {
  var game = Game.new()
  game.press("{left}{left}aA{right}")
  expect game.app.attempt.wheel == 3
  game.press("cd")
  expect game.app.attempt.wheel == -1
}

test "the rig keeps rolling until it's stopped" {
  var game = Game.new()
  start = game.app.attempt.rig().axles[0].at
  game.press(down)
  game.wait(12)
  game.press(up)
  game.wait(2)
  game.press(" ")
  game.wait(5)
  expect game.shows("1.4 m") and (start.x - game.app.attempt.rig().axles[0].at.x).is_near(1.0, 0.01)
}

test "the rig backs at 1 m/s and pulls forward at 2.5 m/s, even while a key repeats" {
  (key, distance) = each((down, "2.0 m"), (up, "5.0 m"))
  var game = Game.at(fixtures.yard(1), 80, 8)
  for _ in 0..100 {
    game.press(key)
    game.session.advance(20ms)
  }

  expect game.shows(" {distance} ")
}

test "the menu starts any depot, and going back from it keeps the attempt" {
  var game = Game.new()
  game.press(down)
  game.wait(3)
  game.press("m{up}")
  game.wait(3)
  expect game.shows("The Last Job") and game.shows("> 1. Roadhouse")
  game.press("\x1b")
  expect game.shows("0.3 m") and game.shows("STOPPED")
  game.press("m{down.repeat(9)}\r")
  expect game.shows("The Last Job") and game.shows("Hitch 3") and game.app.attempt.now() == 0
}

test "N starts again after a crash" {
  var game = jackknifed()
  game.press("n")
  var fresh = Game.new()
  expect game.frame().text() == fresh.frame().text()
}

test "the zoom stays through a restart and another depot, and Z does nothing in the menu" {
  var game = Game.new(), zoomed = Game.at_job(1)
  game.press("znmz{down}\r")
  expect game.shows("Wool Shed") and game.map() != zoomed.map()
  zoomed.press("z")
  expect game.map() == zoomed.map()
}

test "after a scrape, only the keys that are listed do anything" {
  var game = Game.new()
  game.press(up)
  game.wait(1)
  expect game.line_with("Roadhouse").ends_with("1 shunt   ↑ FORWARD")
  game.wait(100)
  expect game.line_with("Roadhouse").ends_with(" 5.6 m   1 shunt     STOPPED")
  expect game.line_with("SCRAPE") == "SCRAPE! The truck's front left corner hit the fence."
  expect game.line_with("Z zoom") == "R replay and take over  Z zoom  N start again  M menu  Q quit"
  for key in ["h", left, down, "\r"] { game.expect_ignored(key) }

  game.press("r")
  expect game.line_with("Esc back") == "←→ wind  ↓↑ inch  Space play  T tracks  Esc back"
  game.expect_ignored("j")
  game.press(left)
  expect game.shows("REPLAY 4.6 m") and game.shows("T tracks  Enter take over  Esc back")
}
