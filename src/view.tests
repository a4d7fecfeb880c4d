// A Session runs the view with no terminal.

const left = "\x1b[D"
const right = "\x1b[C"
const up = "\x1b[A"
const down = "\x1b[B"

type Game { app: App, session: ui.Session }

fn Game.new(columns: Int = 80, rows: Int = 24) -> Game {
  var game = Game { app: App.new(), session: ui.Session.new((columns, rows)) }
  _ = game.frame()
  game
}

fn Game.frame(edit self) -> Frame {
  edit app = @app
  @session.render((edit provider) => with ui.View = edit provider { show(edit app) })
}

fn Game.shows(edit self, text: Str) -> Bool { @frame().text().contains(text) }

fn Game.press(edit self, keys: Str) {
  @session.send_keys(keys, uses_alt: false)
  _ = @frame()
}

// Lets the timer fire this many times, if one is running.
fn Game.wait(edit self, beats: Int) {
  for _ in 0..beats {
    @session.advance(@session.next_timeout() else return)
    _ = @frame()
  }
}

test "arrows and letters steer" {
  var game = Game.new()
  game.press("{left}{left}aA{right}")
  expect game.app.attempt.wheel == 3
  game.press("cd")
  expect game.app.attempt.wheel == -1
}

test "the rig keeps rolling until it's stopped" {
  var game = Game.new()
  start = game.app.attempt.rig().axles[0].at
  game.press(down)
  game.wait(12)
  game.press(up)
  game.wait(2)
  game.press(" ")
  game.wait(5)
  expect game.shows("1.4 m") and (start.x - game.app.attempt.rig().axles[0].at.x).is_near(1.0, 0.01)
}

test "any size of terminal can be drawn on" {
  var game = Game.new(each(0, 1, 7, 200), each(0, 1, 5, 60))
  game.press(down)
  game.wait(1)
  expect game.app.attempt.now() == 1
}

// Returns the column and row of the map at which this mark is drawn.
fn Game.find_mark(edit self, mark: Char) -> (Size, Size)? {
  lines = @frame().text().lines().map(line => line.char_list())
  for row, line in lines[1..20] {
    if line.find(mark) is some(column) { return (column, row) }
  }

  none
}

test "a jackknife is announced, and its hitch is marked on the map" {
  var game = Game.new()
  game.press("aaaaaaaa{down}")
  game.wait(100)
  expect game.shows("JACKKNIFE at hitch 1!") and game.shows("Hitch 1 77°R")
  camera = scene.overview(game.app.attempt.depot, 80, 19)
  expect game.find_mark('X') == camera.cell_at(game.app.attempt.rig().hitch(1))
}
