// Plays the game by its keys, for the other tests. A Session runs the view with no terminal.
import extra/term_ui as ui
import extra/tui { Frame }
import ./app { App }
import ./attempt { Attempt }
import ./camera { Camera }
import ./depot { Depot }
import ./gauges
import ./keyboard { Player, down, home, keys_to_roll, right, up }
import ./logbook { Logbook, Verdict }
import ./rig { Notch, Rig }
import ./scene
import ./sight { Cell }
import ./view

pub data Game { app: App, session: ui.Session }

// Leaves the game on its menu.
pub fn Game.opened(take book: Logbook, columns: Int = 80, rows: Int = 24) -> Game {
  var game = Game { app: App.new(book), session: ui.Session.new((columns, rows)) }
  _ = game.frame()
  game
}

// Starts the first job.
pub fn Game.new(columns: Int = 80, rows: Int = 24) -> Game {
  var game = Game.opened(Logbook.new(), columns, rows)
  game.press("\r")
  game
}

pub fn Game.at_job(job: Size, columns: Int = 80, rows: Int = 24) -> Game {
  var game = Game.new(columns, rows)
  game.press("m{down.repeat(job)}\r")
  game
}

pub fn Game.at(take place: Depot, columns: Int = 80, rows: Int = 24) -> Game {
  var game = Game.new(columns, rows)
  game.app.attempt = Attempt.new(place)
  game
}

// There's no file here, and every save succeeds.
pub fn Game.frame(edit self) -> Frame {
  edit app = @app
  @session.render((edit provider) => with ui.View = edit provider {
    view.show(edit app, (edit best, run) => Verdict {
      is_new_best: best.enter(run),
      is_saved: true,
    })
  })
}

pub fn Game.shows(edit self, text: Str) -> Bool { @frame().text().contains(text) }

pub fn Game.line_with(edit self, text: Str) -> Text {
  screen = @frame().text()
  line = screen.lines().first_where(each => each.contains(text)) else panic("no {text} in {screen}")
  line.trim()
}

pub fn Game.press(edit self, keys: Str) {
  @session.send_keys(keys, uses_alt: false)
  _ = @frame()
}

// Lets the timer fire this many times, if one is running.
pub fn Game.wait(edit self, beats: Int) {
  for _ in 0..beats {
    @session.advance(@session.next_timeout() else return)
    _ = @frame()
  }
}

// Lets some time go by, with each of the timer's beats in it.
pub fn Game.spend(edit self, time: Duration) {
  var remaining = time
  while remaining > 0ms {
    beat = min(@session.next_timeout() else remaining, remaining)
    @session.advance(beat)
    _ = @frame()
    remaining -= beat
  }
}

// Backs for some steps, and leaves the rig rolling. Only the last step is drawn, to save time.
pub fn Game.back(edit self, wheel: Notch, steps: Int) {
  @press(keys_to_roll(:backward, wheel))
  for _ in 1..steps { @app.attempt.roll() }
  @wait(1)
}

pub Game is Player {
  fn back_and_stop(edit self, wheel: Notch, steps: Int) {
    @back(wheel, steps)
    @press(" ")
  }
}

// The map has the heading above it, and the gauges, the remark and the keys below.
pub fn Game.map(edit self) -> List<List<Cell>> {
  screen = sight.cells(@frame())
  copy screen[1..screen.size - 4]
}

pub fn Game.overview(edit self, place: Depot) -> Camera {
  frame = @frame()
  scene.overview(place, frame.columns, frame.rows - 5)
}

// Expects the map to show this rig in this depot, and nothing else that's solid or gray.
pub fn Game.expect_map(edit self, current: Rig, place: Depot) {
  camera = @overview(place)
  expect sight.misdrawn(@map(), camera, current, place) == []
}

// Expects the gauges to be for this rig and this wheel, and their titles to say so.
pub fn Game.expect_gauges(edit self, current: Rig, wheel: Notch) {
  screen = @frame()
  var expected = Frame.new((screen.columns, 2))
  gauges.draw(edit expected, current, wheel)
  expect sight.cells(screen)[screen.rows - 4..screen.rows - 2] == sight.cells(expected)[..]

  titles = screen.text().lines()[screen.rows - 4].words().list().join(" ")
  expect titles.contains("Wheel {5 * wheel.abs()}°")
  for hitch in 1..=current.trailers() {
    expect titles.contains("Hitch {hitch} {current.hitch_degrees(hitch).abs().floor()}°")
  }
}

// Opens the replay, and winds forward from its start.
pub fn Game.replay_at(edit self, moment: Size) {
  @press("r{home}" + right.repeat(moment / 10) + up.repeat(moment % 10))
}

// Returns the column and row of the map at which this mark is drawn.
pub fn Game.find_mark(edit self, mark: Char) -> (Size, Size)? {
  sight.find_all(@map(), mark).first()
}

pub fn jackknifed() -> Game {
  var game = Game.new()
  game.press("aaaaaaaa{down}")
  game.wait(100)
  game
}
