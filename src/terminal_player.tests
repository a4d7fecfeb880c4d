// Plays the real main by its keys, on a terminal of 80 by 24 in a simulated machine.
import extra/tui
import server/scenarios {
  HostProcess, becomes_true, read_file_bytes, start_command, wait, write_file,
}
import ./fixtures { logbook_with, parked }
import ./keyboard { Player, down, first_21, keys_to_roll }
import ./logbook
import ./main
import ./rig { Notch }

pub const logbook_at_home = "home/.road-train-logbook"

// Runs a scene on a machine that has the game, and a folder named home. Unless it `has_faults`,
// nothing goes wrong there but what the scene does.
pub fn on_machine(settings: [Str] = ["HOME=home"], has_faults: Bool = false, scene: fn()) {
  if not has_faults { run_as_written() }
  scenarios.run(main.main, autostart: false, settings: settings, files: [("home/notes", "")], scene)
}

pub data OpenGame { process: HostProcess }

// Starts a game, and waits for its menu.
pub fn OpenGame.new(arguments: Str = "") -> OpenGame {
  game = OpenGame { process: start_command(arguments, has_terminal: true) }
  expect becomes_true(1s, () => game.shows("Enter start"))
  game
}

pub fn OpenGame.frame(self) -> tui.Frame {
  var pane = tui.Pane.new(80, 24, 0)
  _ = pane.push(@process.terminal_output().bytes)
  pane.frame(0)
}

pub fn OpenGame.screen(self) -> Text { @frame().text() }

// Returns the lines of the map.
pub fn OpenGame.map(self) -> Text { @screen().lines()[1..20].join("\n") }

pub fn OpenGame.shows(self, text: Str) -> Bool { @screen().contains(text) }

// Returns the name and the figures of each depot that the menu has a run for.
pub fn OpenGame.runs(self) -> List<Text> {
  lines = @screen().lines().filter(line => line.contains("★"))
  lines.map(
    line => line.cut('.').1?.words().filter(word => not word.contains("▆")).join(" ") else ""
  )
}

// The wait is long enough for a lone Esc to count, and shorter than a step.
pub fn OpenGame.press(self, keys: Str) {
  @process.type_text(keys)
  wait(70ms)
}

pub OpenGame is Player {
  fn back_and_stop(edit self, wheel: Notch, steps: Int) {
    @process.type_text(keys_to_roll(:backward, wheel))
    wait(100ms * steps + 50ms)
    @press(" ")
  }
}

pub fn OpenGame.quit(self) {
  @process.type_text("q")
  expect @process.wait_for_exit(5s) == 0
}

pub fn OpenGame.kill(self) {
  @process.signal(:kill)
  _ = @process.wait_for_exit(1s)
}

pub fn runs_in_next_game(arguments: Str = "") -> List<Text> {
  game = OpenGame(arguments)
  runs = game.runs()
  game.kill()
  runs
}

// Returns the heading of the drive that a new game returns to, if one is waiting.
pub fn waiting_in_next_game() -> Text? {
  game = OpenGame()
  is_waiting = game.shows("A drive is waiting")
  game.press("\x1b")
  heading = game.screen().lines()[0].words().list().join(" ")
  game.kill()
  if is_waiting { heading } else { none }
}

pub fn saved_steps(depot: Str) -> Size? {
  book = logbook.decode(read_file_bytes(logbook_at_home) else panic("the logbook is gone"))
  book.best.by_depot.get(depot)?.now()
}

pub fn leave_the_15_m_drive() {
  var game = OpenGame()
  game.press("\r")
  game.back_along(first_21[..2])
  game.quit()
}

// Backs 1 m at Two Up, and then turns the wheel.
pub fn game_at_two_up() -> OpenGame {
  var game = OpenGame()
  game.press("{down.repeat(3)}\r")
  game.back_and_stop(0, 10)
  game.press("dd")
  game
}

// Opens a game that Esc will park, some steps beyond the middle of a job's bay. The logbook has a
// run of 31.0 m for Roadhouse, and one for The Bore.
pub fn game_about_to_park(job: Size, beyond: Int) -> OpenGame {
  book = logbook_with([parked(0), parked(2)], waiting: parked(job, beyond))
  write_file(logbook_at_home, book.encode())
  OpenGame()
}
