// Plays the real main by its keys, on a terminal of 80 by 24 in a simulated machine.
import extra/tui
import server/scenarios { HostProcess, becomes_true, start_command, wait }
import ./keyboard { Player, keys_to_roll }
import ./main
import ./rig { Notch }

// Runs a scene on a machine that has the game, and a folder named home. Unless it `has_faults`,
// nothing goes wrong there but what the scene does.
pub fn on_machine(settings: [Str] = ["HOME=home"], has_faults: Bool = false, scene: fn()) {
  if not has_faults { run_as_written() }
  scenarios.run(main.main, autostart: false, settings: settings, files: [("home/notes", "")], scene)
}

pub data OpenGame { process: HostProcess }

// Starts a game, and waits for its menu.
pub fn OpenGame.new(arguments: Str = "") -> OpenGame {
  game = OpenGame { process: start_command(arguments, has_terminal: true) }
  expect becomes_true(1s, () => game.shows("Enter start"))
  game
}

pub fn OpenGame.frame(self) -> tui.Frame {
  var pane = tui.Pane.new(80, 24, 0)
  _ = pane.push(@process.terminal_output().bytes)
  pane.frame(0)
}

pub fn OpenGame.screen(self) -> Text { @frame().text() }

pub fn OpenGame.shows(self, text: Str) -> Bool { @screen().contains(text) }

// Returns the name and the figures of each depot that the menu has a run for.
pub fn OpenGame.runs(self) -> List<Text> {
  lines = @screen().lines().filter(line => line.contains("★"))
  lines.map(
    line => line.cut('.').1?.words().filter(word => not word.contains("▆")).join(" ") else ""
  )
}

// The wait is long enough for a lone Esc to count, and shorter than a step.
pub fn OpenGame.press(self, keys: Str) {
  @process.type_text(keys)
  wait(70ms)
}

pub OpenGame is Player {
  fn back_and_stop(edit self, wheel: Notch, steps: Int) {
    @process.type_text(keys_to_roll(:backward, wheel))
    wait(100ms * steps + 50ms)
    @press(" ")
  }
}

pub fn OpenGame.quit(self) {
  @process.type_text("q")
  expect @process.wait_for_exit(5s) == 0
}

pub fn OpenGame.kill(self) {
  @process.signal(:kill)
  _ = @process.wait_for_exit(1s)
}
