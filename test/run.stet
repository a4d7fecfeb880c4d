// Types into the built program, PROGRAM, on a terminal of its own, and checks what it draws.
//
// Keep this to what only a real terminal and a real disk show. Test whole screens with a
// ui.Session.
import exec
import io
import net
import settings
import tasks
import extra/tui

const home = "\x1b[H"

// Plays the program's output on `screen`, which is a terminal emulator, until that shows `text`.
fn wait_for(terminal: net.Conn, edit screen: tui.Pane, text: Str) {
  while not screen.frame(0).text().contains(text) {
    output = tasks.limit_waits(10s, () => terminal.next()) catch _ { none }
    _ = screen.push(output else panic("it didn't show {text}, but {screen.frame(0).text()}"))
  }
}

// Starts a game, types each turn's keys and waits for its text, and quits.
fn play(turns: [(Str, Str)]) {
  program = settings.program("PROGRAM") else panic("PROGRAM isn't set")
  options = exec.Start {
    input: :terminal,
    output: :terminal,
    rows: 24,
    columns: 80,
    input_permit: exec.any_input(),
    settings: [exec.EnvVar { name: "HOME", value: "." }],  // This keeps it out of your own logbook.
  }

  :started(child) = exec.start(program, options) else panic("it didn't start")
  terminal = Exec.stream(child, :input) else panic("it has no terminal")
  var screen = tui.Pane.new(80, 24, 0)
  for (keys, text) in turns {
    terminal.add(keys.bytes)
    wait_for(terminal, edit screen, text)
  }

  terminal.add("q".bytes)

  // Read to the end, since it can't end while the terminal's buffer is full.
  while tasks.limit_waits(10s, () => terminal.next()) is not none {}
  if not exec.wait_for_end(child) is :exited(0) { panic("it didn't end cleanly") }
}

// Leaves an hour's drive waiting at The Last Job: half a meter forward and back, 5,143 times.
fn write_long_drive() {
  shunt = `{"gear":"forward","wheel":0},`.repeat(5) + `{"gear":"backward","wheel":0},`.repeat(5)
  io.save(".road-train-logbook", concat([
    `{"best_runs":[],"waiting":{"depot":"The Last Job","steps":[`,
    shunt.repeat(5143).trim_suffix(","),
    `],"wheel":0,"has_taken_over":false,"has_used_spotter":false}}`,
  ]))
}

fn main() {
  play([("", "Roadhouse"), ("\rs", "1.0 m")])
  play([("", "A drive is waiting at Roadhouse")])

  write_long_drive()
  play([("", "waiting at The Last Job"), ("\r", "Enter again")])
  play([("", "waiting at The Last Job"), ("m", "5,143 shunts"), ("aa", "Wheel 10°L")])
  play([("", "waiting at The Last Job"), ("m", "Wheel 10°L"), ("r{home}", " 0.0 m of 5143.0 m")])
  play([
    ("", "waiting at The Last Job"),
    ("mgaa", "Wheel 20°L"),
    ("zr{home}", " 0.0 m of 5143.0 m"),
  ])
}
