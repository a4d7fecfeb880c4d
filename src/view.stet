// What the screen shows, and what each key does.
import extra/term_ui as ui
import extra/tui { Frame, Key }
import ./app { App }
import ./attempt { Attempt }
import ./picture { Picture }
import ./rig { Gear }
import ./scene

// The rig creeps backward at 1 m/s, and pulls forward at 2.5 m/s.
table step_time(gear: Gear) -> Duration {
  :backward => 100ms
  :forward  => 40ms
}

// This runs again after every key or timer, so the state changes only inside a handler.
pub fn show(edit app: App) {
  drive(edit app.attempt)
  if is_pressed('q') { ui.quit() }

  ui.label(" {app.attempt.depot.name}   {rig.meters(app.attempt.now())}")
  ui.canvas((edit frame) => draw_map(edit frame, app.attempt))
  ui.label(" ←→ steer  C center  ↓ back  ↑ forward  Space stop  Q quit")
}

// A letter works in either case, and may stand in for an arrow.
fn is_pressed(letter: Char, arrow: Key? = none) -> Bool {
  ui.is_pressed(:char(letter))
    or ui.is_pressed(:char(letter.upper_ascii()))
    or (arrow is some(key) and ui.is_pressed(key))
}

fn drive(edit attempt: Attempt) {
  if is_pressed('a', :left) { attempt.steer(1) }
  if is_pressed('d', :right) { attempt.steer(-1) }
  if is_pressed('c') { attempt.steer(-attempt.wheel) }
  if is_pressed('s', :down) { attempt.shift(:backward) }
  if is_pressed('w', :up) { attempt.shift(:forward) }
  if ui.is_pressed(:char(' ')) { attempt.shift(none) }
  if attempt.gear is some(gear) and ui.every("roll", step_time(gear)) { attempt.roll() }
}

fn draw_map(edit frame: Frame, attempt: Attempt) {
  var picture = Picture.new(scene.overview(attempt.depot, frame.columns, frame.rows))
  scene.paint_depot(edit picture, attempt.depot)
  scene.paint_rig(edit picture, attempt.rig())
  picture.draw(edit frame)
}
