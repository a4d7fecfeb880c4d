// What the screen shows, and what each key does.
import extra/term_ui as ui
import extra/tui { Frame, Key, Style }
import ./app { App }
import ./attempt { Attempt }
import ./gauges
import ./remarks { Remark, Tone }
import ./picture { Picture }
import ./rig { Gear }
import ./scene

// The rig creeps backward at 1 m/s, and pulls forward at 2.5 m/s.
table step_time(gear: Gear) -> Duration {
  :backward => 100ms
  :forward  => 40ms
}

// This runs again after every key or timer, so the state changes only inside a handler.
pub fn show(edit app: App) {
  drive(edit app.attempt)
  if is_pressed('q') { ui.quit() }

  attempt = app.attempt
  remark = remarks.about(attempt.status(), attempt.rig(), attempt.depot, attempt.gear is none)
    else Remark { text: attempt.depot.job, tone: :plain }
  ui.label(" {attempt.depot.name}   {rig.meters(attempt.now())}")
  ui.canvas((edit frame) => draw_map(edit frame, attempt, remark))
  ui.canvas(height: :fixed(gauges.rows), (edit frame) => {
    gauges.draw(edit frame, attempt.rig(), attempt.wheel)
  })

  ui.label(" {remark.text}", style: tone_style(remark.tone))
  ui.label(" ←→ steer  C center  ↓ back  ↑ forward  Space stop  Q quit")
}

// A letter works in either case, and may stand in for an arrow.
fn is_pressed(letter: Char, arrow: Key? = none) -> Bool {
  ui.is_pressed(:char(letter))
    or ui.is_pressed(:char(letter.upper_ascii()))
    or (arrow is some(key) and ui.is_pressed(key))
}

fn drive(edit attempt: Attempt) {
  if is_pressed('a', :left) { attempt.steer(1) }
  if is_pressed('d', :right) { attempt.steer(-1) }
  if is_pressed('c') { attempt.steer(-attempt.wheel) }
  if is_pressed('s', :down) { attempt.shift(:backward) }
  if is_pressed('w', :up) { attempt.shift(:forward) }
  if ui.is_pressed(:char(' ')) { attempt.shift(none) }
  if attempt.gear is some(gear) and ui.every("roll", step_time(gear)) { attempt.roll() }
}

fn draw_map(edit frame: Frame, attempt: Attempt, remark: Remark) {
  var picture = Picture.new(scene.overview(attempt.depot, frame.columns, frame.rows))
  scene.paint_depot(edit picture, attempt.depot)
  scene.paint_rig(edit picture, attempt.rig())
  picture.draw(edit frame)
  if remark.spot is some(spot) and picture.camera.cell_at(spot) is some((column, row)) {
    frame.put(column, row, if remark.tone is :bad { "X" } else { "!" }, tone_style(remark.tone))
  }
}

table tone_style(tone: Tone) -> Style {
  :plain   => Style {}
  :warning => Style { color: :rgb(0, 0, 0), background: :rgb(255, 160, 0), bold: true }
  :bad     => Style { color: :rgb(255, 255, 255), background: :rgb(224, 0, 0), bold: true }
  :good    => Style { color: :rgb(0, 0, 0), background: :rgb(96, 216, 96), bold: true }
}
