// What each key does. The view runs again after every key or timer, so the state changes only
// inside a handler.
import extra/term_ui as ui
import extra/tui { Key }
import ./app { App, Job }
import ./attempt { Attempt }
import ./best_runs { BestRuns }
import ./logbook { Verdict }
import ./menu
import ./replay { Replay }
import ./rig { steps_per_meter, steps_per_second }
import ./screen

const replay_step_time = 25ms

pub fn show(edit app: App, save_run: fn(edit BestRuns, Attempt) -> Verdict) {
  // No key or timer takes the replay past the end of the history.
  claim if (old app).moment() <= (old app).shown().now() { app.moment() <= app.shown().now() }

  if is_pressed('q') { ui.quit() }
  if app.menu is some(selected) and app.watched is none {
    choose(edit app, selected)
    return app.log_run(save_run)  // Leaving the menu stops the rig, which may park it.
  }

  if is_pressed('z') { app.toggle_zoom() }
  if is_pressed('g') { app.toggle_angles() }
  keys = if app.replay is none { play(edit app) } else { review(edit app) }
  app.log_run(save_run)
  screen.draw(app, keys)
}

// A letter works in either case, and may stand in for another key.
fn is_pressed(letter: Char, other: Key? = none) -> Bool {
  ui.is_pressed(:char(letter))
    or ui.is_pressed(:char(letter.upper_ascii()))
    or (other is some(key) and ui.is_pressed(key))
}

fn choose(edit app: App, selected: Job) {
  if is_pressed('w', :up) { app.select(Job.of(selected - 1) else selected) }
  if is_pressed('s', :down) { app.select(Job.of(selected + 1) else selected) }
  if ui.is_pressed(:enter) { app.start(selected) }
  if is_pressed('b') { app.watch(selected) }
  if is_pressed('m', :escape) { app.close_menu() }
  menu.draw(app, selected)
}

// Handles the keys of an attempt, and returns the line that lists them.
fn play(edit app: App) -> Text {
  if is_pressed('r') { app.open_replay() }
  if is_pressed('m', :escape) { app.open_menu() }
  if is_pressed('n') { app.start(app.job) }
  match app.attempt.status() {
    :driving => {
      drive(edit app)
      "←→ steer  ↓ back  ↑ forward  Space stop  Z zoom  H spotter  R replay  M menu"
    }
    :crashed(_) => "R replay and take over  Z zoom  N start again  M menu  Q quit"
    :parked => {
      if ui.is_pressed(:enter) { app.start_next() }
      "Enter next job  R replay  N start again  M menu  Q quit"
    }
  }
}

fn drive(edit app: App) {
  if ui.is_pressed(:char(' ')) { app.stop() }
  if is_pressed('h') { app.toggle_spotter() }

  edit attempt = app.attempt
  if is_pressed('a', :left) { attempt.steer(1) }
  if is_pressed('d', :right) { attempt.steer(-1) }
  if is_pressed('c') { attempt.steer(-attempt.wheel) }
  if is_pressed('s', :down) { attempt.shift(:backward) }
  if is_pressed('w', :up) { attempt.shift(:forward) }
  if attempt.gear is some(gear) and ui.every("roll", 1s / steps_per_second(gear)) { app.roll() }
}

// Handles the keys of a replay, and returns the line that lists them.
fn review(edit app: App) -> Text {
  // Watching changes nothing that happened.
  claim identical(app.attempt.history, old app.attempt.history) or App.take_over called

  began = app.origin()?.moment
  if app.replay is some(before) {
    var replay = before
    if control(edit replay, app.shown(), began) { app.drop_question() }
    if replay.is_playing and ui.every("play", replay_step_time) {
      replay.advance(app.shown().history)
    }

    app.replay = replay
  }

  if ui.is_pressed(:enter) { app.take_over() }
  if is_pressed('r', :escape) { app.close_replay() }

  jump = if began is none { "" } else { "J cause  " }
  enter = if app.can_take_over() { "Enter take over  " } else { "" }
  "←→ wind  ↓↑ inch  Space play  T tracks  {jump}{enter}Esc back"
}

// Handles the keys that work the replay itself, and returns whether one was pressed.
fn control(edit replay: Replay, shown: Attempt, began: Size?) -> Bool {
  history = shown.history
  if winding(history.size) is some(steps) {
    replay.wind(steps, history)
  } else if began is some(moment) and is_pressed('j') {
    replay.wind(moment - replay.moment, history)
  } else if is_pressed('t') {
    replay.next_tracks(shown.depot.trailers)
  } else if ui.is_pressed(:char(' ')) {
    replay.toggle(history)
  } else {
    return false
  }

  true
}

// Returns how many steps a key winds the replay by, if one was pressed.
fn winding(all_the_way: Size) -> Int? {
  if is_pressed('a', :left) { return -steps_per_meter }
  if is_pressed('d', :right) { return steps_per_meter }
  if is_pressed('s', :down) { return -1 }
  if is_pressed('w', :up) { return 1 }
  if ui.is_pressed(:home) { return -all_the_way }
  if ui.is_pressed(:end) { all_the_way } else { none }
}
