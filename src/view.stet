// Carries out each key and timer, and draws the screen that's up. The view runs again after every
// one of them, so the state changes only inside a handler.
import extra/term_ui as ui
import ./app { App }
import ./attempt { Attempt }
import ./best_runs { BestRuns }
import ./keys { Command }
import ./logbook { Verdict }
import ./menu
import ./rig { steps_per_second }
import ./screen

const replay_step_time = 25ms

spec fn is_within_history(app: App) -> Bool { app.moment() <= app.shown().now() }

pub fn show(edit app: App, save_run: fn(edit BestRuns, Attempt) -> Verdict) {
  // No key or timer takes the replay past the end of the history.
  claim if is_within_history(old app) { is_within_history(app) }

  // Watching changes nothing that happened.
  claim if (old app).replay() is not none {
    identical(app.attempt.history, old app.attempt.history) or App.take_over called
  }

  keep_time(edit app)
  if keys.is_pressed('q') { ui.quit() }
  command = keys.command(app)
  if command is some(asked) { carry_out(edit app, asked) }
  app.log_run(save_run)

  // After a key, the view runs again before anything is painted, so drawing now would be wasted.
  if command is not none { return }
  if app.screen is :menu(list) { menu.draw(app, list) } else { screen.draw(app, keys.hints(app)) }
}

// Plays the replay or rolls the rig, whichever is on the screen and under way.
fn keep_time(edit app: App) {
  claim if is_within_history(old app) { is_within_history(app) }
  claim if (old app).replay() is not none {
    app.replay() is not none and identical(app.attempt, old app.attempt)
  }

  if app.replay() is some(replay) {
    if replay.is_playing and ui.every("play", replay_step_time) {
      app.edit_replay((edit playing, drive) => playing.advance(drive.history))
    }
  } else if app.screen is :wheel and app.attempt.status() is :driving {
    if app.attempt.gear is some(gear) and ui.every("roll", 1s / steps_per_second(gear)) {
      app.roll()
    }
  }
}

fn carry_out(edit app: App, command: Command) {
  claim if is_within_history(old app) { is_within_history(app) }
  claim if keys.works_in_replay(command) {
    identical(app.attempt.history, old app.attempt.history) or App.take_over called
  }

  // These two can answer the question about a waiting drive. Every other command ends it.
  if command is not :start(_) | :take_over { app.end_question() }

  match command {
    :select(job) => app.select(job)
    :start(job) => app.start(job)
    :watch(job) => app.watch(job)
    :close_menu => app.return_to_wheel()
    :toggle_zoom => app.display.is_zoomed = not app.display.is_zoomed
    :toggle_angles => app.display.shows_angles = not app.display.shows_angles
    :steer(notches) => app.attempt.steer(notches)
    :shift(gear) => app.attempt.shift(gear)
    :stop => app.stop()
    :toggle_spotter => app.toggle_spotter()
    :start_next => app.start_next()
    :open_replay => app.open_replay()
    :open_menu => app.open_menu()
    :wind(steps) => app.edit_replay((edit replay, drive) => replay.wind(steps, drive.history))
    :next_tracks =>
      app.edit_replay((edit replay, drive) => replay.next_tracks(drive.depot.trailers))
    :play_or_pause => app.edit_replay((edit replay, drive) => replay.toggle(drive.history))
    :take_over => app.take_over()
    :close_replay => app.close_replay()
  }
}
