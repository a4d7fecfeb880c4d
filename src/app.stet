// The state of the game, apart from the screen.
import ./attempt { Attempt }
import ./depots
import ./replay { Replay }

pub type App {
  pub attempt: Attempt,
  pub replay: Replay? = none,  // This is none while the player is at the wheel.
}

pub fn App.new() -> App { App { attempt: Attempt.new(depots.all[0]) } }

// The moment of the attempt that's on the screen.
pub fn App.moment(self) -> Size { @replay?.moment else @attempt.now() }

pub fn App.open_replay(edit self) { @replay = Replay { moment: @attempt.now() } }

// The rig waits for a key when the player comes back to it.
pub fn App.close_replay(edit self) {
  @replay = none
  @attempt.shift(none)
}

// Takes the wheel at the moment on the screen, unless the attempt had ended by then.
pub fn App.take_over(edit self) {
  if not @can_take_over() { return }
  @attempt.take_over(@moment())
  @replay = none
}

pub fn App.can_take_over(self) -> Bool {
  @moment() < @attempt.now() or @attempt.status() is :driving
}

// Returns the moment at which the jackknife that ended the attempt began.
pub fn App.fold_began(self) -> Size? {
  :crashed(:jackknife(trailer)) = @attempt.status() else return none
  replay.fold_began(@attempt.history, trailer)
}
