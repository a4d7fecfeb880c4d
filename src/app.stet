// The state of the game, apart from the screen.
import ./attempt { Attempt }
import ./depots
import ./replay { Replay }
import ./spotter { Call, Spotter }

pub type Job = Size where it < depots.all.size

pub type App {
  pub readonly job: Job = 0,
  pub menu: Job? = none,  // While the list of depots is open, this is the one that's selected.
  pub attempt: Attempt,
  pub replay: Replay? = none,  // This is none while the player is at the wheel.
  pub readonly spotter: Spotter? = none,
}

pub fn App.new() -> App { App { menu: 0, attempt: Attempt.new(depots.all[0]) } }

pub fn App.start(edit self, job: Job) {
  (@job, @menu, @replay, @spotter) = (job, none, none, none)
  @attempt = Attempt.new(depots.all[job])
}

// After the last job, this opens the list of depots.
pub fn App.start_next(edit self) {
  if Job.of(@job + 1) is some(next) { @start(next) } else { @open_menu() }
}

pub fn App.open_menu(edit self) { @menu = @job }

pub fn App.close_menu(edit self) {
  @menu = none
  @attempt.shift(none)
}

pub fn App.toggle_spotter(edit self) {
  @spotter = if @spotter is none { Spotter.new(@attempt.depot) } else { none }
}

// Returns what the spotter is calling, if the player has one and is driving.
pub fn App.call(self) -> Call? {
  if @replay is not none or @attempt.status() is not :driving { return none }
  (try @spotter).call(@attempt.rig(), @attempt.depot, @attempt.history[@attempt.now()].gear)
}

// The moment of the attempt that's on the screen.
pub fn App.moment(self) -> Size { @replay?.moment else @attempt.now() }

pub fn App.open_replay(edit self) { @replay = Replay { moment: @attempt.now() } }

// The rig waits for a key when the player comes back to it.
pub fn App.close_replay(edit self) {
  @replay = none
  @attempt.shift(none)
}

// Takes the wheel at the moment on the screen, unless the attempt had ended by then.
pub fn App.take_over(edit self) {
  if not @can_take_over() { return }
  @attempt.take_over(@moment())
  @replay = none
}

pub fn App.can_take_over(self) -> Bool {
  @moment() < @attempt.now() or @attempt.status() is :driving
}

// Returns the moment at which the jackknife that ended the attempt began.
pub fn App.fold_began(self) -> Size? {
  :crashed(:jackknife(trailer)) = @attempt.status() else return none
  replay.fold_began(@attempt.history, trailer)
}
