// The state of the game, apart from the screen.
import ./attempt { Attempt, Recording }
import ./best_runs { BestRuns }
import ./depots
import ./logbook { Logbook, Quit, Verdict }
import ./replay { Origin, Replay }
import ./spotter { Call, Spotter }

pub type Job = Size where it < depots.all.size

pub type App {
  pub readonly job: Job,
  pub menu: Job? = none,  // While the list of depots is open, this is the one that's selected.
  pub readonly lacks_run: Bool = false,  // The player asked to watch that depot, which has no run.
  // The attempt is from the last game, and hasn't been resumed.
  pub readonly is_drive_waiting: Bool,
  pub readonly is_asking: Bool = false,  // The screen asks whether to replace that drive.
  found: Recording?,                     // the drive that was waiting when this game opened
  pub attempt: Attempt,
  has_rolled: Bool = false,               // The attempt has rolled in this game.
  pub readonly watched: Attempt? = none,  // A best run that the replay shows, over the menu.
  pub replay: Replay? = none,             // This is none while the player is at the wheel.
  pub is_zoomed: Bool = false,
  pub shows_angles: Bool = false,
  pub has_colors: Bool = true,  // The terminal can show them.
  pub readonly spotter: Spotter? = none,
  pub readonly best: BestRuns,
  pub readonly verdict: Verdict? = none,  // This is none until the attempt has parked.
  pub readonly logbook_problem: Text?,    // why the logbook can't be used
}

// The game opens on the menu. A waiting drive is behind it, as if the player had just left that.
pub fn App.new(take book: Logbook, take logbook_problem: Text? = none) -> App {
  claim if book.waiting is some(drive) { identical(result.attempt, drive) }

  is_drive_waiting = book.waiting is not none
  found = book.waiting?.recording()
  attempt = book.waiting else Attempt.new(depots.all[0])
  job = job_of(attempt)
  App { job, menu: job, is_drive_waiting, found, attempt, best: book.best, logbook_problem }
}

fn job_of(attempt: Attempt) -> Job {
  depots.find(attempt.depot.name) else panic("a drive is in one of the depots")
}

pub fn App.start(edit self, job: Job) {
  claim if old @is_drive_waiting and not old @is_asking {
    @is_asking and identical(@attempt, old @attempt)
  }

  if @has_to_ask() { @ask() } else { @adopt(Attempt.new(depots.all[job])) }
}

// A drive that the player hasn't returned to is replaced only at the second time of asking.
fn App.has_to_ask(self) -> Bool { @is_drive_waiting and not @is_asking }

// A replay pauses, so that the answer is about the same moment as the question.
fn App.ask(edit self) {
  @is_asking = true
  if edit @replay is some(playing) { playing.is_playing = false }
}

pub fn App.question(self) -> Text? {
  if not @is_asking { return none }
  "Press Enter again to replace the drive that's waiting at {@attempt.depot.name}."
}

pub fn App.end_question(edit self) { @is_asking = false }

// Makes this the player's attempt, in its own depot, with no spotter.
fn App.adopt(edit self, take attempt: Attempt) {
  @job = job_of(attempt)
  (@attempt, @menu, @replay, @spotter, @verdict) = (attempt, none, none, none, none)
  (@is_drive_waiting, @is_asking, @has_rolled) = (false, false, false)
}

// After the last job, this opens the list of depots.
pub fn App.start_next(edit self) {
  if Job.of(@job + 1) is some(next) { @start(next) } else { @open_menu() }
}

pub fn App.open_menu(edit self) { @select(@job) }

pub fn App.select(edit self, job: Job) { (@menu, @lacks_run) = (job, false) }

pub fn App.close_menu(edit self) {
  (@menu, @is_drive_waiting) = (none, false)
  @stop()
}

pub fn App.stop(edit self) { @attempt.shift(none) }

pub fn App.roll(edit self) {
  @attempt.roll()
  @has_rolled = true
}

pub fn App.as_quit(self) -> Quit {
  Quit { attempt: @attempt, has_rolled: @has_rolled, found: @found }
}

// If the attempt has just parked, this has `save_run` enter it among the best runs, and save them.
pub fn App.log_run(edit self, save_run: fn(edit BestRuns, Attempt) -> Verdict) {
  if @verdict is none and @attempt.status() is :parked { @verdict = save_run(edit @best, @attempt) }
}

pub fn App.toggle_spotter(edit self) {
  @attempt.use_spotter()
  @spotter = if @spotter is none { Spotter.new(@attempt.depot) } else { none }
}

// Returns what the spotter is calling, if the player has one and is driving.
pub fn App.call(self) -> Call? {
  if @replay is not none or @shown().status() is not :driving { return none }
  (try @spotter).call(@attempt.rig(), @attempt.depot, @attempt.pulled())
}

// The drive that's on the screen.
pub fn App.shown(self) -> read Attempt {
  if @watched is some(run) { run } else { @attempt }
}

// The moment of it that's on the screen.
pub fn App.moment(self) -> Size { @replay?.moment else @shown().now() }

pub fn App.open_replay(edit self) { @replay = Replay { moment: @attempt.now() } }

// Has `change` work the replay, if one is open. It's also given the drive that the replay shows.
pub fn App.edit_replay(edit self, change: fn(edit Replay, Attempt)) {
  edit replay = @replay else return
  if @watched is some(run) { change(edit replay, run) } else { change(edit replay, @attempt) }
}

// Opens a depot's best run in the replay, if it has one.
pub fn App.watch(edit self, job: Job) {
  claim identical(@attempt, old @attempt)

  if @best.by_depot.get(depots.all[job].name) is some(run) {
    (@watched, @replay) = (run, Replay { moment: 0 })
  } else {
    @lacks_run = true
  }
}

// The rig waits for a key when the player comes back to it. A best run closes to the menu instead.
pub fn App.close_replay(edit self) {
  claim if old @watched is not none { identical(@attempt, old @attempt) }

  if @watched is none { @stop() }
  (@watched, @replay) = (none, none)
}

// Takes the wheel at the moment on the screen, unless the drive had ended by then. A best run
// becomes the attempt. If that would replace a waiting drive, it asks first.
pub fn App.take_over(edit self) {
  spec before = old @watched else old @attempt
  spec chosen = old @replay?.moment else before.now()
  claim if chosen >= before.now() and before.status() is not :driving {
    identical(self, old self)
  } else if old @is_drive_waiting and not old @is_asking {
    @is_asking and identical(@attempt, old @attempt) and identical(@watched, old @watched)
  } else {
    identical(@attempt.history[..], before.history[..chosen + 1])
      and identical(@attempt.depot, before.depot)
      and @attempt.wheel == before.history[chosen].wheel
      and @attempt.gear is none
      and @attempt.has_taken_over == (before.has_taken_over or chosen < before.now())
      and @attempt.has_used_spotter == before.has_used_spotter
      and @replay is none
  }

  claim identical(@best, old @best)

  if not @can_take_over() { return }
  if @has_to_ask() { return @ask() }
  moment = @moment()
  if @watched.take() is some(run) { @adopt(run) }
  @attempt.take_over(moment)
  @verdict = none
  @close_replay()
}

pub fn App.can_take_over(self) -> Bool {
  @moment() < @shown().now() or @shown().status() is :driving
}

// Returns where the jackknife that ended the drive on the screen began.
pub fn App.origin(self) -> Origin? {
  :crashed(:jackknife(trailer)) = @shown().status() else return none
  replay.origin(@shown().history, trailer)
}

// A game in which nothing is done leaves the waiting drive as it is, whatever the logbook holds by
// then. A drive that's read from a file has always moved, and is still in gear.
pub fn idle_quit_changes_nothing(opened: Logbook, take later: Logbook) -> ProofOnly<Bool> {
  require if opened.waiting is some(drive) { drive.now() > 0 and drive.gear is not none }

  claim result

  (idle, before) = (App.new(opened), later.waiting?.recording())
  var best = copy idle.best
  later.add(edit best, :quit(idle.as_quit()))
  proof_only(logbook.is_waiting(before, later))
}
