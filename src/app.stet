// The state of the game, apart from the screen.
import ./attempt { Attempt, Recording }
import ./best_runs { BestRuns }
import ./depots
import ./logbook { Logbook, Quit, Verdict }
import ./replay { Origin, Replay }
import ./spotter { Call, Spotter }

pub type Job = Size where it < depots.all.size

// Which screen is up.
pub type Screen =
  | menu(Menu)                 // the list of depots
  | best_run(Attempt, Replay)  // a best run's replay, which is opened from the menu
  | wheel                      // the player's attempt, as it is now
  | replay(Replay)             // that attempt's replay

pub data Menu {
  selected: Job,
  lacks_run: Bool = false,  // The player asked to watch that depot, which has no run.
}

// How the map is drawn, on whichever screen.
pub data Display {
  is_zoomed: Bool = false,
  shows_angles: Bool = false,
  has_colors: Bool = true,  // The terminal can show them.
}

// The drive that was waiting when this game opened, and what has become of it since.
data FoundDrive { recording: Recording, stage: Stage }

type Stage =
  | waiting      // It's the attempt, but the player hasn't returned to it.
  | in_question  // It's still waiting, and the screen asks whether to replace it.
  | settled      // The player has returned to it, or replaced it.

pub type App {
  pub readonly screen: Screen,
  pub display: Display = Display {},
  found: FoundDrive?,

  // The player's attempt, and what lasts only as long as it does.
  pub attempt: Attempt,
  pub readonly job: Job,
  has_rolled: Bool = false,  // It has rolled in this game.
  pub readonly spotter: Spotter? = none,
  pub readonly verdict: Verdict? = none,  // This is none until it has parked.

  pub readonly best: BestRuns,
  pub readonly logbook_problem: Text?,  // why the logbook can't be used
}
  // A drive waits, or is asked about, only on the screens that don't show it.
  claim if @found is some(drive) and drive.stage is not :settled {
    @screen is :menu(_) | :best_run(_, _)
  }

// The game opens on the menu. A waiting drive is behind it, as if the player had just left that.
pub fn App.new(take book: Logbook, take logbook_problem: Text? = none) -> App {
  claim if book.waiting is some(drive) { identical(result.attempt, drive) }

  found = book.waiting.map(drive => FoundDrive { recording: drive.recording(), stage: :waiting })
  attempt = book.waiting else Attempt.new(depots.all[0])
  job = job_of(attempt)
  App {
    screen: :menu(Menu { selected: job }),
    found,
    attempt,
    job,
    best: book.best,
    logbook_problem,
  }
}

fn job_of(attempt: Attempt) -> Job {
  depots.find(attempt.depot.name) else panic("a drive is in one of the depots")
}

pub fn App.is_drive_waiting(self) -> Bool { @found?.stage is some(:waiting | :in_question) }

pub fn App.is_asking(self) -> Bool { @found?.stage is some(:in_question) }

// A drive that the player hasn't returned to is replaced only at the second time of asking.
fn App.has_to_ask(self) -> Bool { @found?.stage is some(:waiting) }

// A best run pauses, so that the answer is about the same moment as the question.
fn App.ask(edit self) {
  proved require @has_to_ask()

  if edit @found is some(drive) { drive.stage = :in_question }
  if edit @screen is :best_run(_, replay) { replay.is_playing = false }
}

pub fn App.end_question(edit self) {
  if edit @found is some(drive) and drive.stage is :in_question { drive.stage = :waiting }
}

pub fn App.start(edit self, job: Job) {
  claim if (old self).is_drive_waiting() and not (old self).is_asking() {
    @is_asking() and identical(@attempt, old @attempt)
  }

  if @has_to_ask() { @ask() } else { @adopt(Attempt.new(depots.all[job])) }
}

// Puts the player at the wheel of this attempt, in its own depot, with no spotter.
fn App.adopt(edit self, take attempt: Attempt) {
  @job = job_of(attempt)
  (@attempt, @has_rolled, @spotter, @verdict) = (attempt, false, none, none)
  @settle()
  @screen = :wheel
}

// Once the attempt is on the screen, no drive is waiting any more.
fn App.settle(edit self) {
  if edit @found is some(drive) { drive.stage = :settled }
}

// After the last job, this opens the list of depots.
pub fn App.start_next(edit self) {
  if Job.of(@job + 1) is some(next) { @start(next) } else { @open_menu() }
}

pub fn App.open_menu(edit self) { @select(@job) }

pub fn App.select(edit self, job: Job) { @screen = :menu(Menu { selected: job }) }

// The rig waits for a key when the player comes back to it.
pub fn App.return_to_wheel(edit self) {
  @settle()
  @screen = :wheel
  @stop()
}

pub fn App.stop(edit self) { @attempt.shift(none) }

pub fn App.roll(edit self) {
  @attempt.roll()
  @has_rolled = true
}

pub fn App.as_quit(self) -> Quit {
  Quit { attempt: @attempt, has_rolled: @has_rolled, found: @found?.recording }
}

// If the attempt has just parked, this has `save_run` enter it among the best runs, and save them.
pub fn App.log_run(edit self, save_run: fn(edit BestRuns, Attempt) -> Verdict) {
  if @verdict is none and @attempt.status() is :parked { @verdict = save_run(edit @best, @attempt) }
}

pub fn App.toggle_spotter(edit self) {
  @attempt.use_spotter()
  @spotter = if @spotter is none { Spotter.new(@attempt.depot) } else { none }
}

// Returns what the spotter is calling, if the player has one and is driving.
pub fn App.call(self) -> Call? {
  if @screen is not :wheel or @attempt.status() is not :driving { return none }
  (try @spotter).call(@attempt.rig(), @attempt.depot, @attempt.pulled())
}

// The drive that's on the screen.
pub fn App.shown(self) -> read Attempt {
  if @screen is :best_run(run, _) { run } else { @attempt }
}

// The replay that's open, whether of the attempt or of a best run.
pub fn App.replay(self) -> Replay? {
  if @screen is :replay(replay) | :best_run(_, replay) { replay } else { none }
}

// The moment that's on the screen.
pub fn App.moment(self) -> Size { @replay()?.moment else @shown().now() }

pub fn App.open_replay(edit self) {
  @settle()
  @screen = :replay(Replay { moment: @attempt.now() })
}

// Has `change` work the replay, if one is open. It's also given the drive that the replay shows.
pub fn App.edit_replay(edit self, change: fn(edit Replay, Attempt)) {
  match edit @screen {
    :replay(replay) => change(edit replay, @attempt)
    :best_run(run, replay) => change(edit replay, run)
    :menu(_) | :wheel => {}
  }
}

// Opens a depot's best run in the replay, if it has one.
pub fn App.watch(edit self, job: Job) {
  claim identical(@attempt, old @attempt)

  @screen = match @best.by_depot.get(depots.all[job].name) {
    some(run) => :best_run(run, Replay { moment: 0 })
    none => :menu(Menu { selected: job, lacks_run: true })
  }
}

// A best run closes to the menu that it was opened from.
pub fn App.close_replay(edit self) {
  claim if old @screen is :best_run(_, _) { identical(@attempt, old @attempt) }

  if @screen is :best_run(run, _) { @select(job_of(run)) } else { @return_to_wheel() }
}

// Takes the wheel at the moment on the screen, unless the drive had ended by then. A best run
// becomes the attempt. If that would replace a waiting drive, it asks first.
pub fn App.take_over(edit self) {
  spec before = if old @screen is :best_run(run, _) { run } else { old @attempt }
  spec chosen = (old self).replay()?.moment else before.now()
  claim if chosen >= before.now() and before.status() is not :driving {
    identical(self, old self)
  } else if (old self).is_drive_waiting() and not (old self).is_asking() {
    @is_asking()
      and identical(@attempt, old @attempt)
      and identical(@shown(), before)
      and (@screen is :best_run(_, _)) == (old @screen is :best_run(_, _))
  } else {
    identical(@attempt.history[..], before.history[..chosen + 1])
      and identical(@attempt.depot, before.depot)
      and @attempt.wheel == before.history[chosen].wheel
      and @attempt.gear is none
      and @attempt.has_taken_over == (before.has_taken_over or chosen < before.now())
      and @attempt.has_used_spotter == before.has_used_spotter
      and @screen is :wheel
  }

  claim identical(@best, old @best)

  if not @can_take_over() { return }
  if @has_to_ask() { return @ask() }
  moment = @moment()
  @settle()
  if replace(edit @screen, :wheel) is :best_run(run, _) { @adopt(run) }
  @attempt.take_over(moment)
  @verdict = none
  @return_to_wheel()
}

pub fn App.can_take_over(self) -> Bool {
  @moment() < @shown().now() or @shown().status() is :driving
}

// Returns where the jackknife that ended the drive on the screen began.
pub fn App.origin(self) -> Origin? {
  :crashed(:jackknife(trailer)) = @shown().status() else return none
  replay.origin(@shown().history, trailer)
}

// A game in which nothing is done leaves the waiting drive as it is, whatever the logbook holds by
// then. A drive that's read from a file has always moved, and is still in gear.
pub fn idle_quit_changes_nothing(opened: Logbook, take later: Logbook) -> ProofOnly<Bool> {
  require if opened.waiting is some(drive) { drive.now() > 0 and drive.gear is not none }

  claim result

  (idle, before) = (App.new(opened), later.waiting?.recording())
  var best = copy idle.best
  later.add(edit best, :quit(idle.as_quit()))
  proof_only(logbook.is_waiting(before, later))
}
