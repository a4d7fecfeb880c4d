// What a logbook holds, and how it's written as JSON.
import json { Json }
import ./attempt { Attempt, Recording }
import ./best_runs { BestRuns }
import ./depots

pub data Logbook { best: BestRuns, waiting: Attempt? = none }

// No position or score is saved. Each drive is driven again as it's read, so a file can't hold
// anything that the rules don't allow.
data Saved { best_runs: List<Recording>, waiting: Recording? }

Saved is Json { is_saved = true }

pub table Flaw | message: Str {
  not_whole    | "it isn't a whole logbook"
  bad_drive    | "it holds a drive that the rules don't allow"
}

pub fn Logbook.new() -> Logbook { Logbook { best: BestRuns.new() } }

// How a game stands when the player quits.
pub data Quit {
  attempt: Attempt,
  has_rolled: Bool,   // The attempt has rolled in this game.
  found: Recording?,  // the drive that was waiting when this game opened
}

// What a save is for: a run that has just parked, or a quit.
pub type Entry = park(Attempt) | quit(Quit)

// What came of a park.
pub data Verdict { is_new_best: Bool, is_saved: Bool }

pub spec fn is_waiting(found: Recording?, book: Logbook) -> Bool {
  drive = book.waiting else return found is none
  found is some(recording) and attempt.is_recording_of(recording, drive)
}

// First the logbook and a game's `best` each take in the other's better runs, which also makes up
// for any save that has failed.
pub fn Logbook.add(edit self, edit best: BestRuns, entry: Entry) {
  claim best_runs.loses_only_to_better(old @best, @best)
  claim every _, run in (old best).by_depot { best_runs.has_as_good(@best, run) }
  claim match entry {
    :park(run) => {
      identical(@waiting, old @waiting)
        and if run.status() is :parked { best_runs.has_as_good(@best, run) }
    }
    :quit(quit) => if quit.attempt.status() is :parked or quit.attempt.history.size == 1 {
      if is_waiting(quit.found, old self) {
        @waiting is none
      } else {
        identical(@waiting, old @waiting)
      }
    } else if quit.has_rolled or is_waiting(quit.found, old self) {
      @waiting is some(kept) and identical(kept, quit.attempt)
    } else {
      identical(@waiting, old @waiting)
    }
  }

  @best.enter_all(best)
  best = copy @best
  match entry {
    :park(run) => _ = @best.enter(run)
    :quit(quit) => {
      is_under_way = quit.attempt.now() > 0 and quit.attempt.status() is not :parked
      is_as_found = @waiting?.recording() == quit.found
      if is_as_found or (quit.has_rolled and is_under_way) {
        @waiting = if is_under_way { quit.attempt } else { none }
      }
    }
  }
}

pub fn Logbook.encode(self) -> List<u8> {
  runs = @best.by_depot.map((_, run) => run.recording())
  json.encode(Saved { best_runs: runs, waiting: @waiting?.recording() }).into_bytes()
}

// `contents` is none for a missing file, which is an empty logbook.
pub fn decode(contents: [u8]?) -> Logbook {
  var book = Logbook.new()
  saved = json.decode_saved<Saved>(contents else return book) catch _ { fail Flaw.not_whole }
  for recording in saved.best_runs {
    var run = redrive(recording)
    run.shift(none)
    if book.best.by_depot.has(recording.depot) or not book.best.enter(run) { fail Flaw.bad_drive }
  }

  if saved.waiting is some(recording) { book.waiting = redrive(recording) }
  book
}

fn redrive(recording: Recording) -> Attempt {
  job = depots.find(recording.depot) else fail Flaw.bad_drive
  if recording.steps.is_empty() { fail Flaw.bad_drive }
  Attempt.redriven(depots.all[job], recording) else fail Flaw.bad_drive
}
