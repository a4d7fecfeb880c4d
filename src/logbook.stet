// What a logbook holds, and how it's written as JSON.
import json { Json }
import ./attempt { Attempt, Recording }
import ./best_runs { BestRuns }
import ./depots

pub data Logbook { best: BestRuns, waiting: Attempt? = none }

// No position or score is saved. Each drive is driven again as it's read, so a file can't hold
// anything that the rules don't allow.
data Saved { best_runs: List<Recording>, waiting: Recording? }

Saved is Json { is_saved = true }

pub table Flaw | message: Str {
  not_whole    | "it isn't a whole logbook"
  bad_drive    | "it holds a drive that the rules don't allow"
}

pub fn Logbook.new() -> Logbook { Logbook { best: BestRuns.new() } }

// What a save is for: a run that has just parked, or the attempt that the player has quit.
pub type Entry = park(Attempt) | quit(Attempt)

// First the logbook and a game's `best` each take in the other's better runs, which also makes up
// for any save that has failed.
pub fn Logbook.add(edit self, edit best: BestRuns, entry: Entry) {
  claim best_runs.loses_only_to_better(old @best, @best)
  claim every _, run in (old best).by_depot { best_runs.has_as_good(@best, run) }
  claim match entry {
    :park(run) => {
      identical(@waiting, old @waiting)
        and if run.status() is :parked { best_runs.has_as_good(@best, run) }
    }
    :quit(attempt) => if attempt.status() is :parked or attempt.history.size == 1 {
      @waiting is none
    } else {
      @waiting is some(kept) and identical(kept, attempt)
    }
  }

  @best.enter_all(best)
  best = copy @best
  match entry {
    :park(run) => _ = @best.enter(run)
    :quit(attempt) => {
      @waiting = if attempt.now() > 0 and attempt.status() is not :parked { attempt } else { none }
    }
  }
}

pub fn Logbook.encode(self) -> List<u8> {
  runs = @best.by_depot.map((_, run) => run.recording())
  json.encode(Saved { best_runs: runs, waiting: @waiting?.recording() }).into_bytes()
}

// `contents` is none for a missing file, which is an empty logbook.
pub fn decode(contents: [u8]?) -> Logbook {
  var book = Logbook.new()
  saved = json.decode_saved<Saved>(contents else return book) catch _ { fail Flaw.not_whole }
  for recording in saved.best_runs {
    var run = redrive(recording)
    run.shift(none)
    if book.best.by_depot.has(recording.depot) or not book.best.enter(run) { fail Flaw.bad_drive }
  }

  if saved.waiting is some(recording) { book.waiting = redrive(recording) }
  book
}

fn redrive(recording: Recording) -> Attempt {
  job = depots.find(recording.depot) else fail Flaw.bad_drive
  if recording.steps.is_empty() { fail Flaw.bad_drive }
  Attempt.redriven(depots.all[job], recording) else fail Flaw.bad_drive
}
