// Loads and saves the logbook, which other games may be sharing.
import io
import ./attempt { Attempt }
import ./best_runs { BestRuns }
import ./logbook { Entry, Flaw, Logbook, Verdict }

// `problem` names the file, and says what's wrong.
pub data Unusable { problem: Text }

// A file that can't be used when the game starts is left alone for the whole game.
pub type LogbookFile = usable(Path) | unusable(Unusable)

// The screen stands still during a save, so it can't wait forever for a game that's been suspended.
const longest_wait = 3s

// `path` is none if the player has no home folder. A file that can't be used counts as empty.
pub fn open(path: Path?) -> (LogbookFile, Logbook) {
  claim never uses files except [files.read]

  known = path else {
    problem = "~/.road-train-logbook: HOME isn't set"
    return (:unusable(Unusable { problem }), Logbook.new())
  }

  book = explaining(known, () => logbook.decode(read(known))) catch reason {
    return (:unusable(reason), Logbook.new())
  }

  (:usable(known), book)
}

fn read(path: Path) -> List<u8>? {
  // Reading a pipe or a device might never end.
  if io.stat(path) is some(found) and found.kind is not :file | :folder {
    fail io.error(path, :not_file)
  }

  io.read(path) catch io.Error { reason: :missing, .. } { none }
}

// Does some work on the file, and fails with Unusable if that fails.
fn explaining<T>(path: Path, work: fn() -> T fails io.Error | Flaw) -> T {
  work() catch e {
    problem = match e {
      io.Error(error) => error.unquoted()
      Flaw(flaw) => "{path.display()}: {flaw.message}"
    }

    fail Unusable { problem }
  }
}

// Saves a run that has just parked, and enters it in `best` even if that fails. It's judged against
// other games' runs too.
pub fn LogbookFile.save_run(self, edit best: BestRuns, run: Attempt) -> Verdict {
  var is_saved = true
  @save(edit best, :park(run)) catch _ { is_saved = false }
  Verdict { is_new_best: best.enter(run), is_saved }
}

// Adds an entry to what the file holds by now, all at once, while other games wait.
pub fn LogbookFile.save(self, edit best: BestRuns, entry: Entry) {
  // Nothing is written but by an update, from a logbook that has lost none of the file's runs.
  claim never uses files except [io.update]
  claim before Logbook.encode(saved) {
    last logbook.decode returned found and best_runs.loses_only_to_better(found.best, saved.best)
  }

  claim if self is :unusable(_) { fails and io.update never called }

  path = match self {
    :usable(path) => path
    :unusable(reason) => fail reason
  }

  explaining(path, () => io.update(path, wait: longest_wait, contents => {
    var book = logbook.decode(contents)
    book.add(edit best, entry)
    book.encode()
  }))
}
