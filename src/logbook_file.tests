import file_details
import system { FakeDisk }
import ./fixtures { parked }

with Fs, Disk, FileInfo, FileControl = FakeDisk.new()

// One game's file, and its best runs.
type Keeper { file: LogbookFile, best: BestRuns }

fn Keeper.new(path: Path = "book") -> Keeper {
  (file, book) = open(path)
  Keeper { file, best: book.best }
}

fn Keeper.park(edit self, run: Attempt) -> Verdict { @file.save_run(edit @best, run) }

fn Keeper.steps(self) -> List<Size> { @best.by_depot.map((_, run) => run.now()) }

const new_best = Verdict { is_new_best: true, is_saved: true }
const no_better = Verdict { is_new_best: false, is_saved: true }
const unsaved_best = Verdict { is_new_best: true, is_saved: false }

test "a save keeps the better run of each depot, and judges by it, whichever game drove it" {
  var first = Keeper(), second = Keeper()
  expect Fs.files.is_empty()
  expect first.park(parked(0, beyond: -10)) == new_best
  expect second.park(parked(0, beyond: 10)) == no_better and second.steps() == [300]
  expect second.park(parked(1)) == new_best
  expect first.park(parked(1)) == no_better
  expect Keeper().steps() == [300, 390]
}

test "a run that wasn't saved still counts, and goes in with the next park" {
  var game = Keeper()
  Fs.free_bytes = 0
  expect game.park(parked(0)) == unsaved_best
  expect game.park(parked(0)) == Verdict { is_new_best: false, is_saved: false }
  Fs.free_bytes = 1_000_000
  expect game.park(parked(1)) == new_best and Keeper().steps() == [310, 390]
}

test "a saved run isn't lost to one that ties with it, though that was driven first" {
  var first = Keeper(), second = Keeper(), twin = parked(0)
  twin.steer(1)
  Fs.free_bytes = 0
  expect first.park(twin) == unsaved_best
  Fs.free_bytes = 1_000_000
  expect second.park(parked(0)) == new_best and first.park(parked(1)) == new_best
  expect Keeper().best.by_depot["Roadhouse"].wheel == 0
}

test "a file that goes bad during a game is left untouched, and tried again" {
  var game = Keeper()
  Fs.files["book"] = copy "hello".bytes
  expect game.park(parked(0)) == unsaved_best and Fs.files["book"] == "hello".bytes
  io.remove("book")
  expect game.park(parked(1)) == new_best and Keeper().steps() == [310, 390]
}

test "a file that can't be read isn't taken for a missing one, and is left alone all game" {
  var first = Keeper()
  _ = first.park(parked(0))
  before = copy Fs.files["book"]
  Fs.denied = ["book"]
  var second = Keeper()
  expect second.file is :unusable(reason) and reason.problem == "book: access is denied"
  Fs.denied = []
  expect second.park(parked(1)) == unsaved_best and Fs.files["book"] == before
}

test "a pipe or a folder can't be used" {
  file_details.make_pipe("pipe", 0o600)
  expect Keeper("pipe").file is :unusable(reason)
    and reason.problem.starts_with("pipe: it's a pipe")
  io.make_folders("folder")
  expect Keeper("folder").file is :unusable(why) and why.problem == "folder: it's a folder"
}
