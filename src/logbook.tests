import ./app { Job }
import ./attempt { Step }
import ./fixtures { back_in, drive, logbook_with, parked }
import ./rig { Gear, Notch }

fn file_of(take best_runs: List<Recording>, take waiting: Recording? = none) -> List<u8> {
  json.encode(Saved { best_runs, waiting }).into_bytes()
}

expect decode(none).best.by_depot.is_empty() and decode(none).waiting is none

test "every depot's run reads back as it was driven" {
  book = logbook_with(List.filled_by(depots.all.size, job => parked(job)))
  expect decode(book.encode()) == book
}

test "a run reads back with the stars that it earned" {
  var run = parked(0)
  (has_spotter, has_takeover) = (each(false, true), each(false, true))
  if has_spotter { run.use_spotter() }
  if has_takeover { run.take_over(305) }
  expect decode(logbook_with([run]).encode()).best.by_depot["Roadhouse"].stars()
    == 3 - Int(has_spotter) - Int(has_takeover)
}

type Steps = Int where 1 <= it <= 60
type Move = roll(Gear, Notch, Steps) | steer(Notch) | go_back(Steps) | call_spotter
type Moves = List<Move> where it.size <= 8

test "any drive reads back with its history, its wheel and its lost stars" (
  job: Job,
  moves: Moves,
) {
  var attempt = Attempt.new(depots.all[job])
  back_in(edit attempt, 1)
  for move in moves {
    match move {
      :roll(gear, wheel, steps) => drive(edit attempt, gear, wheel, steps)
      :steer(notches) => attempt.steer(notches)
      :go_back(steps) => attempt.take_over(max(attempt.now() - steps, 1))
      :call_spotter => attempt.use_spotter()
    }
  }

  again = decode(logbook_with([], attempt).encode()).waiting else panic("it's lost")
  expect again.history == attempt.history and again.status() == attempt.status()
  expect again.depot == attempt.depot and again.wheel == attempt.wheel
  expect again.has_taken_over == attempt.has_taken_over
  expect again.has_used_spotter == attempt.has_used_spotter
}

test "the file's layout stays as it was first written" {
  step = `{"gear":"forward","wheel":-8}`
  file = `{"best_runs":[],"waiting":{"depot":"Two Up","steps":[`
    + step
    + `],"wheel":3,"has_taken_over":true,"has_used_spotter":false}}`
  expect decode(file.bytes).encode() == file.bytes
  expect decode(file.replace("-8", "-9").bytes) fails :not_whole
  expect decode(file.replace(`,"has_taken_over":true`, "").bytes) fails :not_whole
  expect decode(file.replace("waiting", "wailing").bytes) fails :not_whole
}

test "a best run that an earlier version saved keeps its stars" {
  steps = [(0, 90), (-4, 60), (4, 60), (0, 100)].flat_map(((wheel, count)) => {
    List.filled(count, "\{\"gear\":\"backward\",\"wheel\":{wheel}}")
  })

  file = concat([
    `{"best_runs":[{"depot":"Roadhouse","steps":[`,
    steps.join(","),
    `],"wheel":0,"has_taken_over":false,"has_used_spotter":true}]}`,
  ])

  run = decode(file).best.by_depot["Roadhouse"]
  expect run.stars() == 2 and run.score().shunts_and_distance() == "0 shunts, 31.0 m"
}

test "something else isn't a logbook" {
  expect decode(each("", "hello", "\{}", "[]", "null", `{"best_runs":[]}x`).bytes) fails :not_whole
}

test "no part of a logbook is a logbook" {
  var attempt = Attempt.new(depots.all[0])
  back_in(edit attempt, 2)
  whole = file_of([attempt.recording()], attempt.recording())
  for size in 0..whole.size { expect decode(whole[..size]) fails :not_whole }
}

test "a best run has to park, in its own depot, and be the only one there" {
  good = parked(0).recording()
  runs: List<Recording> = each(
    [Recording { ..good, steps: copy good.steps[..210] }],
    [Recording { ..good, steps: [] }],
    [Recording { ..good, depot: "Wool Shed" }],
    [Recording { ..good, depot: "Nowhere" }],
    [good, parked(0, beyond: -1).recording()],
  )

  expect decode(file_of(runs)) fails :bad_drive
}

test "a drive may end in a crash, but can't go on from one" {
  var attempt = Attempt.new(depots.all[0])
  back_in(edit attempt, 310)
  drive(edit attempt, :backward, 0, 100)
  var recording = attempt.recording()
  expect decode(file_of([], recording)).waiting?.status() is some(:crashed(_))
  expect decode(file_of([recording])) fails :bad_drive

  // This would pull it back into the middle of the bay.
  recording.steps.grow_by(attempt.now() - 310, Step { gear: :forward, wheel: 0 })
  expect decode(file_of([recording])) fails :bad_drive
  expect decode(file_of([], recording)) fails :bad_drive
}

test "a drive that hasn't moved is never left waiting" {
  expect decode(file_of([], Attempt.new(depots.all[0]).recording())) fails :bad_drive
}
