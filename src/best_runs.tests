import ./fixtures { drive, parked }

test "a tie keeps the old run" {
  var best = BestRuns.new(), twin = parked(0)
  twin.steer(1)
  expect best.enter(parked(0)) and not best.enter(twin)
  expect best.by_depot["Roadhouse"].wheel == 0
}

test "a better run takes the place of its own depot's, and no other" {
  var best = BestRuns.new()
  expect best.enter(parked(0)) and best.enter(parked(1))
  expect not best.enter(parked(0, beyond: 1)) and best.enter(parked(0, beyond: -1))
  expect best.by_depot.map((name, run) => (name, run.now()))
    == [("Roadhouse", 309), ("Wool Shed", 390)]
}

test "a drive that hasn't parked is never a best run" {
  var best = BestRuns.new(), attempt = Attempt.new(fixtures.yard(1))
  drive(edit attempt, :backward, 0, each(0, 100, 200, 900))
  expect not best.enter(attempt) and best.by_depot.is_empty()
}
