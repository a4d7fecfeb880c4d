import ./fixtures { drive, yard }

test "a rig is parked once it stops in the bay, and then stays there" {
  var attempt = Attempt.new(yard(each(1..=3)))
  drive(edit attempt, :backward, 0, 180)
  attempt.shift(none)
  expect attempt.status() is :driving
  drive(edit attempt, :backward, 0, 20)
  expect attempt.status() is :driving
  attempt.shift(none)
  expect attempt.status() is :parked
  drive(edit attempt, :forward, 0, 50)
  expect attempt.status() is :parked and attempt.now() == 200
}

test "a crashed rig can't move, even away" {
  var attempt = Attempt.new(yard(1))
  drive(edit attempt, :backward, 8, 500)
  crashed_at = attempt.now()
  drive(edit attempt, :forward, 0, 50)
  expect attempt.status() == :crashed(:jackknife(1)) and attempt.now() == crashed_at < 100
}

test "the wheel stops at full lock" {
  var attempt = Attempt.new(yard(1))
  for _ in 0..20 { attempt.steer(-1) }
  expect attempt.wheel == -8
}

test "the same driving after a takeover ends in the same crash" {
  var attempt = Attempt.new(yard(3))
  drive(edit attempt, :backward, 1, 500)
  first = attempt.history
  attempt.take_over(each(0, 1, 40, first.size - 2))
  expect attempt.status() is :driving and attempt.has_taken_over
  drive(edit attempt, :backward, 1, 500)
  expect attempt.history == first
}

test "each pull forward is one shunt, however long it is" {
  var attempt = Attempt.new(yard(1))
  for gear in [Gear.forward, :forward, :backward, :forward] { drive(edit attempt, gear, 0, 5) }
  expect attempt.shunts() == 2
}

test "a pull forward is measured from the last step back" {
  var attempt = Attempt.new(yard(1))
  for (gear, pulled) in [(Gear.forward, 5), (:forward, 10), (:backward, 0), (:forward, 5)] {
    drive(edit attempt, gear, 0, 5)
    expect attempt.pulled() == pulled
  }
}

test "a score has the shunts and the whole distance, and stars only once the rig is parked" {
  var attempt = Attempt.new(yard(1))
  drive(edit attempt, :forward, 0, 5)
  drive(edit attempt, :backward, 0, 205)
  expect attempt.score() == Score { stars: 0, shunts: 1, steps: 210 }
  attempt.shift(none)
  expect attempt.score() == Score { stars: 3, shunts: 1, steps: 210 }
}
