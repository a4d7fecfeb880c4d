import ./attempt { Attempt }
import ./fixtures { drive, yard }

test "a jackknife begins where the hitch leaves straight" {
  var attempt = Attempt.new(yard(1))
  drive(edit attempt, :backward, 0, 50)
  drive(edit attempt, :backward, 4, 500)
  expect attempt.status() is :crashed(:jackknife(1))
  expect origin(attempt.history, 1) == Origin { moment: 57, trailer: 1 }
}

test "a bend that was being mended isn't where the jackknife began" {
  var attempt = Attempt.new(yard(1))
  drive(edit attempt, :backward, 4, 30)
  drive(edit attempt, :backward, -8, 5)
  drive(edit attempt, :backward, 0, 500)
  expect attempt.status() is :crashed(:jackknife(1))
  expect origin(attempt.history, 1) == Origin { moment: 35, trailer: 1 }
}

test "a jackknife at the second hitch is traced to the first, which threw it" {
  var attempt = Attempt.new(yard(2))
  drive(edit attempt, :backward, 0, 50)
  drive(edit attempt, :backward, 4, 40)
  while attempt.status() is :driving {
    drive(edit attempt, :backward, if attempt.rig().hitch_degrees(1) < -40.0 { -8 } else { 0 }, 1)
  }

  expect attempt.status() is :crashed(:jackknife(2))
  expect origin(attempt.history, 2) == Origin { moment: 57, trailer: 1 }
}

test "a hitch that folds by itself takes the blame" {
  var attempt = Attempt.new(yard(2))
  drive(edit attempt, :forward, 0, 300)
  drive(edit attempt, :backward, 2, 10)
  while attempt.status() is :driving {
    drive(edit attempt, :backward, attempt.rig().hitch_degrees(1).round().to_int_clamped(-8, 8), 1)
  }

  expect attempt.status() is :crashed(:jackknife(2)) and origin(attempt.history, 2).trailer == 2
}

test "playing from the end starts over, and stops at the end" {
  var attempt = Attempt.new(yard(1)), replay = Replay { moment: 2 }
  drive(edit attempt, :backward, 0, 2)
  replay.toggle(attempt.history)
  replay.advance(attempt.history)
  expect replay == Replay { moment: 1, is_playing: true }
  replay.advance(attempt.history)
  expect replay == Replay { moment: 2, is_playing: false }
}
