import ./attempt { Attempt }
import ./fixtures { drive, yard }

test "a jackknife begins where the hitch leaves straight" {
  var attempt = Attempt.new(yard(1))
  drive(edit attempt, :backward, 0, 50)
  drive(edit attempt, :backward, 4, 500)
  expect attempt.status() is :crashed(:jackknife(1))
  expect fold_began(attempt.history, 1) == 57
}

test "a bend that was being mended isn't where the jackknife began" {
  var attempt = Attempt.new(yard(1))
  drive(edit attempt, :backward, 4, 30)
  drive(edit attempt, :backward, -8, 5)
  drive(edit attempt, :backward, 0, 500)
  expect attempt.status() is :crashed(:jackknife(1))
  expect fold_began(attempt.history, 1) == 35
}

test "playing from the end starts over, and stops at the end" {
  var attempt = Attempt.new(yard(1)), replay = Replay { moment: 2 }
  drive(edit attempt, :backward, 0, 2)
  replay.toggle(attempt.history)
  replay.advance(attempt.history)
  expect replay == Replay { moment: 1, is_playing: true }
  replay.advance(attempt.history)
  expect replay == Replay { moment: 2, is_playing: false }
}
