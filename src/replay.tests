import ./attempt { Attempt }
import ./depot
import ./depots
import ./fixtures { coupling, crash_holding, drive, yard }
import ./keyboard { down, end, home, keys_to_roll, left, right, up }
import ./player { Game, jackknifed }
import ./rig { Gear, Notch, Rig, meters }
import ./scene
import ./sight { misdrawn }

data Stretch { gear: Gear, wheel: Notch, steps: Size }

// Each has another wheel, and the last one jackknifes The Last Job's rig.
const bad_drive: [Stretch] = [
  Stretch { gear: :backward, wheel: -1, steps: 30 },
  Stretch { gear: :forward, wheel: 3, steps: 10 },
  Stretch { gear: :backward, wheel: 8, steps: 48 },
]

// Plays `bad_drive`, and returns the rig and the wheel at each moment, as worked out here.
fn Game.drive_badly(edit self) -> List<(Rig, Notch)> {
  var moments: List<(Rig, Notch)> = [(depots.all[6].start(), 0)]
  for Stretch { gear, wheel, steps } in bad_drive {
    @press(keys_to_roll(gear, wheel))
    @wait(steps)
    for _ in 0..steps {
      moments.push((moments[moments.size - 1].0.rolled(gear, wheel), wheel))
    }
  }

  expect @shows("JACKKNIFE") and @shows(" {meters(moments.size - 1)} ")
  moments
}

test "a jackknife begins where the hitch leaves straight" {
  var attempt = Attempt.new(yard(1))
  drive(edit attempt, :backward, 0, 50)
  drive(edit attempt, :backward, 4, 500)
  expect attempt.status() is :crashed(:jackknife(1))
  expect origin(attempt.history, 1) == Origin { moment: 57, trailer: 1 }
}

test "a bend that was being mended isn't where the jackknife began" {
  var attempt = Attempt.new(yard(1))
  drive(edit attempt, :backward, 4, 30)
  drive(edit attempt, :backward, -8, 5)
  drive(edit attempt, :backward, 0, 500)
  expect attempt.status() is :crashed(:jackknife(1))
  expect origin(attempt.history, 1) == Origin { moment: 35, trailer: 1 }
}

test "a jackknife at the second hitch is traced to the first, which threw it" {
  var attempt = Attempt.new(yard(2))
  drive(edit attempt, :backward, 0, 50)
  drive(edit attempt, :backward, 4, 40)
  while attempt.status() is :driving {
    drive(edit attempt, :backward, if attempt.rig().hitch_degrees(1) < -40.0 { -8 } else { 0 }, 1)
  }

  expect attempt.status() is :crashed(:jackknife(2))
  expect origin(attempt.history, 2) == Origin { moment: 57, trailer: 1 }
}

test "a hitch that folds by itself takes the blame" {
  var attempt = Attempt.new(yard(2))
  drive(edit attempt, :forward, 0, 300)
  drive(edit attempt, :backward, 2, 10)
  while attempt.status() is :driving {
    drive(edit attempt, :backward, attempt.rig().hitch_degrees(1).round().to_int_clamped(-8, 8), 1)
  }

  expect attempt.status() is :crashed(:jackknife(2)) and origin(attempt.history, 2).trailer == 2
}

test "playing from the end starts over, and stops at the end" {
  var attempt = Attempt.new(yard(1)), replay = Replay { moment: 2 }
  drive(edit attempt, :backward, 0, 2)
  replay.toggle(attempt.history)
  replay.advance(attempt.history)
  expect replay == Replay { moment: 1, is_playing: true }
  replay.advance(attempt.history)
  expect replay == Replay { moment: 2, is_playing: false }
}

test "the replay shows the rig and the gauges as they were at the chosen moment" {
  var game = Game.at_job(6)
  moments = game.drive_badly()
  for moment in [0, 1, 30, 31, 41, 70, moments.size - 1] {
    (then, wheel) = moments[moment]
    game.replay_at(moment)
    expect game.shows("REPLAY {meters(moment)} of {meters(moments.size - 1)}")
    game.expect_map(then, depots.all[6])
    game.expect_gauges(then, wheel)
    is_crash = moment == moments.size - 1
    expect sight.find_all(game.map(), 'X').size == Int(is_crash)

    game.press("z")
    camera = scene.close_up(depots.all[6], 80, 19, coupling(then, if is_crash { 1 } else { 3 }))
    expect misdrawn(game.map(), camera, then, depots.all[6]) == []
    game.press("zr")
  }
}

test "taking over leaves the rig and the gauges just as the replay showed them" {
  var game = Game.at_job(6)
  moments = game.drive_badly()
  moment = each(0, 31, moments.size - 2)
  (then, wheel) = moments[moment]
  game.replay_at(moment)
  game.press("\r")
  expect game.shows("STOPPED") and game.app.attempt.rig() == then
  game.expect_map(then, depots.all[6])
  game.expect_gauges(then, wheel)
}

test "the replay warns of a close call just where the drive did" {
  var game = Game.at(yard(1, [depot.round(:tree, 22.0, 27.2, 1.0)]))
  game.press(down)
  game.wait(30)
  (warning, marks) = (copy game.frame().text().lines()[22], sight.find_all(game.map(), '!'))
  game.wait(30)
  game.replay_at(30)
  expect warning.contains("0.78 m") and game.shows(warning)
  expect sight.find_all(game.map(), '!') == marks
  game.press(home)
  expect game.shows("Wind to any moment") and sight.find_all(game.map(), '!') == []
}

test "the timeline marks the chosen moment and the cause, in the color of the most bent hitch" {
  var game = Game.new()
  game.app.attempt = crash_holding(0.0, 10)
  last = game.app.attempt.now()
  began = game.app.origin()?.moment else panic("it jackknifed")
  for moment in [0, last / 3, last] {
    game.replay_at(moment)
    bar = sight.cells(game.frame())[0].filter(cell => cell.char is '━' | '█' | '◆')
    expect bar.find_where(cell => cell.char == '█') == moment * (bar.size - 1) / last
    expect bar.find_where(cell => cell.char == '◆') == began * (bar.size - 1) / last

    // Hitch 1 stays nearly straight, while hitch 3 folds.
    var colors = bar.filter(cell => cell.char == '━').map(cell => cell.style.color)
    colors.dedup()
    expect colors == [:green, :yellow, :red]
    game.press("r")
  }
}

test "J finds where the jackknife began, and Enter takes over from there" {
  var game = Game.new()
  game.press("dd{down}")
  game.wait(20)
  game.press("caaaaaaaa")
  game.wait(100)
  history = game.app.attempt.history
  game.press("r\r")
  expect game.shows("REPLAY") and not game.shows("take over")
  game.press("j")
  expect game.shows("The jackknife began here") and game.find_mark('X') is none
  moment = game.app.moment()
  camera = scene.overview(game.app.attempt.depot, 80, 19)
  expect game.find_mark('◆') == camera.cell_at(history[moment].rig.hitch(1))

  game.press("\r")
  expect game.shows("STOPPED") and game.shows("Wheel 40°L")
  expect game.app.attempt.history[..] == history[..moment + 1]
}

test "the replay winds, inches and plays, and leaves the attempt as it was" {
  var game = jackknifed()
  before = game.frame().text()
  game.press("r{left}{left}{down}{down}{up}{right}")
  expect game.shows("REPLAY 2.8 m")
  game.press("{home}{left} ")
  game.wait(7)
  expect game.shows("REPLAY 0.7 m")
  game.press("{end}{right}")
  expect game.shows("REPLAY 3.9 m") and game.shows("JACKKNIFE")
  game.press("\x1b")
  expect game.frame().text() == before
}

test "the rig doesn't roll during a replay, or after it" {
  var game = Game.new()
  game.press(down)
  game.wait(3)
  game.press("r")
  game.wait(3)
  game.press("r")
  game.wait(3)
  expect game.app.attempt.now() == 3
}

test "an hour of driving in circles can be replayed from its start" {
  set_time_limit(120s)
  var game = Game.at(fixtures.yard(3))
  fixtures.drive(edit game.app.attempt, :forward, -3, 120)
  fixtures.drive(edit game.app.attempt, :forward, 3, 89_880)
  expect game.app.attempt.status() is :driving
  expect game.app.attempt.rig().axles.all(axle => axle.facing.length().is_near(1.0, 1e-9))
  game.press("r{home}")
  expect game.shows("0.0 m of 9000.0 m")
}
