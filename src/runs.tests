// These tests play by the keys, in one game, and look at what it says of the best runs.
import ./depots
import ./fixtures { after, drive }
import ./keyboard { Player, down, end, first_21, right, up }
import ./player { Game }

test "the first park is a new best, and the menu shows it for that depot alone" {
  var game = Game.new()
  game.park_at_roadhouse(11)
  expect game.shows("New best") and game.shows("PARKED! ★★★  You beauty!")
  game.press("m")
  expect game.line_with("Roadhouse").contains("★★★")
  expect game.line_with("Roadhouse").ends_with("0 shunts, 32.0 m")
  expect game.frame().text().count("shunt") == 1 and game.frame().text().count("☆☆☆") == 6
}

test "a shunt or a lost star outweighs a shorter drive, and a tie isn't a new best" {
  var game = Game.new()
  game.park_at_roadhouse(11)

  game.press("n{up}")
  game.wait(5)
  game.back(0, 5)
  game.park_at_roadhouse(9)
  expect game.shows("PARKED! ★★★") and game.shows("31.0 m   1 shunt ")
  expect game.shows("Best ★★★, 0 shunts, 32.0 m") and not game.shows("New best")

  game.press("nh")
  game.park_at_roadhouse(9)
  expect game.shows("PARKED! ★★☆") and game.shows("30.0 m   0 shunts")
  expect game.shows("Best ★★★, 0 shunts, 32.0 m") and not game.shows("New best")

  game.press("n")
  expect not game.shows("Best")
  game.park_at_roadhouse(10)
  expect game.shows("New best") and game.shows("31.0 m   0 shunts")

  game.press("n")
  game.park_at_roadhouse(10)
  expect game.shows("Best ★★★, 0 shunts, 31.0 m") and not game.shows("New best")
}

test "a park is judged once, however the rig was stopped" {
  var game = Game.new()
  game.back_along(first_21)
  game.back(0, 100)
  game.press(each(" ", "mm", "rr", "r\r"))
  expect game.shows("New best")
  game.press("mmrrr\r\x1b")
  expect game.shows("New best")
}

test "taking over in the bay is another park" {
  var game = Game.new()
  game.park_at_roadhouse(10)
  game.press("r{down}\r")
  expect game.shows("PARKED! ★★☆") and game.shows("Best ★★★, 0 shunts, 31.0 m")
}

test "a park counts even if the next key comes at once" {
  var game = Game.new()
  game.back_along(first_21)
  game.back(0, 100)
  game.press(each(" nm", "m\x1bnm"))
  expect game.line_with("Roadhouse").ends_with("0 shunts, 31.0 m")
}

test "long figures fit beside the longest name" {
  var game = Game.at_job(6)
  for _ in 0..2 {
    game.press("n")
    for _ in 0..100 {
      drive(edit game.app.attempt, :forward, 0, 5)
      drive(edit game.app.attempt, :backward, 0, 5)
    }

    fixtures.back_in(edit game.app.attempt, 510)
    game.press(" ")
  }

  expect game.line_with("The Last Job").words().list().join(" ")
    == "The Last Job Best ★★★, 100 shunts, 151.0 m 151.0 m 100 shunts STOPPED"
  game.press("m")
  expect game.line_with("The Last Job").ends_with("▆   100 shunts, 151.0 m")
}

// Parks at Roadhouse in 31 m, and then backs 5 m at Wool Shed and opens the menu.
fn game_with_a_best_run() -> Game {
  var game = Game.new()
  game.park_at_roadhouse(10)
  game.press("\r")
  game.back(0, 50)
  game.press("m")
  game
}

test "B says so if a depot has no run" {
  var game = game_with_a_best_run()
  expect game.shows("B watch the best run") and game.shows("Q quit") and not game.shows("No run")
  game.press("{down}{down}b")
  expect game.line_with("No run to watch yet").contains("Two Up")
  game.press(each("s", "mm"))
  expect not game.shows("No run")
}

test "B plays the best run in its own yard, and leaves my attempt as it was" {
  var game = game_with_a_best_run()
  mine = copy game.app.attempt
  game.press("{up}b")
  game.wait(3)
  expect game.shows("BEST RUN  0.0 m of 31.0 m") and game.shows("Your best run at Roadhouse.")
  game.expect_map(depots.all[0].start(), depots.all[0])

  game.press(right.repeat(15))
  expect game.shows("15.0 m of") and game.shows("Wheel 20°R") and game.shows("Hitch 1 24°L")
  then = after(after(depots.all[0].start(), :backward, 0, 90), :backward, -4, 60)
  game.expect_map(then, depots.all[0])
  game.expect_gauges(then, -4)

  game.press("t ")
  game.wait(4)
  expect game.line_with("BEST RUN 15.4 m").contains("Trailer 1")

  game.press("{end}\r")
  expect game.shows("BEST RUN 31.0 m") and game.shows("PARKED! ★★★") and not game.shows("Enter")

  game.press(each("\x1b", "r"))
  expect game.shows("> 1. Roadhouse") and game.app.attempt == mine
  game.press("\x1b")
  expect game.line_with("Wool Shed").ends_with("5.0 m   0 shunts     STOPPED")
  expect not game.app.attempt.has_taken_over and not game.app.attempt.has_used_spotter
}

test "my own crash and my spotter stay out of a best run's replay" {
  var game = game_with_a_best_run()
  game.press("{up}b{end}")
  clean = game.frame().text()
  game.press("\x1b{down.repeat(3)}\rh")
  game.back(8, 100)
  expect game.shows("JACKKNIFE")
  game.press("m{up.repeat(3)}b{end}")
  expect game.frame().text() == clean
}

test "Enter practices from a best run, at the cost of a takeover" {
  var game = game_with_a_best_run()
  game.press("mhm{up}b{right.repeat(21)}\r")
  expect game.line_with("Roadhouse").ends_with("21.0 m   0 shunts     STOPPED")
  expect game.shows("Wheel 20°L") and not game.shows("Spotter:")
  expect game.app.attempt.history[..] == fixtures.parked(0).history[..211]

  game.finish_with(9)
  expect game.shows("PARKED! ★★☆") and game.shows("30.0 m   0 shunts")
  expect game.shows("Best ★★★, 0 shunts, 31.0 m")
  game.press("n")
  expect game.line_with("Roadhouse").ends_with(" 0.0 m   0 shunts     STOPPED")
}

test "practice costs the spotter's star too if the run had one, even after the chosen moment" {
  var game = Game.new()
  called_early = each(true, false)
  if called_early { game.press("h") }
  game.back_along(first_21)
  game.back(0, 10)
  if not called_early { game.press("h") }
  game.finish_with(8)
  expect game.shows("PARKED! ★★☆")

  game.press("mb{right.repeat(21)}\r")
  game.finish_with(9)
  expect game.shows("PARKED! ★☆☆")
}

test "practice from the very start is still a takeover" {
  var game = game_with_a_best_run()
  game.press("{up}b\r")
  game.park_at_roadhouse(9)
  expect game.shows("PARKED! ★★☆")
}

test "practice from a moment in the bay parks at once, and can beat a run that was taken over" {
  var game = Game.new()
  game.back(0, 1)
  game.press("r{down}\r")
  game.park_at_roadhouse(10)
  game.press("mb{end}{down}\r")
  expect game.shows("PARKED! ★★☆") and game.shows("New best") and game.shows("30.9 m")
}

test "no key but Enter changes my attempt while I watch, and none changes the best run" (
  choices: List<u8>,
) {
  var game = Game.new(80, 8)
  game.park_at_roadhouse(10)
  game.press("n")
  game.back(3, 5)
  game.press("mb")
  for choice in choices.first_items(30) {
    (was_watching, mine) = (game.app.screen is :best_run(_, _), copy game.app.attempt)
    events = game.session.active_events()
    event = events[choice % events.size]
    game.session.send_event(event)
    _ = game.frame()
    game.wait(choice % 4)
    if was_watching and event is not :key(:enter, _) { expect game.app.attempt == mine }
    expect game.app.best.by_depot["Roadhouse"].history == fixtures.parked(0).history
  }
}
