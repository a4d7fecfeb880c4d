// These tests play by the keys, in one game, and look at what it says of the best runs.
import ./fixtures { drive }
import ./player { Game, down, up }

test "the first park is a new best, and the menu shows it for that depot alone" {
  var game = Game.new()
  game.park_at_roadhouse(11)
  expect game.shows("New best") and game.shows("PARKED! ★★★  You beauty!")
  game.press("m")
  expect game.line_with("Roadhouse").contains("★★★")
  expect game.line_with("Roadhouse").ends_with("0 shunts, 32.0 m")
  expect game.frame().text().count("shunt") == 1 and game.frame().text().count("☆☆☆") == 6
}

test "a shunt or a lost star outweighs a shorter drive, and a tie isn't a new best" {
  var game = Game.new()
  game.park_at_roadhouse(11)

  game.press("n{up}")
  game.wait(5)
  game.back(0, 5)
  game.park_at_roadhouse(9)
  expect game.shows("PARKED! ★★★") and game.shows("31.0 m   1 shunt ")
  expect game.shows("Best ★★★, 0 shunts, 32.0 m") and not game.shows("New best")

  game.press("nh")
  game.park_at_roadhouse(9)
  expect game.shows("PARKED! ★★☆") and game.shows("30.0 m   0 shunts")
  expect game.shows("Best ★★★, 0 shunts, 32.0 m") and not game.shows("New best")

  game.press("n")
  expect not game.shows("Best")
  game.park_at_roadhouse(10)
  expect game.shows("New best") and game.shows("31.0 m   0 shunts")

  game.press("n")
  game.park_at_roadhouse(10)
  expect game.shows("Best ★★★, 0 shunts, 31.0 m") and not game.shows("New best")
}

test "a park is judged once, however the rig was stopped" {
  var game = Game.new()
  game.drive_first_21()
  game.back(0, 100)
  game.press(each(" ", "mm", "rr", "r\r"))
  expect game.shows("New best")
  game.press("mmrrr\r\x1b")
  expect game.shows("New best")
}

test "taking over in the bay is another park" {
  var game = Game.new()
  game.park_at_roadhouse(10)
  game.press("r{down}\r")
  expect game.shows("PARKED! ★★☆") and game.shows("Best ★★★, 0 shunts, 31.0 m")
}

test "a park counts even if the next key comes at once" {
  var game = Game.new()
  game.drive_first_21()
  game.back(0, 100)
  game.press(each(" nm", "m\x1bnm"))
  expect game.line_with("Roadhouse").ends_with("0 shunts, 31.0 m")
}

test "long figures fit beside the longest name" {
  var game = Game.at_job(6)
  for _ in 0..2 {
    game.press("n")
    for _ in 0..100 {
      drive(edit game.app.attempt, :forward, 0, 5)
      drive(edit game.app.attempt, :backward, 0, 5)
    }

    fixtures.back_in(edit game.app.attempt, 510)
    game.press(" ")
  }

  expect game.line_with("The Last Job").words().list().join(" ")
    == "The Last Job Best ★★★, 100 shunts, 151.0 m 151.0 m 100 shunts STOPPED"
  game.press("m")
  expect game.line_with("The Last Job").ends_with("▆   100 shunts, 151.0 m")
}
