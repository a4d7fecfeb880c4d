// The X, the ! and the ◆ are on the places that the words name, in the overview and the close-up.
import ./app
import ./depot
import ./depots
import ./fixtures { HeadStart, Steps, coupling, crash_holding, drive, yard }
import ./geometry { Corner, Point }
import ./keyboard { down, left, up }
import ./player { Game, jackknifed }
import ./rig { Gear, Notch }
import ./scene
import ./sight { misdrawn }

// Expects this mark at this place on the map, and nowhere else.
fn Game.expect_mark(edit self, mark: Char, spot: Point) {
  cell = @overview(@app.attempt.depot).cell_at(spot) else panic("it's out of view")
  expect sight.find_all(@map(), mark) == [cell]
}

test "whichever hitch jackknifes, to either side, it alone is named, marked and lit up" {
  (hitch, held) = each((1, 90.0), (2, 20.0), (3, 0.0))
  var game = Game.new()
  game.app.attempt = crash_holding(held, 10, side: each(1, -1))
  wreck = copy game.app.attempt.rig()
  expect wreck.hitch_degrees(hitch).abs() >= 75.0
  expect game.shows("JACKKNIFE at hitch {hitch}!")
  game.expect_mark('X', coupling(wreck, hitch))
  game.expect_map(wreck, yard(3))

  lit = game.frame().runs()[20].filter(run => run.style.reverse)
  expect lit.size == 1 and lit[0].text.contains("Hitch {hitch} 7")

  game.press("z")
  expect sight.find_all(game.map(), 'X') == [(40, 9)]
}

test "whichever hitch a jackknife began at, J finds it and it's marked where it was then" {
  (began, steps) = each((1, 60), (2, 30), (3, 10))
  var game = Game.new()
  game.app.attempt = crash_holding(0.0, steps)
  expect game.shows("JACKKNIFE at hitch 3!")
  game.press("rj")
  expect game.shows("The jackknife began here, at hitch {began}.")

  (history, moment) = (game.app.attempt.history, game.app.moment())
  expect history[moment].rig.hitch_degrees(began).abs() <= 5.0
  expect history[moment + 1].rig.hitch_degrees(began).abs() > 5.0
  game.expect_mark('◆', coupling(history[moment].rig, began))
}

test "whichever corner of whichever unit scrapes, it's named and marked" {
  (unit, corner) = (each(0..=3), each(Corner.all))

  // A post stands just beyond the corner, and a step toward it is enough.
  start = yard(3).start()
  post = start.body(unit).corner(corner) + geometry.point(0.15 * corner.ahead, 0.02 * corner.left)
  var game = Game.at(yard(3, [depot.round(:tree, post.x, post.y, 0.1)]))
  expect sight.find_all(game.map(), 'X') == []
  game.press(if corner.ahead > 0.0 { up } else { down })
  game.wait(5)

  name = ["The truck", "Trailer 1", "Trailer 2", "Trailer 3"][unit]
  expect game.shows("SCRAPE! {name}'s {corner.name.replace("_", " ")} corner hit the gum tree.")
  expect game.app.attempt.now() == 1
  game.expect_mark('X', game.app.attempt.rig().body(unit).corner(corner))
}

test "a drawbar that scrapes is named and marked" {
  trailer = each(1..=3)
  post = coupling(yard(3).start(), trailer) + geometry.point(-0.6, 0.3)
  var game = Game.at(yard(3, [depot.round(:rock, post.x, post.y, 0.1)]))
  expect game.shows("SCRAPE! Trailer {trailer}'s drawbar hit the rocks.")
  game.expect_mark('X', post - geometry.point(0.0, 0.05))
}

test "a rig that stops with a corner off the gray isn't parked, and the corner is marked" {
  (steps, unit, corner) = each((184, 0, Corner.front_left), (216, 3, Corner.rear_right))
  var game = Game.at(yard(3))
  drive(edit game.app.attempt, :backward, 0, steps)
  game.press(" ")
  expect game.shows("is outside the bay") and not game.shows("PARKED")
  game.expect_mark('!', game.app.attempt.rig().body(unit).corner(corner))

  // It's only 10 cm out.
  game.press(if unit == 0 { down } else { up })
  game.wait(2)
  game.press(" ")
  expect game.shows("PARKED!") and sight.find_all(game.map(), '!') == []
  game.expect_map(game.app.attempt.rig(), yard(3))
}

test "a warning of a close call stays when you stop for it, halfway into the bay" {
  var game = Game.at_job(6)
  fixtures.back_in(edit game.app.attempt, 350)
  drive(edit game.app.attempt, :backward, 1, 144)
  for keys in ["", " "] {
    game.press(keys)
    expect game.shows("Trailer 2's rear right corner is 0.11 m from the cattle pen.")
    game.expect_mark('!', game.app.attempt.rig().body(2).corner(:rear_right))
  }
}

test "the close-up marks a corner of the truck that's outside the Opal Mine's bay" {
  var game = Game.at_job(4)
  fixtures.back_in(edit game.app.attempt, 460)
  game.press(" z")
  expect game.shows("The truck's front left corner is outside the bay.")
  expect sight.find_all(game.map(), '!').size == 1

  // The map has moved with the mark.
  (place, current) = (depots.all[4], copy game.app.attempt.rig())
  corner = current.body(0).corner(:front_left)
  camera = scene.close_up(place, 80, 19, coupling(current, 2)).panned_to_show(corner)
  expect camera.cell_at(corner) == sight.find_all(game.map(), '!')[0]
  expect misdrawn(game.map(), camera, current, place) == []
}

test "the close-up marks where a jackknife began, though it's far from the last trailer" {
  var game = Game.at_job(6)
  fixtures.back_in(edit game.app.attempt, 100)
  drive(edit game.app.attempt, :forward, 2, 120)
  drive(edit game.app.attempt, :backward, 8, 200)
  game.press("zrj")
  expect game.shows("The jackknife began here, at hitch 1.")
  expect sight.find_all(game.map(), '◆').size == 1
}

test "the close-up has whichever mark the words speak of, as the overview does" (
  job: app.Job,
  head_start: HeadStart,
  moves: [(Gear, Notch, Steps); 2],
) {
  var game = Game.at_job(job)
  fixtures.back_in(edit game.app.attempt, head_start)
  for (gear, wheel, steps) in moves {
    drive(edit game.app.attempt, gear, wheel, steps)

    // As it rolls, once it has stopped, a meter earlier, and where any jackknife began.
    for keys in ["", " ", "r{left}", "j"] {
      game.press(keys)
      spoken_of: List<Char> = if game.shows("began here") { ['◆'] } else { ['X', '!'] }
      in_overview = spoken_of.map(mark => sight.find_all(game.map(), mark).size)
      game.press("z")
      expect spoken_of.map(mark => sight.find_all(game.map(), mark).size) == in_overview
      game.press("z")
    }

    game.press("r")
  }
}

test "a jackknife is announced, and its hitch is marked on the map" {
  var game = jackknifed()
  expect game.shows("JACKKNIFE at hitch 1!") and game.shows("Hitch 1 77°R")
  camera = scene.overview(game.app.attempt.depot, 80, 19)
  expect game.find_mark('X') == camera.cell_at(game.app.attempt.rig().hitch(1))
}

test "a corner is marked as it comes close, and again when it scrapes" {
  var game = Game.at(fixtures.yard(1, [depot.round(:tree, 22.0, 27.2, 1.0)]))
  camera = scene.overview(game.app.attempt.depot, 80, 19)
  game.press(down)
  game.wait(30)
  expect game.shows("Trailer 1's rear left corner is 0.78 m from the gum tree.")
  expect game.find_mark('!') == camera.cell_at(game.app.attempt.rig().body(1).corner(:rear_left))
  game.wait(30)
  expect game.shows("SCRAPE! Trailer 1's rear left corner hit the gum tree.")
  expect game.find_mark('X') == camera.cell_at(game.app.attempt.rig().body(1).corner(:rear_left))
}

test "a close-up has the crash in the middle" {
  var game = jackknifed()
  game.press("z")
  expect game.find_mark('X') == (40, 9)
}
