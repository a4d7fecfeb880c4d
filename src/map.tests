// The map agrees with the judge. These tests play by the keys, and read the map back.
import ./depot { Depot }
import ./depots
import ./fixtures { after, drive }
import ./geometry
import ./keyboard { down }
import ./player { Game }
import ./rig { Gear }
import ./scene
import ./sight { misdrawn }

test "the screen shows every obstacle, the bay and the rig where the judge has them" {
  job = each(0..depots.all.size)
  (columns, rows) = each((80, 24), (133, 41))
  var game = Game.at_job(job, columns, rows)
  game.press("aa{down}")
  game.wait(15)
  game.expect_map(after(depots.all[job].start(), :backward, 2, 15), depots.all[job])
}

test "the map is still true after the terminal changes size" {
  var game = Game.at_job(6)
  game.session.resize(each((40, 12), (61, 50), (200, 56)))
  game.expect_map(depots.all[6].start(), depots.all[6])
}

test "a close-up follows the last trailer's hitch, and is as true as the overview" {
  job = each(0, 3, 6)
  var game = Game.at_job(job)
  game.press("zd{down}")
  game.wait(15)
  place = depots.all[job]
  current = after(place.start(), :backward, -1, 15)
  camera = scene.close_up(place, 80, 19, current.hitch(place.trailers))
  expect misdrawn(game.map(), camera, current, place) == []
}

test "a gap at a hitch isn't drawn as solid rig in the close-up" {
  var game = Game.at_job(2)
  for (wheel, steps) in [(0, 160), (4, 60), (-8, 10)] { game.back(wheel, steps) }
  game.press(" z")
  (place, current) = (depots.all[2], copy game.app.attempt.rig())
  expect misdrawn(game.map(), scene.close_up(place, 80, 19, current.hitch(1)), current, place) == []
}

test "the hitches of a jackknifed road train are true in the overview" {
  var game = Game.at_job(5)
  for (wheel, steps) in [(0, 100), (-7, 60)] { game.back(wheel, steps) }
  expect game.shows("JACKKNIFE") and game.shows(" 14.8 m ")
  game.expect_map(game.app.attempt.rig(), depots.all[5])
}

test "a gap that no character fits leaves just its own cell more than a third wrong" {
  var game = Game.at_job(4)
  for (gear, wheel, steps) in [(Gear.forward, -7, 20), (:backward, 3, 30), (:backward, 0, 10)] {
    drive(edit game.app.attempt, gear, wheel, steps)
  }

  (place, current) = (depots.all[4], copy game.app.attempt.rig())
  expect misdrawn(game.map(), game.overview(place), current, place) == [(28, 3)]
}

test "reading the map back notices a rig, a bay or an obstacle that isn't as it's drawn" {
  var game = Game.at_job(0)
  place = depots.all[0]
  (map, camera, start) = (game.map(), game.overview(place), place.start())
  expect misdrawn(map, camera, after(start, :backward, 0, 3), place) != []

  wider = Depot { ..place, bay: geometry.Rectangle { ..place.bay, width: place.bay.width + 1.0 } }
  extra = Depot { ..place, obstacles: place.obstacles + [depot.round(:rock, 30.0, 5.0, 0.3)] }
  fewer = Depot { ..place, obstacles: place.obstacles.filter(each => each.kind is not :ute) }
  for other in [wider, extra, fewer] { expect misdrawn(map, camera, start, other) != [] }
}
