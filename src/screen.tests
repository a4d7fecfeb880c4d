// These tests play by the keys, and read back the screen that the player sees.
import ./depot { Depot }
import ./depots
import ./fixtures { after }
import ./player { Game, down }
import ./rig { Rig }
import ./sight { misdrawn }

fn Game.at_job(job: Size, columns: Int = 80, rows: Int = 24) -> Game {
  var game = Game.new(columns, rows)
  game.press("m{down.repeat(job)}\r")
  game
}

fn Game.overview(edit self, place: Depot) -> Camera {
  frame = @frame()
  scene.overview(place, frame.columns, frame.rows - 5)
}

// Expects the map to show this rig in this depot, and nothing else that's solid or gray.
fn Game.expect_map(edit self, current: Rig, place: Depot) {
  camera = @overview(place)
  expect misdrawn(@map(), camera, current, place) == []
}

test "the screen shows every obstacle, the bay and the rig where the judge has them" {
  job = each(0..depots.all.size)
  (columns, rows) = each((80, 24), (133, 41))
  var game = Game.at_job(job, columns, rows)
  game.press("aa{down}")
  game.wait(15)
  game.expect_map(after(depots.all[job].start(), :backward, 2, 15), depots.all[job])
}

test "the map is still true after the terminal changes size" {
  var game = Game.at_job(6)
  game.session.resize(each((40, 12), (61, 50), (200, 56)))
  game.expect_map(depots.all[6].start(), depots.all[6])
}

test "a close-up follows the last trailer's hitch, and is as true as the overview" {
  job = each(0, 3, 6)
  var game = Game.at_job(job)
  game.press("zd{down}")
  game.wait(15)
  place = depots.all[job]
  current = after(place.start(), :backward, -1, 15)
  camera = scene.close_up(place, 80, 19, current.hitch(place.trailers))
  expect misdrawn(game.map(), camera, current, place) == []
}

test "reading the map back notices a rig, a bay or an obstacle that isn't as it's drawn" {
  var game = Game.at_job(0)
  place = depots.all[0]
  (map, camera, start) = (game.map(), game.overview(place), place.start())
  expect misdrawn(map, camera, after(start, :backward, 0, 3), place) != []

  wider = Depot { ..place, bay: geometry.Rectangle { ..place.bay, width: place.bay.width + 1.0 } }
  extra = Depot { ..place, obstacles: place.obstacles + [depot.round(:rock, 30.0, 5.0, 0.3)] }
  fewer = Depot { ..place, obstacles: place.obstacles.filter(each => each.kind is not :ute) }
  for other in [wider, extra, fewer] { expect misdrawn(map, camera, start, other) != [] }
}
