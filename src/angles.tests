// These tests play by the keys, and read the hitches' labels back from the map.
import ./fixtures
import ./geometry { Point }
import ./paint { unit_paint }
import ./picture { Camera }
import ./player { Game, down, right }
import ./scene
import ./sight { Label }

// Returns the label that's in the color of this hitch's trailer.
fn Game.label(edit self, hitch: Size) -> Label {
  found = sight.labels(@map()).filter(label => label.color == unit_paint(hitch).rgb.color())
  expect found.size == 1
  found[0]
}

// Returns what every label says, from the first hitch to the last.
fn Game.readings(edit self) -> List<Text> {
  var found = List<Text>()
  for hitch in 1..=sight.labels(@map()).size { found.push(@label(hitch).text) }
  found
}

// Returns how far a label is east and north of its hitch, in the overview or a plain close-up.
fn Game.offset(edit self, hitch: Size) -> Point {
  (place, current) = (copy @app.shown().depot, copy @app.shown().history[@app.moment()].rig)
  camera: Camera = if @app.is_zoomed {
    scene.close_up(place, 80, 19, current.hitch(place.trailers))
  } else {
    @overview(place)
  }

  @label(hitch).middle(camera) - current.hitch(hitch)
}

table Side | north: F64 {
  above    | 1.0
  below    | -1.0
}

// Expects just these labels, each about 5 m from its hitch on this side of it.
fn Game.expect_labels(edit self, texts: List<Text>, side: Side) {
  expect @readings() == texts
  for hitch in 1..=texts.size {
    offset = @offset(hitch)
    expect offset.y * side.north > 2.5 and 3.7 < offset.length() < 6.3
  }
}

test "G shows a hitch's angle, and G again leaves the screen as it was" {
  var game = Game.new()
  before = sight.cells(game.frame())
  expect game.readings() == []
  game.press(each("g", "G"))
  game.expect_labels(["3°R"], :above)
  game.press("g")
  expect sight.cells(game.frame()) == before
}

test "a label moves with the rig, and in the replay is that of the moment on the screen" {
  var game = Game.new()
  game.press("g")
  at_start = game.label(1)
  game.back(0, 90)
  game.back(-4, 60)
  game.expect_labels(["24°L"], :above)
  expect game.offset(1).x < -2.0
  game.press("r\x1b[H")
  expect sight.labels(game.map()) == [at_start]
}

test "each hitch has a label in its trailer's color, in the close-up too" {
  var game = Game.at_job(3)
  game.press("g")
  game.expect_labels(["3°L", "7°L"], :above)
  game.back(3, 40)
  game.expect_labels(["19°R", "22°L"], :above)
  game.press("z")
  game.expect_labels(["19°R", "22°L"], :above)
}

test "the labels are below a rig that faces the screen's left" {
  var game = Game.at_job(4)
  game.press("g")
  game.expect_labels(["0°", "3°L"], :below)
  game.back(3, 40)
  game.expect_labels(["23°R", "18°L"], :below)
}

test "a road train has three labels" {
  var game = Game.at_job(5)
  game.press("g")
  game.expect_labels(["0°", "1°R", "1°R"], :above)
  game.back(2, 50)
  game.expect_labels(["23°R", "12°L", "9°R"], :above)
}

test "the angles stay on through a restart, a takeover, G in the menu and another depot" {
  var game = Game.new()
  game.press("gn")
  expect game.readings() == ["3°R"]
  game.back(4, 20)
  game.press("r\x1b[H\r")
  expect game.shows("STOPPED") and game.readings() == ["3°R"]

  game.press("m")
  menu = sight.cells(game.frame())
  game.press("g")
  expect sight.cells(game.frame()) == menu and game.shows("G  angles on the map")
  game.press("{down}\r")
  expect game.readings() == ["2°R"]
}

test "G doesn't stop the rig or cost a star, and works in a best run" {
  var game = Game.new()
  game.back(0, 85)
  game.press("g")
  game.wait(5)
  expect game.shows("9.0 m   0 shunts   ↓ BACKING")
  game.back(-4, 60)
  game.press("g")
  game.back(4, 60)
  game.finish_with(10)
  expect game.shows("New best") and game.shows("PARKED! ★★★") and game.shows("31.0 m   0 shunts")

  game.press("mb{right.repeat(15)}")
  expect game.shows("BEST RUN 15.0 m") and game.readings() == []
  game.press("g")
  game.expect_labels(["24°L"], :above)
}

test "G doesn't pause a replay" {
  var game = Game.new()
  game.back(0, 20)
  game.press("r ")
  game.wait(3)
  game.press("g")
  game.wait(3)
  expect game.shows("REPLAY 0.6 m") and game.readings().size == 1
}

test "G works after a park, and after a crash" {
  var game = Game.new()
  game.app.attempt = fixtures.parked(0)
  game.press("g")
  expect game.shows("PARKED!") and game.readings() == ["0°"]

  game.press("gn")
  game.back(8, 50)
  game.press("g")
  expect game.shows("JACKKNIFE") and game.shows("Hitch 1 {game.label(1).text}")
}
