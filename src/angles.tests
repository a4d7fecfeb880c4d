// These tests play by the keys, and read the hitches' labels back from the map.
import server/scenarios { read_file }
import ./app { Job }
import ./attempt { Attempt }
import ./camera { Camera }
import ./depot
import ./depots
import ./fixtures { HeadStart, Steps, drive }
import ./geometry { Point }
import ./keyboard { Player, down, home, left, right }
import ./paint { Paint, unit_paint }
import ./player { Game }
import ./rig { Gear, Notch }
import ./scene
import ./sight { Label }
import ./terminal_player { OpenGame, logbook_at_home, on_machine }

// Returns the label that's in the color of this hitch's trailer.
fn Game.label(edit self, hitch: Size) -> Label {
  found = sight.labels(@map()).filter(label => label.color == unit_paint(hitch).rgb.color())
  expect found.size == 1
  found[0]
}

// Returns what every label says, from the first hitch to the last.
fn Game.readings(edit self) -> List<Text> {
  var found = List<Text>()
  for hitch in 1..=sight.labels(@map()).size { found.push(@label(hitch).text) }
  found
}

// Returns how far a label is east and north of its hitch, in the overview or a plain close-up.
fn Game.offset(edit self, hitch: Size) -> Point {
  (place, current) = (copy @app.shown().depot, copy @app.shown().history[@app.moment()].rig)
  camera: Camera = if @app.display.is_zoomed {
    scene.close_up(place, 80, 19, current.hitch(place.trailers))
  } else {
    @overview(place)
  }

  @label(hitch).middle(camera) - current.hitch(hitch)
}

table Side | north: F64 {
  above    | 1.0
  below    | -1.0
}

// Expects just these labels, each about 5 m from its hitch on this side of it.
fn Game.expect_labels(edit self, texts: List<Text>, side: Side) {
  expect @readings() == texts
  for hitch in 1..=texts.size {
    offset = @offset(hitch)
    expect offset.y * side.north > 2.5 and 3.7 < offset.length() < 6.3
  }
}

// Turns the angles on and off. Each label has to agree with its gauge, and they have to leave all
// the rest of the screen alone, along with every mark, name and outline.
fn Game.expect_harmless_labels(edit self) {
  (screen, bare) = (sight.cells(@frame()), @map())
  @press("g")
  var map = @map()
  if not @app.display.is_zoomed {
    (place, current) = (copy @app.shown().depot, copy @app.shown().history[@app.moment()].rig)
    expect @readings().size == place.trailers
    expect sight.misdrawn(map, @overview(place), current, place) == []
  }

  expect sight.lost_with_fewer_colors(map) == []
  gauges = @line_with("Wheel ")
  titles = gauges.words().list()
  for label in sight.labels(map) {
    hitch = [1, 2, 3].first_where(unit => unit_paint(unit).rgb.color() == label.color)
      else panic("it has no trailer's color")
    expect titles[3 * hitch - 1..3 * hitch + 2].join(" ") == "Hitch {hitch} {label.text}"
    for column in label.column..label.column + label.text.char_count() {
      covered = bare[label.row][column]
      expect not covered.is_mark() and covered.char is not 'A'..='Z' | 'a'..='z'
      map[label.row][column] = covered
    }
  }

  expect map == bare
  @press("g")
  expect sight.cells(@frame()) == screen
}

table Press   | keys: Str {
  steer_left  | "aa"
  steer_right | "dd"
  back        | "s"
  forward     | "w"
  space       | " "
  replay      | "r"
  enter       | "\r"
  spotter     | "h"
  restart     | "n"
  menu        | "m"
  watch       | "b"
}

type Presses = List<(Press, Bool)> where it.size <= 8

test "G shows a hitch's angle, and G again leaves the screen as it was" {
  var game = Game.new()
  before = sight.cells(game.frame())
  expect game.readings() == []
  game.press(each("g", "G"))
  game.expect_labels(["3°R"], :above)
  game.press("g")
  expect sight.cells(game.frame()) == before
}

test "a label moves with the rig, and in the replay is that of the moment on the screen" {
  var game = Game.new()
  game.press("g")
  at_start = game.label(1)
  game.back(0, 90)
  game.back(-4, 60)
  game.expect_labels(["24°L"], :above)
  expect game.offset(1).x < -2.0
  game.press("r{home}")
  expect sight.labels(game.map()) == [at_start]
}

test "each hitch has a label in its trailer's color, in the close-up too" {
  var game = Game.at_job(3)
  game.press("g")
  game.expect_labels(["3°L", "7°L"], :above)
  game.back(3, 40)
  game.expect_labels(["19°R", "22°L"], :above)
  game.press("z")
  game.expect_labels(["19°R", "22°L"], :above)
}

test "the labels are below a rig that faces the screen's left" {
  var game = Game.at_job(4)
  game.press("g")
  game.expect_labels(["0°", "3°L"], :below)
  game.back(3, 40)
  game.expect_labels(["23°R", "18°L"], :below)
}

test "a road train has three labels" {
  var game = Game.at_job(5)
  game.press("g")
  game.expect_labels(["0°", "1°R", "1°R"], :above)
  game.back(2, 50)
  game.expect_labels(["23°R", "12°L", "9°R"], :above)
}

test "the angles stay on through a restart, a takeover, G in the menu and another depot" {
  var game = Game.new()
  game.press("gn")
  expect game.readings() == ["3°R"]
  game.back(4, 20)
  game.press("r{home}\r")
  expect game.shows("STOPPED") and game.readings() == ["3°R"]

  game.press("m")
  menu = sight.cells(game.frame())
  game.press("g")
  expect sight.cells(game.frame()) == menu and game.shows("G  angles on the map")
  game.press("{down}\r")
  expect game.readings() == ["2°R"]
}

test "G doesn't stop the rig or cost a star, and works in a best run" {
  var game = Game.new()
  game.back(0, 85)
  game.press("g")
  game.wait(5)
  expect game.shows("9.0 m   0 shunts   ↓ BACKING")
  game.back(-4, 60)
  game.press("g")
  game.back(4, 60)
  game.finish_with(10)
  expect game.shows("New best") and game.shows("PARKED! ★★★") and game.shows("31.0 m   0 shunts")

  game.press("mb{right.repeat(15)}")
  expect game.shows("BEST RUN 15.0 m") and game.readings() == []
  game.press("g")
  game.expect_labels(["24°L"], :above)
}

test "G doesn't pause a replay" {
  var game = Game.new()
  game.back(0, 20)
  game.press("r ")
  game.wait(3)
  game.press("g")
  game.wait(3)
  expect game.shows("REPLAY 0.6 m") and game.readings().size == 1
}

test "G works after a park, and after a crash" {
  var game = Game.new()
  game.app.attempt = fixtures.parked(0)
  game.press("g")
  expect game.shows("PARKED!") and game.readings() == ["0°"]

  game.press("gn")
  game.back(8, 50)
  game.press("g")
  expect game.shows("JACKKNIFE") and game.shows("Hitch 1 {game.label(1).text}")
}

test "wherever the rig is, the labels agree with the gauges and hide nothing" (
  job: Job,
  head_start: HeadStart,
  moves: [(Gear, Notch, Steps); 2],
) {
  set_time_limit(120s)
  var game = Game.at_job(job)
  fixtures.back_in(edit game.app.attempt, head_start)
  for (gear, wheel, steps) in moves { drive(edit game.app.attempt, gear, wheel, steps) }

  // In the overview and the close-up, now and 2 m earlier.
  for keys in ["", "z", "r{left}{left}", "z"] {
    game.press(keys)
    game.expect_harmless_labels()
  }
}

test "all the way into every bay, each label is on the left, and nearest to its own hitch" {
  set_time_limit(120s)
  job = each(0..depots.all.size)
  var game = Game.at_job(job)
  game.press("g")
  camera = game.overview(depots.all[job])
  for steps in 0..depots.all[job].route().size by 10 {
    game.app.attempt = Attempt.new(depots.all[job])
    fixtures.back_in(edit game.app.attempt, steps)
    current = copy game.app.attempt.rig()
    hitches = List.filled_by(current.trailers(), index => current.hitch(index + 1))
    for tower, hitch in hitches {
      middle = game.label(tower + 1).middle(camera)
      expect current.axles[tower].local(middle).y > 2.0 and (middle - hitch).length() < 8.0
      expect hitches.find_min_by(other => (middle - other).length()) == tower
    }
  }
}

test "in the Wool Shed's bay the label is a sign on the shed, which is still solid" {
  var game = Game.at_job(1)
  game.app.attempt = fixtures.parked(1)
  game.expect_harmless_labels()
  game.press("g")
  label = game.label(1)
  style = game.map()[label.row][label.column].style
  expect style.reverse and style.color == Paint.sign.rgb.color()
}

test "a rig that has the fence hard on its left keeps its labels, and the fence" {
  var place = fixtures.yard(3)
  place.bay = depot.bay_for(3, fixtures.pose(5.0, 48.5), 3.0)
  var game = Game.at(place)
  expect game.shows("0.25 m from the fence")
  game.expect_harmless_labels()
}

test "a label steps aside for the mark of where a jackknife began" {
  var game = Game.at(fixtures.yard(1))

  // It jackknifes 5 m to the left of where it first drove.
  drive(edit game.app.attempt, :forward, 0, 100)
  drive(edit game.app.attempt, :backward, 0, 250)
  for wheel in [3, -3, 0] { drive(edit game.app.attempt, :forward, wheel, 85) }
  drive(edit game.app.attempt, :backward, -8, 200)
  expect game.shows("JACKKNIFE")
  game.press("r{home}")
  for _ in 0..=10 {
    game.expect_harmless_labels()
    game.press(right)
  }
}

test "a hitch that the close-up has cut off has no label" {
  var place = fixtures.yard(3)
  place.bay = depot.bay_for(3, fixtures.pose(50.0, 2.0, 90.0), 5.0)
  place.way_out = [depot.Leg { meters: 5, wheel: 0 }]
  var game = Game.at(place)
  game.press("gz{down}")
  expect sight.labels(game.map()).size == 2
  expect game.label(2).text == "0°" and game.label(3).text == "0°"
}

test "the angles survive a terminal that's too small for them" {
  var game = Game.at_job(6)
  game.press("g")
  before = game.readings()
  game.session.resize((each(1, 3, 12), each(1, 6, 8)))
  _ = game.frame()
  game.session.resize((80, 24))
  expect game.readings() == before
}

test "a game in which G is pressed goes just as one in which it isn't" (presses: Presses) {
  set_time_limit(120s)
  var plain = Game.new(40, 12), angled = Game.new(40, 12)
  fixtures.back_in(edit plain.app.attempt, 300)
  fixtures.back_in(edit angled.app.attempt, 300)
  for (press, has_g) in presses {
    plain.press(press.keys)
    angled.press(press.keys + if has_g { "g" } else { "" })
    plain.wait(2)
    angled.wait(2)

    var rest = copy angled.app
    rest.display.shows_angles = false
    expect rest == plain.app
  }
}

test "the angles are off in the next game, and leave no trace in the logbook" with scenarios {
  on_machine(() => {
    var first = OpenGame()
    first.press("\rgnmg{down}\r")
    expect first.map().contains("2°R")
    first.back_and_stop(0, 10)
    first.quit()
    saved_with_angles = read_file(logbook_at_home)

    second = OpenGame()
    expect second.shows("A drive is waiting at Wool Shed")
    second.press("\x1b")
    expect second.shows(" 1.0 m ") and not second.map().contains("°")
    second.quit()
    expect read_file(logbook_at_home) == saved_with_angles
  })
}
