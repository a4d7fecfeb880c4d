// These tests play by the keys, and read back the screen that the player sees.
import ./attempt { Snapshot }
import ./depot { Depot }
import ./depots
import ./fixtures { after, crash_holding, drive, yard }
import ./geometry { Corner }
import ./keyboard { down, home, keys_to_roll, left, right, up }
import ./paint { Paint }
import ./player { Game }
import ./rig { Gear, Rig }
import ./sight { misdrawn }

test "the screen shows every obstacle, the bay and the rig where the judge has them" {
  job = each(0..depots.all.size)
  (columns, rows) = each((80, 24), (133, 41))
  var game = Game.at_job(job, columns, rows)
  game.press("aa{down}")
  game.wait(15)
  game.expect_map(after(depots.all[job].start(), :backward, 2, 15), depots.all[job])
}

test "the map is still true after the terminal changes size" {
  var game = Game.at_job(6)
  game.session.resize(each((40, 12), (61, 50), (200, 56)))
  game.expect_map(depots.all[6].start(), depots.all[6])
}

test "a close-up follows the last trailer's hitch, and is as true as the overview" {
  job = each(0, 3, 6)
  var game = Game.at_job(job)
  game.press("zd{down}")
  game.wait(15)
  place = depots.all[job]
  current = after(place.start(), :backward, -1, 15)
  camera = scene.close_up(place, 80, 19, current.hitch(place.trailers))
  expect misdrawn(game.map(), camera, current, place) == []
}

test "a gap at a hitch isn't drawn as solid rig in the close-up" {
  var game = Game.at_job(2)
  for (wheel, steps) in [(0, 160), (4, 60), (-8, 10)] { game.back(wheel, steps) }
  game.press(" z")
  (place, current) = (depots.all[2], copy game.app.attempt.rig())
  expect misdrawn(game.map(), scene.close_up(place, 80, 19, current.hitch(1)), current, place) == []
}

test "the hitches of a jackknifed road train are true in the overview" {
  var game = Game.at_job(5)
  for (wheel, steps) in [(0, 100), (-7, 60)] { game.back(wheel, steps) }
  expect game.shows("JACKKNIFE") and game.shows(" 14.8 m ")
  game.expect_map(game.app.attempt.rig(), depots.all[5])
}

test "a gap that no character fits leaves just its own cell more than a third wrong" {
  var game = Game.at_job(4)
  for (gear, wheel, steps) in [(Gear.forward, -7, 20), (:backward, 3, 30), (:backward, 0, 10)] {
    drive(edit game.app.attempt, gear, wheel, steps)
  }

  (place, current) = (depots.all[4], copy game.app.attempt.rig())
  expect misdrawn(game.map(), game.overview(place), current, place) == [(28, 3)]
}

test "reading the map back notices a rig, a bay or an obstacle that isn't as it's drawn" {
  var game = Game.at_job(0)
  place = depots.all[0]
  (map, camera, start) = (game.map(), game.overview(place), place.start())
  expect misdrawn(map, camera, after(start, :backward, 0, 3), place) != []

  wider = Depot { ..place, bay: geometry.Rectangle { ..place.bay, width: place.bay.width + 1.0 } }
  extra = Depot { ..place, obstacles: place.obstacles + [depot.round(:rock, 30.0, 5.0, 0.3)] }
  fewer = Depot { ..place, obstacles: place.obstacles.filter(each => each.kind is not :ute) }
  for other in [wider, extra, fewer] { expect misdrawn(map, camera, start, other) != [] }
}

// Expects this mark at this place on the map, and nowhere else.
fn Game.expect_mark(edit self, mark: Char, spot: Point) {
  cell = @overview(@app.attempt.depot).cell_at(spot) else panic("it's out of view")
  expect sight.find_all(@map(), mark) == [cell]
}

// A hitch is in the middle of the bumper of the unit that tows it.
fn coupling(current: Rig, hitch: Size) -> Point {
  tower = current.body(hitch - 1)
  tower.corner(:rear_left).mix(tower.corner(:rear_right), 0.5)
}

test "whichever hitch jackknifes, to either side, it alone is named, marked and lit up" {
  (hitch, held) = each((1, 90.0), (2, 20.0), (3, 0.0))
  var game = Game.new()
  game.app.attempt = crash_holding(held, 10, side: each(1, -1))
  wreck = copy game.app.attempt.rig()
  expect wreck.hitch_degrees(hitch).abs() >= 75.0
  expect game.shows("JACKKNIFE at hitch {hitch}!")
  game.expect_mark('X', coupling(wreck, hitch))
  game.expect_map(wreck, yard(3))

  lit = game.frame().runs()[20].filter(run => run.style.reverse)
  expect lit.size == 1 and lit[0].text.contains("Hitch {hitch} 7")

  game.press("z")
  expect sight.find_all(game.map(), 'X') == [(40, 9)]
}

test "whichever hitch a jackknife began at, J finds it and it's marked where it was then" {
  (began, steps) = each((1, 60), (2, 30), (3, 10))
  var game = Game.new()
  game.app.attempt = crash_holding(0.0, steps)
  expect game.shows("JACKKNIFE at hitch 3!")
  game.press("rj")
  expect game.shows("The jackknife began here, at hitch {began}.")

  (history, moment) = (game.app.attempt.history, game.app.moment())
  expect history[moment].rig.hitch_degrees(began).abs() <= 5.0
  expect history[moment + 1].rig.hitch_degrees(began).abs() > 5.0
  game.expect_mark('◆', coupling(history[moment].rig, began))
}

test "whichever corner of whichever unit scrapes, it's named and marked" {
  (unit, corner) = (each(0..=3), each(Corner.all))

  // A post stands just beyond the corner, and a step toward it is enough.
  start = yard(3).start()
  post = start.body(unit).corner(corner) + geometry.point(0.15 * corner.ahead, 0.02 * corner.left)
  var game = Game.at(yard(3, [depot.round(:tree, post.x, post.y, 0.1)]))
  expect sight.find_all(game.map(), 'X') == []
  game.press(if corner.ahead > 0.0 { up } else { down })
  game.wait(5)

  name = ["The truck", "Trailer 1", "Trailer 2", "Trailer 3"][unit]
  expect game.shows("SCRAPE! {name}'s {corner.name.replace("_", " ")} corner hit the gum tree.")
  expect game.app.attempt.now() == 1
  game.expect_mark('X', game.app.attempt.rig().body(unit).corner(corner))
}

test "a drawbar that scrapes is named and marked" {
  trailer = each(1..=3)
  post = coupling(yard(3).start(), trailer) + geometry.point(-0.6, 0.3)
  var game = Game.at(yard(3, [depot.round(:rock, post.x, post.y, 0.1)]))
  expect game.shows("SCRAPE! Trailer {trailer}'s drawbar hit the rocks.")
  game.expect_mark('X', post - geometry.point(0.0, 0.05))
}

test "a rig that stops with a corner off the gray isn't parked, and the corner is marked" {
  (steps, unit, corner) = each((184, 0, Corner.front_left), (216, 3, Corner.rear_right))
  var game = Game.at(yard(3))
  drive(edit game.app.attempt, :backward, 0, steps)
  game.press(" ")
  expect game.shows("is outside the bay") and not game.shows("PARKED")
  game.expect_mark('!', game.app.attempt.rig().body(unit).corner(corner))

  // It's only 10 cm out.
  game.press(if unit == 0 { down } else { up })
  game.wait(2)
  game.press(" ")
  expect game.shows("PARKED!") and sight.find_all(game.map(), '!') == []
  game.expect_map(game.app.attempt.rig(), yard(3))
}

data Stretch { gear: Gear, wheel: Notch, steps: Size }

// Each has another wheel, and the last one jackknifes The Last Job's rig.
const bad_drive: [Stretch] = [
  Stretch { gear: :backward, wheel: -1, steps: 30 },
  Stretch { gear: :forward, wheel: 3, steps: 10 },
  Stretch { gear: :backward, wheel: 8, steps: 48 },
]

// Plays `bad_drive`, and returns the rig and the wheel at each moment, as worked out here.
fn Game.drive_badly(edit self) -> List<(Rig, Notch)> {
  var moments: List<(Rig, Notch)> = [(depots.all[6].start(), 0)]
  for Stretch { gear, wheel, steps } in bad_drive {
    @press(keys_to_roll(gear, wheel))
    @wait(steps)
    for _ in 0..steps {
      moments.push((moments[moments.size - 1].0.rolled(gear, wheel), wheel))
    }
  }

  expect @shows("JACKKNIFE") and @shows(" {meters(moments.size - 1)} ")
  moments
}

// Opens the replay, and winds forward from its start.
fn Game.replay_at(edit self, moment: Size) {
  @press("r{home}" + right.repeat(moment / 10) + up.repeat(moment % 10))
}

test "the replay shows the rig and the gauges as they were at the chosen moment" {
  var game = Game.at_job(6)
  moments = game.drive_badly()
  for moment in [0, 1, 30, 31, 41, 70, moments.size - 1] {
    (then, wheel) = moments[moment]
    game.replay_at(moment)
    expect game.shows("REPLAY {meters(moment)} of {meters(moments.size - 1)}")
    game.expect_map(then, depots.all[6])
    game.expect_gauges(then, wheel)
    is_crash = moment == moments.size - 1
    expect sight.find_all(game.map(), 'X').size == Int(is_crash)

    game.press("z")
    camera = scene.close_up(depots.all[6], 80, 19, coupling(then, if is_crash { 1 } else { 3 }))
    expect misdrawn(game.map(), camera, then, depots.all[6]) == []
    game.press("zr")
  }
}

test "taking over leaves the rig and the gauges just as the replay showed them" {
  var game = Game.at_job(6)
  moments = game.drive_badly()
  moment = each(0, 31, moments.size - 2)
  (then, wheel) = moments[moment]
  game.replay_at(moment)
  game.press("\r")
  expect game.shows("STOPPED") and game.app.attempt.rig() == then
  game.expect_map(then, depots.all[6])
  game.expect_gauges(then, wheel)
}

test "the wheel gauge follows the keys before the rig has moved, but a replay's doesn't" {
  var game = Game.at_job(6)
  game.press("ddd")
  game.expect_gauges(depots.all[6].start(), -3)
  game.press("r")
  game.expect_gauges(depots.all[6].start(), 0)
}

test "the replay warns of a close call just where the drive did" {
  var game = Game.at(yard(1, [depot.round(:tree, 22.0, 27.2, 1.0)]))
  game.press(down)
  game.wait(30)
  (warning, marks) = (copy game.frame().text().lines()[22], sight.find_all(game.map(), '!'))
  game.wait(30)
  game.replay_at(30)
  expect warning.contains("0.78 m") and game.shows(warning)
  expect sight.find_all(game.map(), '!') == marks
  game.press(home)
  expect game.shows("Wind to any moment") and sight.find_all(game.map(), '!') == []
}

test "the timeline marks the chosen moment and the cause, in the color of the most bent hitch" {
  var game = Game.new()
  game.app.attempt = crash_holding(0.0, 10)
  last = game.app.attempt.now()
  began = game.app.origin()?.moment else panic("it jackknifed")
  for moment in [0, last / 3, last] {
    game.replay_at(moment)
    bar = sight.cells(game.frame())[0].filter(cell => cell.char is '━' | '█' | '◆')
    expect bar.find_where(cell => cell.char == '█') == moment * (bar.size - 1) / last
    expect bar.find_where(cell => cell.char == '◆') == began * (bar.size - 1) / last

    // Hitch 1 stays nearly straight, while hitch 3 folds.
    var colors = bar.filter(cell => cell.char == '━').map(cell => cell.style.color)
    colors.dedup()
    expect colors == [:green, :yellow, :red]
    game.press("r")
  }
}

// A tire's passing over one of a cell's dots.
data Tread { unit: Size, is_past: Bool, dot: Int }

// Lists what has rolled over each cell. The tires are 1 m to each side of an axle's middle.
fn treads(
  history: [Snapshot],
  chosen: Size,
  units: [Size],
  camera: Camera,
) -> Map<(Size, Size), List<Tread>> {
  var found = Map<(Size, Size), List<Tread>>()
  for moment, snapshot in history {
    for unit in units {
      for side in [-1.0, 1.0] {
        at = camera.on_screen(snapshot.rig.axles[unit].offset(0.0, side))
        (x, y) = ((at.x * 2.0).floor().to_int_clamped(0), (at.y * 4.0).floor().to_int_clamped(0))
        tread = Tread { unit, is_past: moment < chosen, dot: y % 4 * 2 + x % 2 }
        found.get_or_insert((x / 2, y / 4), []).push(tread)
      }
    }
  }

  found
}

// Expects the dots on open dirt to be exactly the tracks of these units, in full color up to the
// chosen moment. Where tracks share a cell, the past covers the future, and a trailer covers the
// units in front of it.
fn Game.expect_tracks(edit self, chosen: Size, units: [Size]) {
  (place, history) = (copy @app.attempt.depot, copy @app.attempt.history)
  camera = @overview(place)
  all_treads = treads(history, chosen, units, camera)
  var cells_with_tracks = 0
  for row, line in @map() {
    for column, cell in line {
      if cell.is_mark() or not sight.is_all_dirt(camera, column, row, history[chosen].rig, place) {
        continue
      }

      here = all_treads.get((column, row)) else {
        expect cell.char == ' '
        continue
      }

      top = here.max_by(tread => (tread.is_past, tread.unit)) else panic("it has a tread")
      showing = here.filter(tread => tread.is_past == top.is_past and tread.unit == top.unit)
      expect Set.of(cell.dots()) == Set.of(showing.map(tread => tread.dot))
      own = unit_paint(top.unit)
      expect cell.style.color
        == (if top.is_past { own.rgb } else { paint.blend([own, :bay]) }).color()
      cells_with_tracks += 1
    }
  }

  expect cells_with_tracks > 0
}

test "the replay's dots are just where the tires rolled, with or without the spotter" {
  var game = Game.at_job(6, 160, 48)
  game.press(each("", "h"))
  fixtures.back_in(edit game.app.attempt)
  for chosen in [0, 250, game.app.attempt.now()] {
    game.replay_at(chosen)
    game.expect_tracks(chosen, [0, 1, 2, 3])
    game.press("ttt")
    game.expect_tracks(chosen, [3])
    game.press("r")
  }
}

test "the spotter's route is dotted while driving, and comes back after a replay" {
  var game = Game.at_job(6)
  for (key, is_dotted) in [("", false), ("h", true), ("r", false), ("r", true), ("h", false)] {
    game.press(key)
    dots = game.map().flat_map(row => row).count(cell => cell.style.color == :rgb(96, 255, 96))
    expect (dots > 0) == is_dotted
  }
}

test "the spotter's arrows turn the wheel to where its gauge points" {
  var game = Game.at_job(0)
  game.press("aa{down}")
  game.wait(20)
  game.press("h")
  lines = game.frame().text().lines().map(line => line.char_list())
  pointer = lines[21].find('▼') else panic("the wheel has to turn")
  for char in lines[22] {
    if char is '←' | '→' {
      game.press(if char == '←' { left } else { right })
    }
  }

  expect game.app.attempt.wheel != 0 and game.shows("hold the wheel there")
  expect game.frame().text().lines()[21].char_list().find('●') == pointer
}

test "the third trailer's tracks show on a terminal with 16 colors" {
  var game = Game.at_job(6)
  game.press(down)
  game.wait(60)
  game.press("rttt{home}")
  tracks = game.map().flat_map(row => row).filter(cell => {
    cell.char is '⠁'..='⣿' and cell.style.background == Paint.dirt.rgb.color()
  })

  expect tracks.size > 0
  for cell in tracks {
    expect sight.swatch(cell.style.color, :ansi16) != sight.swatch(cell.style.background, :ansi16)
  }
}

test "the south edge of the Roadhouse's bay shows on a terminal with no colors" {
  var game = Game.new()
  (column, row) =
    game.overview(depots.all[0]).cell_at(geometry.point(6.0, 8.0)) else panic("it's out of view")
  lines = game.frame().text().lines()[1..].map(line => line.char_list())
  expect lines[row - 1][column] != ' ' or lines[row][column] != ' '
}

type Columns = Int where 80 <= it <= 130
type Rows = Int where 24 <= it <= 40
type Steps = Int where 1 <= it <= 150

test "whatever the map shows, it shows on a terminal with 256 colors, 16 or none" (
  job: app.Job,
  size: (Columns, Rows),
  wheel: Notch,
  steps: Steps,
) {
  var game = Game.at_job(job, size.0, size.1)
  drive(edit game.app.attempt, :backward, wheel, steps)

  // With the spotter, in the close-up, and in the replay with each unit's tracks.
  for keys in ["h", "z", "r{left}{left}", "t", "t", "t", "t", "z"] {
    game.press(keys)
    expect sight.lost_with_fewer_colors(game.map()) == []
  }
}

test "the close-up marks a corner of the truck that's outside the Opal Mine's bay" {
  var game = Game.at_job(4)
  fixtures.back_in(edit game.app.attempt, 460)
  game.press(" z")
  expect game.shows("The truck's front left corner is outside the bay.")
  expect sight.find_all(game.map(), '!').size == 1

  // The map has moved with the mark.
  (place, current) = (depots.all[4], copy game.app.attempt.rig())
  corner = current.body(0).corner(:front_left)
  camera = scene.close_up(place, 80, 19, coupling(current, 2)).panned_to_show(corner)
  expect camera.cell_at(corner) == sight.find_all(game.map(), '!')[0]
  expect misdrawn(game.map(), camera, current, place) == []
}

test "the close-up marks where a jackknife began, though it's far from the last trailer" {
  var game = Game.at_job(6)
  fixtures.back_in(edit game.app.attempt, 100)
  drive(edit game.app.attempt, :forward, 2, 120)
  drive(edit game.app.attempt, :backward, 8, 200)
  game.press("zrj")
  expect game.shows("The jackknife began here, at hitch 1.")
  expect sight.find_all(game.map(), '◆').size == 1
}

type HeadStart = Int where 0 <= it <= 500

test "the close-up has whichever mark the words speak of, as the overview does" (
  job: app.Job,
  head_start: HeadStart,
  moves: [(Gear, Notch, Steps); 2],
) {
  var game = Game.at_job(job)
  fixtures.back_in(edit game.app.attempt, head_start)
  for (gear, wheel, steps) in moves {
    drive(edit game.app.attempt, gear, wheel, steps)

    // As it rolls, once it has stopped, a meter earlier, and where any jackknife began.
    for keys in ["", " ", "r{left}", "j"] {
      game.press(keys)
      spoken_of: List<Char> = if game.shows("began here") { ['◆'] } else { ['X', '!'] }
      in_overview = spoken_of.map(mark => sight.find_all(game.map(), mark).size)
      game.press("z")
      expect spoken_of.map(mark => sight.find_all(game.map(), mark).size) == in_overview
      game.press("z")
    }

    game.press("r")
  }
}

test "a warning of a close call stays when you stop for it, halfway into the bay" {
  var game = Game.at_job(6)
  fixtures.back_in(edit game.app.attempt, 350)
  drive(edit game.app.attempt, :backward, 1, 144)
  for keys in ["", " "] {
    game.press(keys)
    expect game.shows("Trailer 2's rear right corner is 0.11 m from the cattle pen.")
    game.expect_mark('!', game.app.attempt.rig().body(2).corner(:rear_right))
  }
}

// Expects the map to be true without colors, in the overview and the close-up, and in the replay
// with its tracks and the angles.
fn Game.expect_dotted_bay(edit self) {
  @app.display.has_colors = false
  (place, current) = (copy @app.attempt.depot, copy @app.attempt.rig())
  for keys in ["", "z", "rg", "z"] {
    @press(keys)
    screen = @frame()
    camera = if @app.display.is_zoomed {
      remark = current_remark(@app)
      camera_for(@app, Frame.new((screen.columns, screen.rows - 5)), remark)
    } else {
      @overview(place)
    }

    expect sight.misdrawn_without_colors(@map(), camera, current, place) == []
  }
}

type AnyColumns = Int where 20 <= it <= 160
type AnyRows = Int where 8 <= it <= 50

test "with no colors the bay is dotted and only what's solid has blocks, at any size" (
  job: app.Job,
  size: (AnyColumns, AnyRows),
  short_of_bay: HeadStart,
) {
  set_time_limit(120s)
  var game = Game.at_job(job, size.0, size.1)
  fixtures.back_in(edit game.app.attempt, depots.all[job].route().size - 1 - short_of_bay)
  game.expect_dotted_bay()
}

test "with no colors a row may end in a blank, and the rig's side may run through a sample" {
  (columns, rows, steps) = each((20, 13, 378), (94, 27, 390))
  var game = Game.at_job(1, columns, rows)
  fixtures.back_in(edit game.app.attempt, steps)
  game.expect_dotted_bay()
}

test "with no colors the dock isn't dotted in a cell that it shares with a sliver of the rig" {
  var game = Game.at_job(4, 24, 11)
  fixtures.back_in(edit game.app.attempt, 476)
  game.expect_dotted_bay()
}

test "with no colors every bay is dotted at 80 by 24, whether it's empty or the rig is in it" {
  job = each(0..depots.all.size)
  var game = Game.at_job(job)
  if each(false, true) { game.app.attempt = fixtures.parked(job) }
  game.expect_dotted_bay()
}
