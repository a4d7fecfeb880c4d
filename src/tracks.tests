// The tires' tracks in the replay, and T, which chooses among them.
import ./attempt { Snapshot }
import ./camera { Camera }
import ./fixtures
import ./paint { unit_paint }
import ./player { Game }
import ./sight

// A tire's passing over one of a cell's dots.
data Tread { unit: Size, is_past: Bool, dot: Int }

// Lists what has rolled over each cell. The tires are 1 m to each side of an axle's middle.
fn treads(
  history: [Snapshot],
  chosen: Size,
  units: [Size],
  camera: Camera,
) -> Map<(Size, Size), List<Tread>> {
  var found = Map<(Size, Size), List<Tread>>()
  for moment, snapshot in history {
    for unit in units {
      for side in [-1.0, 1.0] {
        at = camera.on_screen(snapshot.rig.axles[unit].offset(0.0, side))
        (x, y) = ((at.x * 2.0).floor().to_int_clamped(0), (at.y * 4.0).floor().to_int_clamped(0))
        tread = Tread { unit, is_past: moment < chosen, dot: y % 4 * 2 + x % 2 }
        found.get_or_insert((x / 2, y / 4), []).push(tread)
      }
    }
  }

  found
}

// Expects the dots on open dirt to be exactly the tracks of these units, in full color up to the
// chosen moment. Where tracks share a cell, the past covers the future, and a trailer covers the
// units in front of it.
fn Game.expect_tracks(edit self, chosen: Size, units: [Size]) {
  (place, history) = (copy @app.attempt.depot, copy @app.attempt.history)
  camera = @overview(place)
  all_treads = treads(history, chosen, units, camera)
  var cells_with_tracks = 0
  for row, line in @map() {
    for column, cell in line {
      if cell.is_mark() or not sight.is_all_dirt(camera, column, row, history[chosen].rig, place) {
        continue
      }

      here = all_treads.get((column, row)) else {
        expect cell.char == ' '
        continue
      }

      top = here.max_by(tread => (tread.is_past, tread.unit)) else panic("it has a tread")
      showing = here.filter(tread => tread.is_past == top.is_past and tread.unit == top.unit)
      expect Set.of(cell.dots()) == Set.of(showing.map(tread => tread.dot))
      own = unit_paint(top.unit)
      expect cell.style.color
        == (if top.is_past { own.rgb } else { paint.blend([own, :bay]) }).color()
      cells_with_tracks += 1
    }
  }

  expect cells_with_tracks > 0
}

// Returns the units whose color is on a line of Braille dots.
fn Game.units_with_tracks(edit self) -> List<Size> {
  lines = @frame()
    .runs()
    .flat_map(row => row)
    .filter(run => { run.text.char_list().count(char => char is '⠁'..='⣿') > 2 })
  units: List<Size> = [0, 1, 2, 3]
  units.filter(unit => lines.any(run => run.style.color == unit_paint(unit).rgb.color()))
}

test "the replay's dots are just where the tires rolled, with or without the spotter" {
  var game = Game.at_job(6, 160, 48)
  game.press(each("", "h"))
  fixtures.back_in(edit game.app.attempt)
  for chosen in [0, 250, game.app.attempt.now()] {
    game.replay_at(chosen)
    game.expect_tracks(chosen, [0, 1, 2, 3])
    game.press("ttt")
    game.expect_tracks(chosen, [3])
    game.press("r")
  }
}

test "T shows one unit's tracks at a time" {
  var game = Game.new(160, 48)
  game.app.start(5)
  fixtures.back_in(edit game.app.attempt)
  game.press("r")
  for unit in [1, 2, 3, 0] {
    game.press("t")
    expect game.units_with_tracks() == [unit]
  }

  game.press("t")
  expect game.shows("All tracks") and game.units_with_tracks().size > 1
}

test "the heading names the tracks that T shows, and each replay opens on all of them" {
  var game = Game.at_job(3)
  game.back(0, 50)
  game.press("r")
  for tracks in ["All tracks", "Trailer 1", "Trailer 2", "The truck", "All tracks"] {
    expect game.line_with("REPLAY").contains(tracks)
    game.press("t")
  }

  game.press("rr")
  expect game.line_with("REPLAY").contains("All tracks")
}
