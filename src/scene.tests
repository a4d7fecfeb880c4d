import extra/tui { Frame }
import ./attempt { Attempt }
import ./depots
import ./fixtures { drive, yard }

test "each unit's tracks are in its own color, up to the moment of the replay" {
  var attempt = Attempt.new(yard(3))
  drive(edit attempt, :forward, 0, 200)
  drive(edit attempt, :forward, 3, 100)
  bright_until = each(0, attempt.now())
  var picture = Picture.new(overview(attempt.depot, 100, 25)), frame = Frame.new((100, 25))
  paint_tracks(edit picture, attempt.history, bright_until)
  picture.draw(edit frame)

  colors = frame.runs().flat_map(row => row.map(run => run.style.color))
  for unit in 0..=3 {
    expect colors.has(unit_paint(unit).rgb.color()) == (bright_until > 0)
  }
}

// Returns whether a character has ink at a place in its cell, from (0, 0) at the top left to
// (1, 1). This goes by Unicode's names for them, and not by the table that chose them.
fn has_ink(char: Char, x: F64, y: F64) -> Bool {
  code = Int(char)
  match char {
    '▁'..='█' => 1.0 - y < F64(code - 0x2580) / 8.0
    '▉'..='▏' => x < F64(0x2590 - code) / 8.0
    '▖' => x < 0.5 and y > 0.5
    '▗' => x > 0.5 and y > 0.5
    '▘' => x < 0.5 and y < 0.5
    '▝' => x > 0.5 and y < 0.5
    '▚' => (x < 0.5) == (y < 0.5)
    '\u{2800}'..='⣿' => {
      order = if x < 0.5 { [0, 1, 2, 6] } else { [3, 4, 5, 7] }
      ((code >> order[(y * 4.0).to_int_clamped(0, 3)]) & 1) == 1
    }
    else => false
  }
}

type Shade = ground | scenery | rig

// Asks the judge's own test what a speck at this place would touch.
fn solid_at(spot: geometry.Point, current: Rig, place: Depot) -> Shade {
  if current.parts().any(part => current.outline(part).touches(:disc(spot, 0.0))) { return :rig }
  speck = Rectangle { middle: fixtures.pose(spot.x, spot.y), length: 0.0, width: 0.0 }
  if place.obstacles.any(obstacle => speck.touches(obstacle.shape)) { :scenery } else { :ground }
}

fn expect_true_picture(camera: Camera, current: Rig, place: Depot) {
  var picture = Picture.new(camera), frame = Frame.new((camera.columns, camera.rows))
  paint_depot(edit picture, place)
  paint_rig(edit picture, current)
  picture.draw(edit frame)

  ground_colors = [Paint.dirt, :bay].map(paint => paint.rgb.color())
  for row, runs in frame.runs() {
    cells = runs.flat_map(run => run.text.char_list().map(char => (char, run.style)))
    expect cells.size == camera.columns
    for column, (char, style) in cells {
      samples = List.filled_by(32, n => {
        (x, y) = ((F64(n % 4) + 0.5) / 4.0, (F64(n / 4) + 0.5) / 8.0)
        shade = solid_at(camera.on_ground(F64(column) + x, F64(row) + y), current, place)
        (Int(shade), has_ink(char, x, y) != style.reverse)
      })

      top = samples.map(sample => sample.0).max() else panic("there are 32")
      if top == Int(Shade.ground) {
        expect ground_colors.has(style.background)
      } else if samples.all(sample => sample.0 == top) {
        expect not ground_colors.has(style.color) and not ground_colors.has(style.background)
      } else {
        expect samples.count(((shade, is_inked)) => is_inked != (shade == top)) <= 10
      }
    }
  }
}

test "every depot is drawn as it's judged, to within a third of a cell" {
  place = depots.all[each(0..depots.all.size)]
  route = place.route()
  expect_true_picture(overview(place, 80, 19), route[route.size / 2].rig, place)
}

type Degrees = Int where 0 <= it < 360
type Scale = Int where 3 <= it <= 12

test "a bent rig is drawn as it's judged, at any angle and scale" (
  degrees: Degrees,
  wheel: rig.Notch,
  scale: Scale,
) {
  place = yard(3, [depot.round(:tree, 50.0, 28.0, 2.0)])
  straight = Rig.straight(3, fixtures.pose(50.0, 25.0, F64(degrees)))
  current = fixtures.after(straight, :backward, wheel, 30)
  camera = Camera {
    columns: 14,
    rows: 7,
    center: current.hitch(3),
    meters_per_column: F64(scale) / 10.0,
  }

  expect_true_picture(camera, current, place)
}
