import extra/tui { Frame }
import ./attempt { Attempt }
import ./depots
import ./fixtures { drive, yard }
import ./sight

test "each unit's tracks are in its own color, up to the moment of the replay" {
  var attempt = Attempt.new(yard(3))
  drive(edit attempt, :forward, 0, 200)
  drive(edit attempt, :forward, 3, 100)
  bright_until = each(0, attempt.now())
  var picture = Picture.new(overview(attempt.depot, 100, 25)), frame = Frame.new((100, 25))
  paint_tracks(edit picture, attempt.history, bright_until)
  picture.draw(edit frame)

  colors = frame.runs().flat_map(row => row.map(run => run.style.color))
  for unit in 0..=3 {
    expect colors.has(unit_paint(unit).rgb.color()) == (bright_until > 0)
  }
}

fn expect_true_picture(camera: Camera, current: Rig, place: Depot) {
  var picture = Picture.new(camera), frame = Frame.new((camera.columns, camera.rows))
  paint_depot(edit picture, place)
  paint_rig(edit picture, current)
  picture.draw(edit frame)
  expect sight.misdrawn(sight.cells(frame), camera, current, place) == []
}

test "every depot is drawn as it's judged, to within a third of a cell" {
  place = depots.all[each(0..depots.all.size)]
  route = place.route()
  expect_true_picture(overview(place, 80, 19), route[route.size / 2].rig, place)
}

type Degrees = Int where 0 <= it < 360
type Scale = Int where 3 <= it <= 12

test "a bent rig is drawn as it's judged, at any angle and scale" (
  degrees: Degrees,
  wheel: rig.Notch,
  scale: Scale,
) {
  place = yard(3, [depot.round(:tree, 50.0, 28.0, 2.0)])
  straight = Rig.straight(3, fixtures.pose(50.0, 25.0, F64(degrees)))
  current = fixtures.after(straight, :backward, wheel, 30)
  camera = Camera {
    columns: 14,
    rows: 7,
    center: current.hitch(3),
    meters_per_column: F64(scale) / 10.0,
  }

  expect_true_picture(camera, current, place)
}

test "the overview has the whole yard in it, and fills the screen one way or the other" {
  place = depots.all[each(0..depots.all.size)]
  (columns, rows) = each((80, 19), (200, 51), (40, 60), (300, 9))
  camera = overview(place, columns, rows)
  (northwest, southeast) = (camera.on_ground(0.0, 0.0), camera.on_ground(F64(columns), F64(rows)))
  margins = [-northwest.x, northwest.y - place.size.y, southeast.x - place.size.x, -southeast.y]

  // A corner that has just gone through the fence needs room for its mark.
  expect margins.all(margin => margin > 0.5) and margins.any(margin => margin < 1.0)
}

test "a close-up is twice as close, around the given place" {
  (place, center) = (yard(1), point(30.0, 20.0))
  camera = close_up(place, 80, 19, center)
  expect camera.on_ground(40.0, 9.5) == center
  expect camera.meters_per_column * 2.0 == overview(place, 80, 19).meters_per_column
}
