// Draws the map: the depot, the tracks, the rig, its labels and any marks.
import extra/tui { Frame }
import ./app { App }
import ./camera { Camera }
import ./geometry { Point }
import ./picture { Picture }
import ./remarks { Mark, MarkKind }
import ./scene
import ./showing { Showing }

// `spoken_of` is the place that the remark is about.
pub fn draw(edit frame: Frame, app: App, showing: Showing, spoken_of: Mark?) {
  // The map has this depot, and on top of that this rig.
  claim Picture.draw called
  claim before Picture.draw(_, _) { scene.paint_rig called }
  claim before scene.paint_rig(_, painted) {
    identical(painted, showing.rig) and scene.paint_depot called
  }

  claim before scene.paint_depot(_, place) { identical(place, showing.drive.depot) }

  // That rig's hitches are labeled exactly when the angles are on.
  claim if app.display.shows_angles {
    scene.label_hitches called
  } else {
    Picture.write_label never called
  }

  claim before scene.label_hitches(_, labeled) {
    identical(labeled, showing.rig) and scene.paint_rig called and Picture.draw never called
  }

  // An X is drawn for a crash, at its place, and for nothing else.
  claim before draw_mark(_, _, at, kind) {
    if kind.symbol == "X" {
      spoken_of is some(mark) and mark.kind is :crash and identical(at, mark.spot)
    }
  }

  claim if spoken_of?.kind == :crash {
    last draw_mark(kind: :crash) returned _ and MarkKind.crash.symbol == "X"
  }

  camera = if app.display.is_zoomed {
    close_up(showing, spoken_of, frame.columns, frame.rows)
  } else {
    scene.overview(showing.drive.depot, frame.columns, frame.rows)
  }

  var picture = Picture.new(camera, app.display.has_colors)
  scene.paint_depot(edit picture, showing.drive.depot)
  if app.replay() is some(replay) {
    scene.paint_tracks(edit picture, showing.drive.history, showing.moment, replay.only_unit)
  } else {
    scene.paint_tracks(edit picture, showing.drive.history, 0)

    // The route's dots would wipe out the tracks that a replay is there to show.
    if app.spotter is some(spotter) { scene.paint_route(edit picture, spotter.route) }
  }

  scene.paint_rig(edit picture, showing.rig)
  if app.display.shows_angles {
    if showing.fold is some(fold) { picture.reserve(fold.spot) }
    if spoken_of is some(mark) { picture.reserve(mark.spot) }
    scene.label_hitches(edit picture, showing.rig)
  }

  picture.draw(edit frame)

  if showing.fold is some(fold) { draw_mark(edit frame, camera, fold.spot, :origin) }
  if spoken_of is some(mark) { draw_mark(edit frame, camera, mark.spot, mark.kind) }
}

// A close-up follows the last trailer, until there's a crash to look at. It always takes in the
// place that the remark is about.
pub fn close_up(showing: Showing, spoken_of: Mark?, columns: Size, rows: Size) -> Camera {
  place = showing.drive.depot
  following = scene.close_up(place, columns, rows, showing.rig.hitch(showing.rig.trailers()))
  mark = spoken_of else return following
  match mark.kind {
    :crash => scene.close_up(place, columns, rows, mark.spot)
    :caution | :origin => following.panned_to_show(mark.spot)
  }
}

fn draw_mark(edit frame: Frame, camera: Camera, spot: Point, kind: MarkKind) {
  if camera.cell_at(spot) is some((column, row)) {
    frame.put(column, row, kind.symbol, kind.tone.style)
  }
}
