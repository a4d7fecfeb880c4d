// What the screen shows: a heading, the map, the gauges, a remark and the keys.
import extra/term_ui as ui
import extra/tui { Color, Frame, Style }
import ./app { App }
import ./attempt { Attempt, Snapshot }
import ./camera { Camera }
import ./depot { Depot }
import ./gauges
import ./geometry { Point }
import ./judge
import ./paint { unit_paint }
import ./picture { Picture }
import ./remarks { Remark, Tone }
import ./rig { Notch, Rig, meters }
import ./scene
import ./score { star_row }

pub table tone_style(tone: Tone) -> Style {
  :plain   => Style {}
  :warning => Style { color: :rgb(0, 0, 0), background: :rgb(255, 160, 0), bold: true }
  :bad     => Style { color: :rgb(255, 255, 255), background: :rgb(224, 0, 0), bold: true }
  :good    => Style { color: :rgb(0, 0, 0), background: :rgb(96, 216, 96), bold: true }
}

const fold_mark = "◆"

// The drive that the screen has to show: the best run that's being watched, or else the attempt.
spec fn subject(app: App) -> Attempt {
  if app.screen is :best_run(run, _) { run } else { app.attempt }
}

// The moment of it that's chosen in the replay, or else the latest.
spec fn chosen(app: App) -> Snapshot {
  history = subject(app).history
  match app.screen {
    :replay(replay) | :best_run(_, replay) => history[replay.moment]
    :menu(_) | :wheel => history[history.size - 1]
  }
}

// The alarm is raised exactly when the rig has crashed, and it points to what did it.
spec fn is_true_alarm(remark: Remark, current: Rig, place: Depot) -> Bool {
  if judge.is_unharmed(current, place) { return remark.tone is not :bad }
  remark.tone is :bad and remark.spot is some(spot) and judge.is_guilty(spot, current, place)
}

pub fn draw(app: App, keys: Str) {
  claim before gauges.draw(_, gauged, dial, _) {
    identical(gauged, chosen(app).rig)
      and dial == if app.replay() is none { app.attempt.wheel } else { chosen(app).wheel }
  }

  claim before draw_map(_, mapped, said) {
    identical(mapped, app) and is_true_alarm(said, chosen(app).rig, subject(app).depot)
  }

  shown = app.shown().history[app.moment()]
  wheel = if app.replay() is none { app.attempt.wheel } else { shown.wheel }
  call = app.call()
  wanted: Notch? = if call is some(:roll(_, notch)) { notch } else { none }
  remark = if call is some(heard) {
    remarks.from_spotter(heard, wheel)
  } else {
    current_remark(app)
  }

  ui.canvas(height: :fixed(1), (edit frame) => {
    if app.replay() is none {
      draw_heading(edit frame, app)
    } else {
      draw_timeline(edit frame, app)
    }
  })

  ui.canvas((edit frame) => draw_map(edit frame, app, remark))
  ui.canvas(height: :fixed(gauges.rows), (edit frame) => {
    gauges.draw(edit frame, shown.rig, wheel, wanted)
  })

  if app.question() is some(question) {
    ui.label(" {question}", style: tone_style(:warning))
  } else {
    ui.label(" {remark.text}", style: tone_style(remark.tone))
  }

  ui.label(" {keys}", style: Style { dim: true })
}

pub fn current_remark(app: App) -> Remark {
  require app.moment() <= app.shown().now()

  claim is_true_alarm(result, chosen(app).rig, subject(app).depot)

  attempt = app.shown()
  if app.moment() < attempt.now() {
    if app.origin() is some(origin) and origin.moment == app.moment() {
      text = "{fold_mark} The jackknife began here, at hitch {origin.trailer}."
      return Remark { text, tone: :warning }
    }

    label = if app.screen is not :best_run(_, _) {
      ""
    } else {
      "Your best run at {attempt.depot.name}. "
    }

    return remarks.about(:driving, attempt.history[app.moment()].rig, attempt.depot, false)
      else Remark { text: "{label}Wind to any moment, and take over from there.", tone: :plain }
  }

  if attempt.status() is :parked {
    is_unsaved = app.screen is not :best_run(_, _) and app.verdict?.is_saved == false
    return Remark {
      text: praise(attempt) + if is_unsaved { "  Not saved." } else { "" },
      tone: :good,
    }
  }

  remarks.about(attempt.status(), attempt.rig(), attempt.depot, attempt.gear is none)
    else Remark { text: attempt.depot.job, tone: :plain }
}

fn praise(attempt: Attempt) -> Text {
  advice = match (attempt.has_used_spotter, attempt.has_taken_over) {
    (false, false) => "You beauty!"
    (true, false) => "Now try it without the spotter."
    (false, true) => "Now try it in one go, with no takeover."
    (true, true) => "Now try it with no spotter and no takeover."
  }

  "PARKED! {star_row(attempt.stars())}  {advice}"
}

// Says how a parked attempt stands against its depot's best run.
fn standing(app: App) -> Text? {
  if (try app.verdict).is_new_best { return "New best!" }
  best = (try app.best.by_depot.get(app.attempt.depot.name)).score()
  "Best {star_row(best.stars)}, {best.shunts_and_distance()}"
}

fn draw_heading(edit frame: Frame, app: App) {
  attempt = app.attempt
  motion = match attempt.gear {
    some(gear) if attempt.status() is :driving => {
      if gear is :forward { "↑ FORWARD" } else { "↓ BACKING" }
    }
    else => "STOPPED"
  }

  frame.put(1, 0, attempt.depot.name, Style { bold: true })
  if standing(app) is some(text) {
    frame.put(attempt.depot.name.size + 3, 0, text, tone_style(:good))
  }

  tally = "{meters(attempt.now())}   {attempt.shunts().with_noun("shunt", "shunts")}   {motion.pad_start(9)}"
  frame.put(frame.columns - tally.char_count() - 1, 0, tally, Style {})
}

// The whole attempt as a bar, colored by the most bent hitch at each moment.
fn draw_timeline(edit frame: Frame, app: App) {
  last = app.shown().now()
  label = if app.screen is not :best_run(_, _) { "REPLAY" } else { "BEST RUN" }
  title = " {label} {meters(app.moment()).pad_start(meters(last).size)} of {meters(last)} "
  frame.put(0, 0, title, Style { bold: true, reverse: true })
  (tracks, color): (Text, Color) = match app.replay()?.only_unit {
    none => ("All tracks", :usual)
    some(unit) => (remarks.unit_name(unit), unit_paint(unit).rgb.color())
  }

  frame.put(title.size + 1, 0, tracks, Style { color })

  left = title.size + 12
  span = max(frame.columns - left - 2, 1)
  for column in 0..=span {
    current = app.shown().history[column * last / span].rig
    var worst = 0.0
    for trailer in 1..=current.trailers() {
      worst = max(worst, current.hitch_degrees(trailer).abs())
    }

    frame.put(left + column, 0, "━", Style { color: gauges.danger_color(worst) })
  }

  if app.origin() is some(origin) {
    frame.put(left + origin.moment * span / max(last, 1), 0, fold_mark, tone_style(:warning))
  }

  frame.put(left + app.moment() * span / max(last, 1), 0, "█", Style {})
}

// A close-up follows the last trailer, until there's a crash to look at. It always takes in the
// place that the remark is about.
pub fn camera_for(app: App, frame: Frame, remark: Remark) -> Camera {
  place = app.shown().depot
  if not app.display.is_zoomed { return scene.overview(place, frame.columns, frame.rows) }
  if remark.tone is :bad and remark.spot is some(spot) {
    return scene.close_up(place, frame.columns, frame.rows, spot)
  }

  shown = app.shown().history[app.moment()].rig
  camera = scene.close_up(place, frame.columns, frame.rows, shown.hitch(shown.trailers()))
  if app.origin() is some(origin) and origin.moment == app.moment() {
    return camera.panned_to_show(shown.hitch(origin.trailer))
  }

  if remark.spot is some(spot) { camera.panned_to_show(spot) } else { camera }
}

fn draw_map(edit frame: Frame, app: App, remark: Remark) {
  // The map has this depot, and on top of that the rig of the chosen moment.
  claim Picture.draw called
  claim before Picture.draw(_, _) { scene.paint_rig called }
  claim before scene.paint_rig(_, painted) {
    identical(painted, chosen(app).rig) and scene.paint_depot called
  }

  claim before scene.paint_depot(_, place) { identical(place, subject(app).depot) }

  // That rig's hitches are labeled exactly when the angles are on.
  claim if app.display.shows_angles {
    scene.label_hitches called
  } else {
    Picture.write_label never called
  }

  claim before scene.label_hitches(_, labeled) {
    identical(labeled, chosen(app).rig) and scene.paint_rig called and Picture.draw never called
  }

  // An X is drawn for an alarm, at its place, and for nothing else.
  claim before mark(_, _, at, symbol, _) {
    if symbol == "X" {
      remark.tone is :bad and remark.spot is some(spot) and identical(at, spot)
    }
  }

  claim if remark.tone is :bad and remark.spot is not none { last mark(symbol: "X") returned _ }

  attempt = app.shown()
  camera = camera_for(app, frame, remark)
  var picture = Picture.new(camera, app.display.has_colors)
  scene.paint_depot(edit picture, attempt.depot)
  bright_until = if app.replay() is none { 0 } else { app.moment() }
  scene.paint_tracks(edit picture, attempt.history, bright_until, app.replay()?.only_unit)

  // The route's dots would wipe out the tracks that a replay is there to show.
  if app.replay() is none and app.spotter is some(spotter) {
    scene.paint_route(edit picture, spotter.route)
  }

  current = attempt.history[app.moment()].rig
  scene.paint_rig(edit picture, current)
  fold = app.origin().map(origin => attempt.history[origin.moment].rig.hitch(origin.trailer))
  if app.display.shows_angles {
    if fold is some(spot) { picture.reserve(spot) }
    if remark.spot is some(spot) { picture.reserve(spot) }
    scene.label_hitches(edit picture, current)
  }

  picture.draw(edit frame)

  if fold is some(spot) { mark(edit frame, camera, spot, fold_mark, :warning) }
  if remark.spot is some(spot) {
    mark(edit frame, camera, spot, if remark.tone is :bad { "X" } else { "!" }, remark.tone)
  }
}

fn mark(edit frame: Frame, camera: Camera, spot: Point, symbol: Str, tone: Tone) {
  if camera.cell_at(spot) is some((column, row)) {
    frame.put(column, row, symbol, tone_style(tone))
  }
}
