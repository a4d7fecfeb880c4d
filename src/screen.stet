// What the screen shows: a heading, the map, the gauges, a remark and the keys.
import extra/term_ui as ui
import extra/tui { Color, Frame, Style }
import ./app { App }
import ./attempt { Attempt, Snapshot }
import ./depot { Depot }
import ./gauges
import ./judge
import ./map
import ./paint { unit_paint }
import ./remarks { Mark, MarkKind }
import ./rig { Notch, Rig, meters }
import ./showing { Showing }

// The drive that the screen has to show: the best run that's being watched, or else the attempt.
spec fn subject(app: App) -> Attempt {
  if app.screen is :best_run(run, _) { run } else { app.attempt }
}

// The moment of it that's chosen in the replay, or else the latest.
spec fn chosen(app: App) -> Snapshot {
  history = subject(app).history
  match app.screen {
    :replay(replay) | :best_run(_, replay) => history[replay.moment]
    :menu(_) | :wheel => history[history.size - 1]
  }
}

// A crash is marked exactly when the rig has crashed, and the mark is on what did it.
spec fn is_true_alarm(spoken_of: Mark?, current: Rig, place: Depot) -> Bool {
  if judge.is_unharmed(current, place) { return spoken_of?.kind != :crash }
  spoken_of is some(mark) and mark.kind is :crash and judge.is_guilty(mark.spot, current, place)
}

pub fn draw(app: App, keys: Str) {
  claim before gauges.draw(_, gauged, dial, _) {
    identical(gauged, chosen(app).rig)
      and dial == if app.replay() is none { app.attempt.wheel } else { chosen(app).wheel }
  }

  claim before map.draw(_, mapped, shown, said) {
    identical(mapped, app)
      and identical(shown.drive, subject(app))
      and identical(shown.rig, chosen(app).rig)
      and is_true_alarm(said, chosen(app).rig, subject(app).depot)
  }

  showing = Showing(app)
  call = app.call()
  wanted: Notch? = if call is some(:roll(_, notch)) { notch } else { none }
  remark = if call is some(heard) {
    remarks.from_spotter(heard, showing.wheel)
  } else {
    remarks.on_moment(showing, app.verdict)
  }

  ui.canvas(height: :fixed(1), (edit frame) => match app.replay() {
    none => draw_heading(edit frame, app)
    some(replay) => draw_timeline(edit frame, showing, replay.only_unit)
  })

  ui.canvas((edit frame) => map.draw(edit frame, app, showing, remark.mark))
  ui.canvas(height: :fixed(gauges.rows), (edit frame) => {
    gauges.draw(edit frame, showing.rig, showing.wheel, wanted)
  })

  line = if app.is_asking() { remarks.question(app.attempt.depot) } else { remark }
  ui.label(" {line.text}", style: line.tone.style)
  ui.label(" {keys}", style: Style { dim: true })
}

fn draw_heading(edit frame: Frame, app: App) {
  attempt = app.attempt
  motion = match attempt.gear {
    some(gear) if attempt.status() is :driving => {
      if gear is :forward { "↑ FORWARD" } else { "↓ BACKING" }
    }
    else => "STOPPED"
  }

  frame.put(1, 0, attempt.depot.name, Style { bold: true })
  if app.verdict is some(verdict)
      and remarks.standing(verdict, app.best, attempt.depot) is some(said) {
    frame.put(attempt.depot.name.size + 3, 0, said.text, said.tone.style)
  }

  tally = "{meters(attempt.now())}   {attempt.shunts().with_noun("shunt", "shunts")}   {motion.pad_start(9)}"
  frame.put(frame.columns - tally.char_count() - 1, 0, tally, Style {})
}

// The whole attempt as a bar, colored by the most bent hitch at each moment.
fn draw_timeline(edit frame: Frame, showing: Showing, only_unit: Size?) {
  last = showing.drive.now()
  label = if showing.is_best_run { "BEST RUN" } else { "REPLAY" }
  title = " {label} {meters(showing.moment).pad_start(meters(last).size)} of {meters(last)} "
  frame.put(0, 0, title, Style { bold: true, reverse: true })
  (tracks, color): (Text, Color) = match only_unit {
    none => ("All tracks", :usual)
    some(unit) => (remarks.unit_name(unit), unit_paint(unit).rgb.color())
  }

  frame.put(title.size + 1, 0, tracks, Style { color })

  left = title.size + 12
  span = max(frame.columns - left - 2, 1)
  for column in 0..=span {
    current = showing.drive.history[column * last / span].rig
    var worst = 0.0
    for trailer in 1..=current.trailers() {
      worst = max(worst, current.hitch_degrees(trailer).abs())
    }

    frame.put(left + column, 0, "━", Style { color: gauges.danger_color(worst) })
  }

  if showing.fold is some(fold) {
    mark = MarkKind.origin
    frame.put(left + fold.origin.moment * span / max(last, 1), 0, mark.symbol, mark.tone.style)
  }

  frame.put(left + showing.moment * span / max(last, 1), 0, "█", Style {})
}
