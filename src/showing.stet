// The moment of a drive that's on the screen. It's looked up once, for all that's drawn and said.
import ./app { App }
import ./attempt { Attempt }
import ./geometry { Point }
import ./replay { Origin }
import ./rig { Notch, Rig }

pub data Showing {
  drive: read Attempt,  // the best run that's being watched, or else the attempt
  is_best_run: Bool,
  moment: Size,
  rig: read Rig,
  wheel: Notch,  // A replay has that moment's, and otherwise it's the live one.
  fold: Fold?,
}

// When the jackknife that ended the drive began, and where its hitch was then.
pub data Fold { origin: Origin, spot: Point }

pub fn Showing.new(app: App) -> Showing {
  drive = app.shown()
  moment = app.moment()
  snapshot = drive.history[moment]
  Showing {
    drive,
    is_best_run: app.screen is :best_run(_, _),
    moment,
    rig: snapshot.rig,
    wheel: if app.replay() is none { drive.wheel } else { snapshot.wheel },
    fold: app.origin()
      .map(origin => Fold { origin, spot: drive.history[origin.moment].rig.hitch(origin.trailer) }),
  }
}
