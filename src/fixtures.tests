// A plain yard, ways to put a rig in it, logbooks and a small picture, for the other tests.
import extra/tui { Frame }
import ./attempt { Attempt }
import ./camera { Camera }
import ./depot { Depot, Leg, Obstacle }
import ./depots
import ./geometry { Point, Pose, direction, point }
import ./logbook { Logbook }
import ./picture { Picture }
import ./rig { Gear, Notch, Rig, TrailerCount }

// For generated drives: the length of a move, and how far along the way in it begins.
pub type Steps = Int where 1 <= it <= 150
pub type HeadStart = Int where 0 <= it <= 500

pub fn pose(x: F64, y: F64, degrees: F64 = 0.0) -> Pose {
  Pose { at: point(x, y), facing: direction(degrees.to_radians()) }
}

// The yard is 100 m by 50. The bay is 5 m wide and runs east from (5, 25), and the rig starts 20 m
// straight out from the middle of it, with its tail at (26.5, 25).
pub fn yard(trailers: TrailerCount, obstacles: List<Obstacle> = []) -> Depot {
  size = point(100.0, 50.0)
  Depot {
    name: "Test Yard",
    job: "Back in.",
    trailers,
    size,
    bay: depot.bay_for(trailers, pose(5.0, 25.0), 5.0),
    obstacles: obstacles + depot.fence(size),
    way_out: [Leg { meters: 20, wheel: 0 }],
  }
}

pub fn after(take rig: Rig, gear: Gear, wheel: Notch, steps: Int) -> Rig {
  for _ in 0..steps { rig = rig.rolled(gear, wheel) }
  rig
}

pub fn drive(edit attempt: Attempt, gear: Gear, wheel: Notch, steps: Int) {
  attempt.steer(-attempt.wheel)
  attempt.steer(wheel)
  attempt.shift(gear)
  for _ in 0..steps { attempt.roll() }
}

// Backs a road train into a bend for some steps, and then steers to hold hitch 1 at `degrees` until
// it crashes. With a `side` of -1 it's all mirrored.
pub fn crash_holding(degrees: F64, steps: Int, side: Notch = 1) -> Attempt {
  var attempt = Attempt.new(yard(3))
  drive(edit attempt, :forward, 0, 200)
  drive(edit attempt, :backward, 2 * side, steps)
  while attempt.status() is :driving {
    error = attempt.rig().hitch_degrees(1) + degrees * F64(side)
    drive(edit attempt, :backward, error.round().to_int_clamped(-8, 8), 1)
  }

  attempt
}

// Returns the wheel and the steps of each stretch that backs along a depot's way out, from the
// start to the middle of the bay. It ends sooner if it has gone `steps` by then.
pub fn way_in(place: Depot, steps: Int = Int.max_value()) -> List<(Notch, Int)> {
  var stretches = List<(Notch, Int)>(), remaining = steps
  for leg in reverse place.way_out {
    stretches.push((leg.wheel, min(remaining, leg.meters * 10)))
    remaining -= leg.meters * 10
    if remaining <= 0 { break }
  }

  stretches
}

// Drives `way_in`, and leaves the rig in gear.
pub fn back_in(edit attempt: Attempt, steps: Int = Int.max_value()) {
  for (wheel, length) in way_in(attempt.depot, steps) {
    drive(edit attempt, :backward, wheel, length)
  }
}

// Returns a run that parks in a job's depot, some steps beyond the middle of the bay.
pub fn parked(job: Size, beyond: Int = 0) -> Attempt {
  var attempt = Attempt.new(depots.all[job])
  back_in(edit attempt, attempt.depot.route().size - 1 + min(beyond, 0))
  drive(edit attempt, :backward, 0, beyond)
  attempt.shift(none)
  attempt
}

// Each of the runs has to be the best of its depot so far.
pub fn logbook_with(runs: [Attempt], take waiting: Attempt? = none) -> Logbook {
  var book = Logbook { ..Logbook.new(), waiting }
  for run in runs { expect book.best.enter(run) }
  book
}

// A hitch is in the middle of the bumper of the unit that tows it.
pub fn coupling(current: Rig, hitch: Size) -> Point {
  tower = current.body(hitch - 1)
  tower.corner(:rear_left).mix(tower.corner(:rear_right), 0.5)
}

// Each column is 1 m wide and each row is 2 m tall, with (0, 0) at the bottom left.
pub const small_view = Camera.framing(6, 3, point(3.0, 3.0), point(6.0, 6.0))

// Draws a picture that has that view.
pub fn drawn(picture: Picture) -> Frame {
  var frame = Frame.new((6, 3))
  picture.draw(edit frame)
  frame
}
