// A plain yard, and ways to put a rig in it, for the other tests.
import ./attempt { Attempt }
import ./depot { Depot, Leg, Obstacle }
import ./depots
import ./geometry { Pose, direction, point }
import ./rig { Gear, Notch, Rig, TrailerCount }

pub fn pose(x: F64, y: F64, degrees: F64 = 0.0) -> Pose {
  Pose { at: point(x, y), facing: direction(degrees.to_radians()) }
}

// The yard is 100 m by 50. The bay is 5 m wide and runs east from (5, 25), and the rig starts 20 m
// straight out from the middle of it, with its tail at (26.5, 25).
pub fn yard(trailers: TrailerCount, obstacles: List<Obstacle> = []) -> Depot {
  size = point(100.0, 50.0)
  Depot {
    name: "Test Yard",
    job: "Back in.",
    trailers,
    size,
    bay: depot.bay_for(trailers, pose(5.0, 25.0), 5.0),
    obstacles: obstacles + depot.fence(size),
    way_out: [Leg { meters: 20, wheel: 0 }],
  }
}

pub fn after(take rig: Rig, gear: Gear, wheel: Notch, steps: Int) -> Rig {
  for _ in 0..steps { rig = rig.rolled(gear, wheel) }
  rig
}

pub fn drive(edit attempt: Attempt, gear: Gear, wheel: Notch, steps: Int) {
  attempt.steer(-attempt.wheel)
  attempt.steer(wheel)
  attempt.shift(gear)
  for _ in 0..steps { attempt.roll() }
}

// Backs a road train into a bend for some steps, and then steers to hold hitch 1 at `degrees` until
// it crashes. With a `side` of -1 it's all mirrored.
pub fn crash_holding(degrees: F64, steps: Int, side: Notch = 1) -> Attempt {
  var attempt = Attempt.new(yard(3))
  drive(edit attempt, :forward, 0, 200)
  drive(edit attempt, :backward, 2 * side, steps)
  while attempt.status() is :driving {
    error = attempt.rig().hitch_degrees(1) + degrees * F64(side)
    drive(edit attempt, :backward, error.round().to_int_clamped(-8, 8), 1)
  }

  attempt
}

// Backs along the depot's way out for some steps, or to the middle of the bay if that's nearer.
pub fn back_in(edit attempt: Attempt, steps: Int) {
  var remaining = steps
  for leg in reverse copy attempt.depot.way_out {
    drive(edit attempt, :backward, leg.wheel, min(remaining, leg.meters * 10))
    remaining -= leg.meters * 10
    if remaining <= 0 { return }
  }
}

// Returns a run that parks in a job's depot, some steps beyond the middle of the bay.
pub fn parked(job: Size, beyond: Int = 0) -> Attempt {
  var attempt = Attempt.new(depots.all[job])
  back_in(edit attempt, attempt.depot.route().size - 1 + min(beyond, 0))
  drive(edit attempt, :backward, 0, beyond)
  attempt.shift(none)
  attempt
}
