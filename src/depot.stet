// What a depot is made of: a fenced yard, the things that stand in it, a bay and a rig.
import ./geometry { Point, Pose, Rectangle, Shape, direction, point }
import ./rig { Notch, Rig, TrailerCount }

pub table Kind | title: Str {
  fence        | "the fence"
  shed         | "the shed"
  dock         | "the loading dock"
  fuel_tank    | "the fuel tank"
  water_tank   | "the water tank"
  cattle_pen   | "the cattle pen"
  hay          | "the hay"
  ute          | "the boss's ute"
  tree         | "the gum tree"
  rock         | "the rocks"
}

pub data Obstacle { kind: Kind, shape: Shape }

// Returns an obstacle that's square to the yard, from its southwest corner to its northeast one.
pub fn block(kind: Kind, west: F64, south: F64, east: F64, north: F64) -> Obstacle {
  middle = Pose { at: point(west + east, south + north) * 0.5, facing: direction(0.0) }
  rectangle = Rectangle { middle, length: east - west, width: north - south }
  Obstacle { kind, shape: :rectangle(rectangle) }
}

pub fn round(kind: Kind, x: F64, y: F64, radius: F64) -> Obstacle {
  Obstacle { kind, shape: :disc(point(x, y), radius) }
}

// The scrub beyond the fence is solid too, as far as any screen can show.
const scrub_depth = 100_000.0

// Returns the four sides of the fence, for a yard whose southwest corner is (0, 0).
pub fn fence(size: Point) -> List<Obstacle> {
  far = scrub_depth
  [
    block(:fence, -far, -far, 0.0, far),
    block(:fence, size.x, -far, far, far),
    block(:fence, -far, -far, far, 0.0),
    block(:fence, -far, size.y, far, far),
  ]
}

// How much room a rig has to spare at each end of its bay.
const bay_slack = 1.5

// Returns a bay for a rig. `back` is the middle of its closed end, and faces the way out.
pub fn bay_for(trailers: TrailerCount, back: Pose, width: F64) -> Rectangle {
  length = rig.length(trailers) + 2.0 * bay_slack
  Rectangle { middle: Pose { at: back.offset(length / 2.0), facing: back.facing }, length, width }
}

// A stretch of driving with the wheel held still.
pub data Leg { meters: Size, wheel: Notch }

// A rig, and the position of the wheel as it rolled forward to there.
pub data Waypoint { rig: Rig, wheel: Notch }

pub data Depot {
  name: Text,
  job: Text,
  trailers: TrailerCount,
  size: Point,
  bay: Rectangle,
  obstacles: List<Obstacle>,
  // How to drive forward out of the bay. The player starts where this ends. A rig that backs up
  // retraces its path, so if the way out is clear then there's a way in.
  way_out: List<Leg>,
}

// Returns each step of the way out, from the middle of the bay to the player's start.
pub fn Depot.route(self) -> List<Waypoint> {
  tail = Pose { ..@bay.middle, at: @bay.middle.offset(-rig.length(@trailers) / 2.0) }
  var current = Rig.straight(@trailers, tail)
  var route: List<Waypoint> = [Waypoint { rig: current, wheel: 0 }]
  for leg in @way_out {
    for _ in 0..leg.meters * rig.steps_per_meter {
      current = current.rolled(:forward, leg.wheel)
      route.push(Waypoint { rig: current, wheel: leg.wheel })
    }
  }

  route
}

pub fn Depot.start(self) -> Rig {
  route = @route()
  route[route.size - 1].rig
}
