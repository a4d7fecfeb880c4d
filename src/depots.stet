// The day's jobs, in order.
import ./depot { Depot, Leg, block, round }
import ./geometry { Pose, direction, point }
import ./rig { Notch }

pub const all: List<Depot> = [roadhouse(), wool_shed(), the_bore()]

fn facing(x: F64, y: F64, degrees: F64) -> Pose {
  Pose { at: point(x, y), facing: direction(degrees.to_radians()) }
}

fn leg(meters: Size, wheel: Notch = 0) -> Leg { Leg { meters, wheel } }

fn roadhouse() -> Depot {
  size = point(54.0, 26.0)
  Depot {
    name: "Roadhouse",
    job: "Back in beside the roadhouse. Steer left and the trailer goes right.",
    trailers: 1,
    size,
    bay: depot.bay_for(1, facing(3.0, 11.0, 0.0), 6.0),
    obstacles: depot.fence(size) + [
      block(:dock, 0.0, 7.0, 2.5, 15.0),
      block(:shed, 0.0, 17.0, 17.0, 26.0),
      block(:ute, 8.0, 2.5, 13.0, 4.7),
      round(:tree, 31.0, 23.0, 2.5),
      round(:rock, 44.0, 3.0, 2.0),
      round(:rock, 47.0, 2.0, 1.5),
    ],
    way_out: [leg(10), leg(6, 4), leg(6, -4), leg(9)],
  }
}

fn wool_shed() -> Depot {
  size = point(66.0, 34.0)
  Depot {
    name: "Wool Shed",
    job: "Bend the trailer around the corner, then follow it in.",
    trailers: 1,
    size,
    bay: depot.bay_for(1, facing(18.0, 2.5, 90.0), 5.5),
    obstacles: depot.fence(size) + [
      block(:dock, 14.0, 0.0, 22.0, 2.0),
      block(:shed, 0.0, 0.0, 14.0, 17.0),
      block(:hay, 22.5, 0.0, 28.0, 12.0),
      block(:cattle_pen, 34.0, 0.0, 56.0, 14.0),
      round(:tree, 4.0, 30.0, 2.8),
      round(:water_tank, 61.5, 5.0, 3.5),
    ],
    way_out: [leg(6), leg(13, -5), leg(20)],
  }
}

fn the_bore() -> Depot {
  size = point(62.0, 34.0)
  Depot {
    name: "The Bore",
    job: "Hold a steady bend all the way around the water tank.",
    trailers: 1,
    size,
    bay: depot.bay_for(1, facing(3.0, 6.0, 0.0), 5.5),
    obstacles: depot.fence(size) + [
      block(:dock, 0.0, 2.0, 2.5, 10.0),
      block(:cattle_pen, 0.0, 11.0, 27.0, 22.0),
      round(:water_tank, 33.0, 16.5, 4.5),
      round(:tree, 57.0, 29.0, 3.0),
      round(:rock, 58.0, 4.0, 2.5),
      round(:rock, 54.5, 2.0, 1.6),
    ],
    way_out: [leg(22), leg(33, 4), leg(16)],
  }
}
