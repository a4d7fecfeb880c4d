// The day's jobs, in order.
import ./depot { Depot, Leg, block, round }
import ./geometry { Pose, direction, point }
import ./rig { Notch }

pub const all: List<Depot> = [
  roadhouse(),
  wool_shed(),
  the_bore(),
  two_up(),
  opal_mine(),
  long_paddock(),
  last_job(),
]

// Returns a depot's position in the list.
pub fn find(name: Str) -> Size? { all.find_where(place => place.name == name) }

fn facing(x: F64, y: F64, degrees: F64) -> Pose {
  Pose { at: point(x, y), facing: direction(degrees.to_radians()) }
}

fn leg(meters: Size, wheel: Notch = 0) -> Leg { Leg { meters, wheel } }

fn roadhouse() -> Depot {
  size = point(54.0, 26.0)
  Depot {
    name: "Roadhouse",
    job: "Back in beside the roadhouse. Steer left and the trailer goes right.",
    trailers: 1,
    size,
    bay: depot.bay_for(1, facing(3.0, 11.0, 0.0), 6.0),
    obstacles: depot.fence(size) + [
      block(:dock, 0.0, 7.0, 2.5, 15.0),
      block(:shed, 0.0, 17.0, 17.0, 26.0),
      block(:ute, 8.0, 2.5, 13.0, 4.7),
      round(:tree, 31.0, 24.0, 2.8),
      round(:rock, 44.0, 3.0, 2.0),
      round(:rock, 47.0, 2.0, 1.5),
    ],
    way_out: [leg(10), leg(6, 4), leg(6, -4), leg(9)],
  }
}

fn wool_shed() -> Depot {
  size = point(66.0, 34.0)
  Depot {
    name: "Wool Shed",
    job: "Bend the trailer around the corner, then follow it in.",
    trailers: 1,
    size,
    bay: depot.bay_for(1, facing(18.0, 2.5, 90.0), 5.5),
    obstacles: depot.fence(size) + [
      block(:dock, 14.0, 0.0, 22.0, 2.0),
      block(:shed, 0.0, 0.0, 14.0, 17.0),
      block(:hay, 22.5, 0.0, 28.0, 12.0),
      block(:cattle_pen, 34.0, 0.0, 56.0, 14.0),
      round(:tree, 4.0, 30.0, 2.8),
      round(:water_tank, 61.5, 5.0, 3.5),
    ],
    way_out: [leg(6), leg(13, -5), leg(20)],
  }
}

fn the_bore() -> Depot {
  size = point(62.0, 34.0)
  Depot {
    name: "The Bore",
    job: "Hold a steady bend all the way around the water tank.",
    trailers: 1,
    size,
    bay: depot.bay_for(1, facing(3.0, 6.0, 0.0), 5.5),
    obstacles: depot.fence(size) + [
      block(:dock, 0.0, 2.0, 2.5, 10.0),
      block(:cattle_pen, 0.0, 11.0, 27.0, 22.0),
      round(:water_tank, 33.0, 16.5, 4.5),
      round(:tree, 57.0, 29.0, 3.0),
      round(:rock, 58.0, 4.0, 2.5),
      round(:rock, 54.5, 2.0, 1.6),
    ],
    way_out: [leg(22), leg(33, 4), leg(16)],
  }
}

fn two_up() -> Depot {
  size = point(72.0, 32.0)
  Depot {
    name: "Two Up",
    job: "Two trailers. The truck steers the first, and the first steers the second.",
    trailers: 2,
    size,
    bay: depot.bay_for(2, facing(3.0, 19.0, 0.0), 6.0),
    obstacles: depot.fence(size) + [
      block(:dock, 0.0, 15.0, 2.5, 23.0),
      block(:shed, 0.0, 24.0, 24.0, 32.0),
      block(:hay, 4.0, 7.0, 20.0, 13.0),
      block(:ute, 24.0, 1.5, 29.0, 3.7),
      round(:water_tank, 44.0, 29.0, 3.5),
      round(:tree, 66.0, 29.0, 3.0),
      round(:rock, 42.0, 1.5, 2.2),
    ],
    way_out: [leg(12), leg(8, -3), leg(4), leg(10, 3), leg(3, -2), leg(4)],
  }
}

fn opal_mine() -> Depot {
  size = point(80.0, 42.0)
  Depot {
    name: "Opal Mine",
    job: "A square turn with two trailers. Start it early, and unwind it earlier.",
    trailers: 2,
    size,
    bay: depot.bay_for(2, facing(62.0, 2.5, 90.0), 6.0),
    obstacles: depot.fence(size) + [
      block(:dock, 58.0, 0.0, 66.0, 2.0),
      block(:shed, 67.0, 0.0, 80.0, 20.0),
      round(:rock, 53.0, 5.0, 4.5),
      round(:rock, 52.0, 13.0, 4.0),
      round(:rock, 45.0, 19.0, 3.5),
      round(:rock, 43.0, 9.0, 5.5),
      round(:rock, 30.0, 20.0, 3.0),
      round(:water_tank, 14.0, 8.0, 5.0),
      block(:ute, 24.0, 4.0, 29.0, 6.2),
      round(:tree, 77.0, 39.0, 3.5),
    ],
    way_out: [leg(4), leg(16, 4), leg(1, 0), leg(27)],
  }
}

fn long_paddock() -> Depot {
  size = point(84.0, 36.0)
  Depot {
    name: "Long Paddock",
    job: "The full road train. Catch each swing early, and pull forward to straighten.",
    trailers: 3,
    size,
    bay: depot.bay_for(3, facing(3.0, 16.0, 0.0), 7.0),
    obstacles: depot.fence(size) + [
      block(:dock, 0.0, 12.0, 2.5, 20.0),
      block(:cattle_pen, 0.0, 0.0, 32.0, 10.0),
      block(:hay, 4.0, 23.0, 16.0, 29.0),
      round(:water_tank, 25.0, 28.0, 4.0),
      round(:tree, 52.0, 34.0, 3.0),
      round(:tree, 68.0, 2.0, 3.0),
    ],
    way_out: [leg(8), leg(7, 2), leg(8, -2), leg(2, 1), leg(17)],
  }
}

fn last_job() -> Depot {
  size = point(88.0, 42.0)
  Depot {
    name: "The Last Job",
    job: "Three trailers, between the fuel tank and the cattle pen. Then it's knock-off.",
    trailers: 3,
    size,
    bay: depot.bay_for(3, facing(3.0, 12.0, 0.0), 6.0),
    obstacles: depot.fence(size) + [
      block(:dock, 0.0, 8.5, 2.5, 15.5),
      block(:cattle_pen, 0.0, 0.0, 36.0, 8.0),
      round(:fuel_tank, 26.0, 22.0, 6.0),
      block(:shed, 0.0, 24.0, 16.0, 42.0),
      block(:ute, 22.0, 36.0, 27.0, 38.2),
      round(:tree, 44.0, 39.5, 3.5),
      round(:rock, 80.0, 4.0, 3.0),
      round(:rock, 84.5, 7.0, 2.2),
    ],
    way_out: [leg(14), leg(11, 3), leg(4, -1), leg(22)],
  }
}
