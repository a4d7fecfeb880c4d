type Tenths = Int where -60 <= it <= 60
type Side = Int where 1 <= it <= 80
type Degrees = Int where 0 <= it < 360

data Sketch { x: Tenths, y: Tenths, degrees: Degrees, length: Side, width: Side }

fn Sketch.rectangle(self) -> Rectangle {
  at = point(F64(@x), F64(@y)) * 0.1
  middle = Pose { at, facing: direction(F64(@degrees).to_radians()) }
  Rectangle { middle, length: F64(@length) / 10.0, width: F64(@width) / 10.0 }
}

// Measures the gap the slow way, from points at most 4 cm apart all around the rectangle.
fn gap_from_outline(rectangle: Rectangle, shape: Shape) -> F64 {
  var gap = F64.infinity()
  for index, corner in Corner.all {
    (from, to) = (rectangle.corner(corner), rectangle.corner(Corner.all[(index + 1) % 4]))
    for share in 0..200 {
      gap = min(gap, shape.distance(from.mix(to, F64(share) / 200.0)))
    }
  }

  gap
}

const north = Pose { at: point(10.0, 20.0), facing: point(0.0, 1.0) }
const shed = Rectangle { middle: north, length: 6.0, width: 2.0 }

test "west is on the left of someone who faces north" {
  expect north.offset(3.0, 1.0) == point(9.0, 23.0)
  expect north.local(point(9.0, 23.0)) == point(3.0, 1.0)
  expect shed.corner(:rear_right) == point(11.0, 17.0)
  expect north.turned(0.5).angle_from(north).is_near(0.5, 1e-12)
}

test "distance is measured to a side or a corner, and is negative inside" {
  expect shed.distance(point(13.0, 20.0)) == 2.0
  expect shed.distance(point(14.0, 27.0)) == 5.0
  expect shed.distance(point(10.5, 20.0)) == -0.5
}

test "rectangles that cross touch, though no corner of either is in the other" {
  expect shed.touches(:rectangle(Rectangle { ..shed, middle: north.turned(1.57) }))
}

test "two rectangles touch when their outlines do" (first: Sketch, second: Sketch) {
  (a, b) = (first.rectangle(), second.rectangle())
  gap = min(gap_from_outline(a, :rectangle(b)), gap_from_outline(b, :rectangle(a)))
  if a.touches(:rectangle(b)) {
    expect gap <= 0.02
  } else {
    expect gap > -1e-9 and b.distance(a.nearest_to(:rectangle(b))).is_near(gap, 1e-6)
  }
}

test "a rectangle touches a disc when its outline does" (sketch: Sketch, radius: Side) {
  (rectangle, disc) = (sketch.rectangle(), Shape.disc(point(0.0, 0.0), F64(radius) / 20.0))
  gap = gap_from_outline(rectangle, disc)
  if rectangle.touches(disc) {
    expect gap <= 0.02 or rectangle.distance(point(0.0, 0.0)) <= 0.0
  } else {
    expect gap > -1e-9 and disc.distance(rectangle.nearest_to(disc)).is_near(gap, 0.02)
  }
}
