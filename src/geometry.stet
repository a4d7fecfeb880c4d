// Points and shapes on the ground. Distances are in meters, x runs east and y runs north, and an
// angle is in radians, counterclockwise.
import vectors { Vec2 }

pub type Point = Vec2<F64>

pub fn point(x: F64, y: F64) -> Point { Point { x, y } }

// Returns the direction at this angle from east, with a length of 1.
pub fn direction(angle: F64) -> Point { point(angle.cos(), angle.sin()) }

// A place, and a direction of length 1.
pub data Pose { at: Point, facing: Point }

// Returns the point that's this far ahead of the pose, and this far to its left.
pub fn Pose.offset(self, ahead: F64, left: F64 = 0.0) -> Point {
  @at + @facing * ahead + @facing.perpendicular() * left
}

// The opposite of `offset`. In the result, x is how far ahead the point is, and y how far left.
pub fn Pose.local(self, spot: Point) -> Point {
  point(@facing.dot(spot - @at), @facing.cross(spot - @at))
}

// Returns how far this pose is turned to the left of the other, from -pi to pi.
pub fn Pose.angle_from(self, other: Pose) -> F64 {
  other.facing.cross(@facing).atan2(other.facing.dot(@facing))
}

pub fn Pose.turned(self, angle: F64) -> Pose {
  Pose { at: @at, facing: @facing.rotate(direction(angle)) }
}

pub table Corner | ahead: F64 | left: F64 | title: Str {
  front_left     | 1.0        | 1.0       | "front left corner"
  front_right    | 1.0        | -1.0      | "front right corner"
  rear_right     | -1.0       | -1.0      | "rear right corner"
  rear_left      | -1.0       | 1.0       | "rear left corner"
}

// A rectangle at any angle. Its length runs the way that `middle` faces.
pub data Rectangle { middle: Pose, length: F64, width: F64 }

pub fn Rectangle.corner(self, corner: Corner) -> Point {
  @middle.offset(corner.ahead * @length / 2.0, corner.left * @width / 2.0)
}

// Returns how far the point is from the edge, which is negative for a point inside.
pub fn Rectangle.distance(self, spot: Point) -> F64 {
  beyond = @middle.local(spot).abs() - point(@length, @width) * 0.5
  beyond.max(Point.zero()).length() + min(max(beyond.x, beyond.y), 0.0)
}

pub fn Rectangle.contains(self, spot: Point) -> Bool { @distance(spot) <= 0.0 }

// Returns the point of the rectangle that's nearest to `spot`.
pub fn Rectangle.nearest(self, spot: Point) -> Point {
  half = point(@length, @width) * 0.5
  inside = @middle.local(spot).min(half).max(-half)
  @middle.offset(inside.x, inside.y)
}

// Returns half the length of the rectangle's shadow on a line in this direction.
fn Rectangle.reach(self, along: Point) -> F64 {
  (@middle.facing.dot(along).abs() * @length + @middle.facing.cross(along).abs() * @width) / 2.0
}

// Two rectangles are apart just when their shadows are apart along a side of one of them.
fn Rectangle.overlaps(self, other: Rectangle) -> Bool {
  (ours, theirs) = (@middle.facing, other.middle.facing)
  [ours, ours.perpendicular(), theirs, theirs.perpendicular()].all(
    along => along.dot(other.middle.at - @middle.at).abs() <= @reach(along) + other.reach(along)
  )
}

pub type Shape = rectangle(Rectangle) | disc(center: Point, radius: F64)

// Returns how far the point is from the edge, which is negative for a point inside.
pub fn Shape.distance(self, spot: Point) -> F64 {
  match self {
    :rectangle(rectangle) => rectangle.distance(spot)
    :disc(center, radius) => (spot - center).length() - radius
  }
}

// Returns the southwest and northeast corners of the smallest upright box around the shape.
pub fn Shape.bounds(self) -> (Point, Point) {
  (center, reach) = match self {
    :rectangle(sides) =>
      (sides.middle.at, point(sides.reach(point(1.0, 0.0)), sides.reach(point(0.0, 1.0))))
    :disc(center, radius) => (center, point(radius, radius))
  }

  (center - reach, center + reach)
}

pub fn Rectangle.touches(self, shape: Shape) -> Bool {
  match shape {
    :rectangle(other) => @overlaps(other)
    :disc(center, radius) => @distance(center) <= radius
  }
}

// Returns the point of the rectangle that's nearest to the shape, or that has just run into it.
pub fn Rectangle.nearest_to(self, shape: Shape) -> Point {
  match shape {
    :disc(center, _) => @nearest(center)
    :rectangle(other) => {
      var best = @corner(:front_left)
      for corner in Corner.all {
        for spot in [@corner(corner), @nearest(other.corner(corner))] {
          if other.distance(spot) < other.distance(best) { best = spot }
        }
      }

      best
    }
  }
}
