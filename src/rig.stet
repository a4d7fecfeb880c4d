// The truck and its trailers: their sizes, and how they move. A *unit* is the truck, which is
// number 0, or a trailer. Hitch n joins trailer n to the tail of the unit in front of it.
import ./geometry { Point, Pose, Rectangle }

pub type TrailerCount = Int where 1 <= it <= 3

pub const full_lock = 8
pub const degrees_per_notch = 5

// The position of the steering wheel. Left is positive.
pub type Notch = Int where -full_lock <= it <= full_lock

// The truck rolls in steps.
pub const steps_per_meter = 10
pub const step_length = 1.0 / F64(steps_per_meter)

pub fn meters(steps: Size) -> Text { "{(F64(steps) * step_length).to_fixed(1)} m" }

pub table Gear | sign: F64 {
  forward      | 1.0
  backward     | -1.0
}

// The rig creeps backward at 1 m/s, and pulls forward at 2.5 m/s.
pub table steps_per_second(gear: Gear) -> Size {
  :backward => 10
  :forward  => 25
}

pub const width = 2.5
const track = 2.0
const wheelbase = 3.8
const drawbar_width = 0.5

// The distance from a trailer's hitch to its axle.
const trailer_reach = 6.5

// How far a body extends in front of its rear axle, and behind it.
data Overhang { front: F64, rear: F64 }

table overhang(unit: Size) -> Overhang {
  0    => Overhang { front: 5.0, rear: 0.8 }
  else => Overhang { front: 5.25, rear: 1.25 }
}

// Holds the middle of each unit's rear axle.
pub type Rig { pub readonly axles: List<Pose> } where 2 <= axles.size <= 4

// Returns a rig in a straight line, with the middle of its last bumper at `tail`.
pub fn Rig.straight(trailers: TrailerCount, tail: Pose) -> Rig {
  last_axle = overhang(trailers).rear
  axles = List.filled_by(trailers + 1, unit => {
    var ahead = last_axle
    for towing in unit..trailers { ahead += trailer_reach + overhang(towing).rear }
    Pose { at: tail.offset(ahead), facing: tail.facing }
  })

  Rig { axles }
}

// Returns the length of a straight rig, from bumper to bumper.
pub fn length(trailers: TrailerCount) -> F64 {
  overhang(0).front + overhang(0).rear + F64(trailers) * (trailer_reach + overhang(1).rear)
}

pub fn Rig.trailers(self) -> TrailerCount { @axles.size - 1 }

pub fn Rig.hitch(self, trailer: TrailerCount) -> Point {
  @axles[trailer - 1].offset(-overhang(trailer - 1).rear)
}

// Returns the angle at a hitch. It's positive if the trailer has swung out to the driver's left.
pub fn Rig.hitch_degrees(self, trailer: TrailerCount) -> F64 {
  @axles[trailer - 1].angle_from(@axles[trailer]).to_degrees()
}

pub fn Rig.body(self, unit: Size) -> Rectangle {
  Overhang { front, rear } = overhang(unit)
  span(@axles[unit], -rear, front, width)
}

// Returns where the left and right tires of a unit's rear axle touch the ground.
pub fn Rig.tires(self, unit: Size) -> [Point; 2] {
  [@axles[unit].offset(0.0, track / 2.0), @axles[unit].offset(0.0, -track / 2.0)]
}

pub fn Rig.drawbar(self, trailer: TrailerCount) -> Rectangle {
  span(@axles[trailer], overhang(trailer).front, trailer_reach, drawbar_width)
}

// The solid pieces of a rig. These same rectangles are drawn and judged.
pub type Part = body(Size) | drawbar(TrailerCount)

pub fn Rig.parts(self) -> List<Part> {
  claim every unit in 0..@axles.size { result[unit] == :body(unit) }
  claim every trailer in 1..@axles.size { result[@axles.size + trailer - 1] == :drawbar(trailer) }

  List.filled_by(@axles.size, unit => Part.body(unit))
    + List.filled_by(@trailers(), index => Part.drawbar(index + 1))
}

pub fn Rig.outline(self, part: Part) -> Rectangle {
  match part {
    :body(unit) => @body(unit)
    :drawbar(trailer) => @drawbar(trailer)
  }
}

fn span(axle: Pose, from: F64, to: F64, across: F64) -> Rectangle {
  middle = Pose { at: axle.offset((from + to) / 2.0), facing: axle.facing }
  Rectangle { middle, length: to - from, width: across }
}

// Returns the rig one step later.
pub fn Rig.rolled(self, gear: Gear, wheel: Notch) -> Rig {
  var next = Rig { axles: copy @axles }
  next.axles[0] = steered(@axles[0], gear.sign * step_length, wheel)
  for trailer in 1..@axles.size {
    next.axles[trailer] = towed(@axles[trailer], @hitch(trailer), next.hitch(trailer))
  }

  next
}

// The truck's rear axle goes around the circle that its front wheels set. Over one step, the arc
// and its chord differ by a few thousandths of a millimeter.
fn steered(axle: Pose, distance: F64, wheel: Notch) -> Pose {
  turn = distance * F64(wheel * degrees_per_notch).to_radians().tan() / wheelbase
  Pose { at: axle.turned(turn / 2.0).offset(distance), facing: axle.turned(turn).facing }
}

// Moves a trailer whose hitch goes in a straight line. Its tires can only roll, so it follows a
// tractrix, on which the tangent of half its angle to that line changes exponentially.
fn towed(axle: Pose, from: Point, to: Point) -> Pose {
  line = Pose { at: to, facing: (to - from).normalize() else return axle }
  shrink = (-(to - from).length() / trailer_reach).exp()
  trailer = line.turned(2.0 * ((axle.angle_from(line) / 2.0).tan() * shrink).atan())
  Pose { at: trailer.offset(-trailer_reach), facing: trailer.facing }
}
