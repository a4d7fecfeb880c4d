import ./fixtures { after }
import ./geometry { point }
import ./judge

type Steps = Int where 1 <= it <= 25
data Move { gear: Gear, wheel: Notch, steps: Steps }
type Moves = List<Move> where it.size <= 8

const origin = Pose { at: point(0.0, 0.0), facing: point(1.0, 0.0) }

// The textbook equations for a chain of trailers, taken a millimeter at a time. Each unit passes a
// speed and a rate of turn to the next. This shares nothing with the code that it checks.
fn model_step(edit headings: List<F64>, gear: Gear, wheel: Notch) {
  for _ in 0..100 {
    var speed = if gear is :forward { 0.001 } else { -0.001 }
    var turn = speed * (F64(wheel) * 5.0).to_radians().tan() / 3.8
    var ahead = headings[0]
    headings[0] += turn
    for unit in 1..headings.size {
      (bend, overhang) = (ahead - headings[unit], if unit == 1 { 0.8 } else { 1.25 })
      swing = turn * overhang
      turn = (speed * bend.sin() - swing * bend.cos()) / 6.5
      speed = speed * bend.cos() + swing * bend.sin()
      ahead = headings[unit]
      headings[unit] += turn
    }
  }
}

test "a straight rig is as long as `length` says" {
  trailers = each(1..=3)
  rig = Rig.straight(trailers, origin)
  expect rig.body(trailers).corner(:rear_left) == point(0.0, 1.25)
  expect rig.body(0).corner(:front_left).x.is_near(length(trailers), 1e-9)
}

test "the hitches bend as the textbook says" (trailers: TrailerCount, moves: Moves) {
  var rig = Rig.straight(trailers, origin), headings = List.filled(trailers + 1, 0.0)
  for move in moves {
    rig = after(rig, move.gear, move.wheel, move.steps)
    for _ in 0..move.steps { model_step(edit headings, move.gear, move.wheel) }
    for trailer in 1..=trailers {
      expected = headings[trailer - 1] - headings[trailer]
      error =
        geometry.direction(rig.hitch_degrees(trailer).to_radians()) - geometry.direction(expected)
      expect error.length() < 0.002
    }
  }
}

test "trailers stay coupled, and no tire slides" (trailers: TrailerCount, moves: Moves) {
  var rig = Rig.straight(trailers, origin)
  for move in moves {
    for _ in 0..move.steps {
      next = rig.rolled(move.gear, move.wheel)
      for unit, axle in rig.axles {
        heading = axle.facing.mix(next.axles[unit].facing, 0.5)
        expect heading.cross(next.axles[unit].at - axle.at).abs() < 1e-4
      }

      for trailer in 1..=trailers {
        drawbar = next.drawbar(trailer)
        expect (drawbar.middle.offset(drawbar.length / 2.0) - next.hitch(trailer)).length() < 1e-9
      }

      rig = next
    }
  }
}

test "on a circle, each trailer cuts inside the one in front, as Pythagoras says" {
  rig = after(Rig.straight(3, origin), :forward, 3, 3000)
  var radius = 3.8 / (15.0).to_radians().tan()
  center = Rig.straight(3, origin).axles[0].offset(0.0, radius)
  for unit, axle in rig.axles {
    expect (axle.at - center).length().is_near(radius, 0.005)
    radius = (radius * radius + overhang(unit).rear.powi(2) - 6.5 * 6.5).sqrt()
  }
}

test "in reverse, steering left swings the trailer right, and the next one left" {
  rig = after(Rig.straight(2, origin), :backward, 2, 60)
  expect rig.hitch_degrees(1) < -10.0 and rig.hitch_degrees(2) > 5.0
}

test "a bend grows in reverse, and pulling forward straightens it" {
  bent = after(Rig.straight(1, origin), :forward, 4, 10)
  expect after(bent, :backward, 0, 50).hitch_degrees(1) > 2.0 * bent.hitch_degrees(1)
  expect after(bent, :forward, 0, 200).hitch_degrees(1).abs() < 0.5
}

// Returns a road train with these angles at its hitches.
fn folded(degrees: [F64; 3]) -> Rig {
  var rig = Rig.straight(3, origin)
  for trailer in 1..=3 {
    facing = rig.axles[trailer - 1].turned(-degrees[trailer - 1].to_radians()).facing
    rig.axles[trailer] = Pose { at: rig.hitch(trailer) - facing * trailer_reach, facing }
  }

  rig
}

// The judge never compares one part of a rig with another, and this is why it needn't.
test "a rig can't run into itself before a hitch jackknifes" {
  angles = List.filled_by(21, n => F64(n - 10) / 10.0 * judge.jackknife_degrees)
  for first in angles {
    for second in angles {
      for third in angles {
        rig = folded([first, second, third])
        expect rig.hitch_degrees(3).is_near(third, 1e-9)
        for unit in 1..=3 {
          for ahead in 0..unit {
            expect not rig.body(unit).touches(:rectangle(rig.body(ahead)))
          }
        }
      }
    }
  }
}

test "a drawbar reaches from its trailer's front to the tail of the unit ahead" {
  (rig, trailer) = (folded([60.0, -30.0, 10.0]), each(1..=3))
  (drawbar, own, ahead) = (rig.drawbar(trailer), rig.body(trailer), rig.body(trailer - 1))
  for (end, body) in [(-0.5, own), (0.5, ahead)] {
    bumper = body.middle.offset(-end * body.length)
    expect (drawbar.middle.offset(end * drawbar.length) - bumper).length() < 1e-9
  }
}
