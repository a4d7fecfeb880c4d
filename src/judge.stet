// Decides whether a rig has crashed or is in its bay, and what's to blame.
import ./depot { Depot }
import ./geometry { Corner, Point, Rectangle }
import ./rig { Part, Rig, TrailerCount }

// At this angle a trailer's front meets the rear corner of the unit that tows it.
pub const jackknife_degrees = 75.0

// `obstacle` is a position in the depot's list.
pub data Contact { part: Part, obstacle: Size }

pub type Crash = jackknife(TrailerCount) | scrape(Contact)

pub spec fn is_folded(rig: Rig, trailer: TrailerCount) -> Bool {
  rig.hitch_degrees(trailer).abs() >= 75.0
}

pub spec fn is_clear(outline: Rectangle, depot: Depot) -> Bool {
  every obstacle in depot.obstacles { not outline.touches(obstacle.shape) }
}

pub spec fn is_unharmed(rig: Rig, depot: Depot) -> Bool {
  (every unit in 0..rig.axles.size { is_clear(rig.body(unit), depot) })
    and every trailer in 1..rig.axles.size {
      not is_folded(rig, trailer) and is_clear(rig.drawbar(trailer), depot)
    }
}

// Whether this is the place of a hitch that has folded, or of a part where it touches an obstacle.
pub spec fn is_guilty(spot: Point, rig: Rig, depot: Depot) -> Bool {
  (any trailer in 1..rig.axles.size {
    is_folded(rig, trailer) and identical(spot, rig.hitch(trailer))
  })
    or any part in rig.parts() {
      any obstacle in depot.obstacles {
        rig.outline(part).touches(obstacle.shape)
          and identical(spot, rig.outline(part).nearest_to(obstacle.shape))
      }
    }
}

pub fn crash(rig: Rig, depot: Depot) -> Crash? {
  claim (result is none) == is_unharmed(rig, depot)

  // What's blamed is guilty.
  claim if result is some(:jackknife(trailer)) { is_folded(rig, trailer) }
  claim if result is some(:scrape(contact)) {
    rig.outline(contact.part).touches(depot.obstacles[contact.obstacle].shape)
  }

  claim if result is some(found) { is_guilty(found.spot(rig, depot), rig, depot) }

  for trailer in 1..rig.axles.size {
    if rig.hitch_degrees(trailer).abs() >= jackknife_degrees { return :jackknife(trailer) }
  }

  parts = rig.parts()
  for index, part in parts {
    invariant every done in 0..index { is_clear(rig.outline(parts[done]), depot) }

    outline = rig.outline(part)
    if depot.obstacles.find_where(each => outline.touches(each.shape)) is some(obstacle) {
      return :scrape(Contact { part, obstacle })
    }
  }

  none
}

// Returns the point of the rig that touches the obstacle, or that's nearest to it.
pub fn Contact.spot(self, rig: Rig, depot: Depot) -> Point {
  rig.outline(@part).nearest_to(depot.obstacles[@obstacle].shape)
}

pub fn Crash.spot(self, rig: Rig, depot: Depot) -> Point {
  match self {
    :jackknife(trailer) => rig.hitch(trailer)
    :scrape(contact) => contact.spot(rig, depot)
  }
}

// Why a rig doesn't count as being in its bay.
pub type Miss = sticks_out(unit: Size, Corner) | nose_first

pub spec fn is_backed_in(rig: Rig, bay: Rectangle) -> Bool {
  (every unit in 0..rig.axles.size {
    every corner: Corner { bay.contains(rig.body(unit).corner(corner)) }
  }) and rig.axles[0].facing.dot(bay.middle.facing) > 0.0
}

// Returns none if the whole rig is in the bay, facing out. A bay has no dents, so it holds a body
// if it holds the corners, and then it holds the drawbars between the bodies too.
pub fn miss(rig: Rig, bay: Rectangle) -> Miss? {
  claim (result is none) == is_backed_in(rig, bay)
  claim if result is some(:sticks_out(unit, corner)) {
    not bay.contains(rig.body(unit).corner(corner))
  }

  for unit in reverse 0..rig.axles.size {
    body = rig.body(unit)
    if Corner.all.first_where(corner => not bay.contains(body.corner(corner))) is some(corner) {
      return :sticks_out(unit, corner)
    }
  }

  if rig.axles[0].facing.dot(bay.middle.facing) > 0.0 { none } else { :nose_first }
}
