// Puts the judge's verdict into words, with the place on the map that they're about.
import ./attempt { Status }
import ./depot { Depot }
import ./geometry { Corner, Point }
import ./judge { Contact }
import ./rig { Notch, Part, Rig }
import ./spotter { Call }

pub type Tone = plain | warning | bad | good

pub data Remark { text: Text, tone: Tone, spot: Point? = none }

// A gap under this many meters gets a warning.
const close_call = 1.0

// Returns what's wrong, or nearly wrong, if anything is.
pub fn about(status: Status, rig: Rig, depot: Depot, is_stopped: Bool) -> Remark? {
  claim if status is :crashed(crash) {
    result is some(remark)
      and remark.tone is :bad
      and identical(remark.spot, crash.spot(rig, depot))
  } else {
    result is none or result?.tone == :warning
  }

  match status {
    :parked => none
    :crashed(crash) => {
      spot = crash.spot(rig, depot)
      text = match crash {
        :jackknife(trailer) => "JACKKNIFE at hitch {trailer}!"
        :scrape(contact) => {
          "SCRAPE! {place_name(rig, contact.part, spot)} hit {obstacle_name(depot, contact)}."
        }
      }

      Remark { text, tone: :bad, spot }
    }
    :driving => {
      close = about_clearance(rig, depot)
      if not is_stopped { return close }
      unparked = about_parking(rig, depot) else return close

      // A close call outside the bay is also a reason why the rig isn't parked, and more urgent.
      if close is some(danger) and danger.spot is some(spot) and not depot.bay.contains(spot) {
        return Remark { ..danger, text: "Not parked. {danger.text}" }
      }

      unparked
    }
  }
}

// Puts a call into words for a driver whose wheel is at `wheel`.
pub fn from_spotter(call: Call, wheel: Notch) -> Remark {
  match call {
    :stop => Remark { text: "Spotter: Whoa! You're in. Press Space.", tone: :good }
    :give_up => Remark {
      text: "Spotter: I can't get you in from here. Try the replay.",
      tone: :warning,
    }
    :roll(gear, wanted) => {
      arrows = (if wanted > wheel { "←" } else { "→" }).repeat((wanted - wheel).abs())
      steering = if wanted == wheel { "hold the wheel there." } else { "steer {arrows}" }
      match gear {
        :backward => Remark { text: "Spotter: ↓ Come on back, and {steering}", tone: :plain }
        :forward => Remark { text: "Spotter: ↑ Pull forward, and {steering}", tone: :warning }
      }
    }
  }
}

// Says why a rig that has stopped with its middle over the bay isn't parked.
fn about_parking(rig: Rig, depot: Depot) -> Remark? {
  if not depot.bay.contains(rig.axles[0].at.mix(rig.axles[rig.trailers()].at, 0.5)) { return none }
  match try judge.miss(rig, depot.bay) {
    :nose_first => Remark { text: "Not parked: the rig has to be backed in.", tone: :warning }
    :sticks_out(unit, corner) => Remark {
      text: "{unit_name(unit)}'s {corner.title} is outside the bay.",
      tone: :warning,
      spot: rig.body(unit).corner(corner),
    }
  }
}

fn about_clearance(rig: Rig, depot: Depot) -> Remark? {
  var nearest: Remark? = none, smallest_gap = close_call
  for part in rig.parts() {
    for obstacle, thing in depot.obstacles {
      contact = Contact { part, obstacle }
      spot = contact.spot(rig, depot)
      gap = thing.shape.distance(spot)
      if gap < smallest_gap {
        text = "{place_name(rig, part, spot)} is {gap.to_fixed(2)} m from {thing.kind.title}."
        (nearest, smallest_gap) = (Remark { text, tone: :warning, spot }, gap)
      }
    }
  }

  nearest
}

fn obstacle_name(depot: Depot, contact: Contact) -> Str {
  depot.obstacles[contact.obstacle].kind.title
}

pub fn unit_name(unit: Size) -> Text {
  if unit == 0 { "The truck" } else { "Trailer {unit}" }
}

// Names the corner or the side of a part that `spot` is on.
fn place_name(rig: Rig, part: Part, spot: Point) -> Text {
  unit = match part {
    :drawbar(trailer) => return "{unit_name(trailer)}'s drawbar"
    :body(unit) => unit
  }

  body = rig.body(unit)
  if Corner.all.first_where(corner => (body.corner(corner) - spot).length() < 0.3) is some(corner) {
    return "{unit_name(unit)}'s {corner.title}"
  }

  local = body.middle.local(spot)
  side = if body.length / 2.0 - local.x.abs() < body.width / 2.0 - local.y.abs() {
    if local.x > 0.0 { "front" } else { "tail" }
  } else {
    if local.y > 0.0 { "left side" } else { "right side" }
  }

  "{unit_name(unit)}'s {side}"
}
