// All that the game says about a drive, with the place on the map that the words are about.
import extra/tui { Style }
import ./attempt { Attempt, Status }
import ./best_runs { BestRuns }
import ./depot { Depot }
import ./geometry { Corner, Point }
import ./judge { Contact }
import ./logbook { Verdict }
import ./rig { Notch, Part, Rig }
import ./score { star_row }
import ./showing { Showing }
import ./spotter { Call }

pub table Tone | style: Style {
  plain        | Style {}
  warning      | Style { color: :rgb(0, 0, 0), background: :rgb(255, 160, 0), bold: true }
  bad          | Style { color: :rgb(255, 255, 255), background: :rgb(224, 0, 0), bold: true }
  good         | Style { color: :rgb(0, 0, 0), background: :rgb(96, 216, 96), bold: true }
}

pub table MarkKind | symbol: Str | tone: Tone {
  crash            | "X"         | :bad
  caution          | "!"         | :warning  // a close call, or a corner that's outside the bay
  origin           | "◆"         | :warning  // where a jackknife began
}

pub data Mark { kind: MarkKind, spot: Point }

pub data Remark { text: Text, tone: Tone, mark: Mark? = none }

// Returns a remark about a place, in the tone of its mark.
fn pointing(kind: MarkKind, spot: Point, take text: Text) -> Remark {
  Remark { text, tone: kind.tone, mark: Mark { kind, spot } }
}

// Returns what's said of the moment on the screen, when the spotter isn't talking. `verdict` is
// what came of the player's own attempt.
pub fn on_moment(showing: Showing, verdict: Verdict?) -> Remark {
  claim (result.tone is :bad) == (result.mark?.kind == :crash)

  drive = showing.drive
  if showing.moment < drive.now() { return on_earlier_moment(showing) }

  status = drive.status()
  if status is :parked {
    return praise(drive, is_unsaved: not showing.is_best_run and verdict?.is_saved == false)
  }

  about(status, showing.rig, drive.depot, drive.gear is none)
    else Remark { text: drive.depot.job, tone: :plain }
}

fn on_earlier_moment(showing: Showing) -> Remark {
  if showing.fold is some(fold) and fold.origin.moment == showing.moment {
    text = "{MarkKind.origin.symbol} The jackknife began here, at hitch {fold.origin.trailer}."
    return pointing(:origin, fold.spot, text)
  }

  depot = showing.drive.depot
  whose = if showing.is_best_run { "Your best run at {depot.name}. " } else { "" }
  about(:driving, showing.rig, depot, false)
    else Remark { text: "{whose}Wind to any moment, and take over from there.", tone: :plain }
}

fn praise(run: Attempt, is_unsaved: Bool) -> Remark {
  advice = match (run.has_used_spotter, run.has_taken_over) {
    (false, false) => "You beauty!"
    (true, false) => "Now try it without the spotter."
    (false, true) => "Now try it in one go, with no takeover."
    (true, true) => "Now try it with no spotter and no takeover."
  }

  warning = if is_unsaved { "  Not saved." } else { "" }
  Remark { text: "PARKED! {star_row(run.stars())}  {advice}{warning}", tone: :good }
}

// Says how an attempt that has parked stands against its depot's best run.
pub fn standing(verdict: Verdict, best: BestRuns, depot: Depot) -> Remark? {
  if verdict.is_new_best { return Remark { text: "New best!", tone: :good } }
  score = (try best.by_depot.get(depot.name)).score()
  Remark { text: "Best {star_row(score.stars)}, {score.shunts_and_distance()}", tone: :good }
}

// Asks whether to replace the drive that's waiting at this depot.
pub fn question(depot: Depot) -> Remark {
  text = "Press Enter again to replace the drive that's waiting at {depot.name}."
  Remark { text, tone: :warning }
}

// A gap under this many meters gets a warning.
const close_call = 1.0

// Returns what's wrong, or nearly wrong, if anything is.
pub fn about(status: Status, rig: Rig, depot: Depot, is_stopped: Bool) -> Remark? {
  claim if status is :crashed(crash) {
    result is some(remark)
      and remark.tone is :bad
      and identical(remark.mark, Mark { kind: :crash, spot: crash.spot(rig, depot) })
  } else {
    result is none or (result?.tone == :warning and result?.mark?.kind != :crash)
  }

  match status {
    :parked => none
    :crashed(crash) => {
      spot = crash.spot(rig, depot)
      text = match crash {
        :jackknife(trailer) => "JACKKNIFE at hitch {trailer}!"
        :scrape(contact) => {
          "SCRAPE! {place_name(rig, contact.part, spot)} hit {obstacle_name(depot, contact)}."
        }
      }

      pointing(:crash, spot, text)
    }
    :driving => {
      close = about_clearance(rig, depot)
      if not is_stopped { return close }
      unparked = about_parking(rig, depot) else return close

      // A close call outside the bay is also a reason why the rig isn't parked, and more urgent.
      if close is some(danger) and danger.mark is some(mark) and not depot.bay.contains(mark.spot) {
        return Remark { ..danger, text: "Not parked. {danger.text}" }
      }

      unparked
    }
  }
}

// Puts a call into words for a driver whose wheel is at `wheel`.
pub fn from_spotter(call: Call, wheel: Notch) -> Remark {
  claim result.tone is not :bad

  match call {
    :stop => Remark { text: "Spotter: Whoa! You're in. Press Space.", tone: :good }
    :give_up => Remark {
      text: "Spotter: I can't get you in from here. Try the replay.",
      tone: :warning,
    }
    :roll(gear, wanted) => {
      arrows = (if wanted > wheel { "←" } else { "→" }).repeat((wanted - wheel).abs())
      steering = if wanted == wheel { "hold the wheel there." } else { "steer {arrows}" }
      match gear {
        :backward => Remark { text: "Spotter: ↓ Come on back, and {steering}", tone: :plain }
        :forward => Remark { text: "Spotter: ↑ Pull forward, and {steering}", tone: :warning }
      }
    }
  }
}

// Says why a rig that has stopped with its middle over the bay isn't parked.
fn about_parking(rig: Rig, depot: Depot) -> Remark? {
  if not depot.bay.contains(rig.axles[0].at.mix(rig.axles[rig.trailers()].at, 0.5)) { return none }
  match try judge.miss(rig, depot.bay) {
    :nose_first => Remark { text: "Not parked: the rig has to be backed in.", tone: :warning }
    :sticks_out(unit, corner) => {
      text = "{unit_name(unit)}'s {corner.title} is outside the bay."
      pointing(:caution, rig.body(unit).corner(corner), text)
    }
  }
}

fn about_clearance(rig: Rig, depot: Depot) -> Remark? {
  var nearest: Remark? = none, smallest_gap = close_call
  for part in rig.parts() {
    for obstacle, thing in depot.obstacles {
      contact = Contact { part, obstacle }
      spot = contact.spot(rig, depot)
      gap = thing.shape.distance(spot)
      if gap < smallest_gap {
        text = "{place_name(rig, part, spot)} is {gap.to_fixed(2)} m from {thing.kind.title}."
        (nearest, smallest_gap) = (pointing(:caution, spot, text), gap)
      }
    }
  }

  nearest
}

fn obstacle_name(depot: Depot, contact: Contact) -> Str {
  depot.obstacles[contact.obstacle].kind.title
}

pub fn unit_name(unit: Size) -> Text {
  if unit == 0 { "The truck" } else { "Trailer {unit}" }
}

// Names the corner or the side of a part that `spot` is on.
fn place_name(rig: Rig, part: Part, spot: Point) -> Text {
  unit = match part {
    :drawbar(trailer) => return "{unit_name(trailer)}'s drawbar"
    :body(unit) => unit
  }

  body = rig.body(unit)
  if Corner.all.first_where(corner => (body.corner(corner) - spot).length() < 0.3) is some(corner) {
    return "{unit_name(unit)}'s {corner.title}"
  }

  local = body.middle.local(spot)
  side = if body.length / 2.0 - local.x.abs() < body.width / 2.0 - local.y.abs() {
    if local.x > 0.0 { "front" } else { "tail" }
  } else {
    if local.y > 0.0 { "left side" } else { "right side" }
  }

  "{unit_name(unit)}'s {side}"
}
