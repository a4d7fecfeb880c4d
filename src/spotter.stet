// An old hand who knows each depot's way in, and calls out how to steer from wherever the rig is.
import ./depot { Depot, Waypoint }
import ./judge
import ./rig { Gear, Notch, Rig, TrailerCount, full_lock, steps_per_meter, steps_per_second }

pub type Call = roll(Gear, Notch) | stop | give_up

pub type Spotter { pub readonly route: List<Waypoint> }

pub fn Spotter.new(place: Depot) -> Spotter { Spotter { route: place.route() } }

// A driver's *pace* is how many steps they roll before they listen again. The slowest listens once
// a second, in reverse.
const usual_pace = steps_per_meter / 2
const slowest_pace = steps_per_second(:backward)
const likely_paces = [usual_pace, slowest_pace]

// A move is called only if it does no harm for this many steps, with the wheel held still.
table safe_steps(gear: Gear) -> Size {
  :backward => steps_per_second(:backward)
  :forward  => 3 * steps_per_meter  // a second, and a bit more
}

// A shorter pull forward may only undo the last steps back, and then be undone in its turn.
const shortest_pull = 4 * steps_per_meter

// The spotter doesn't ask for a turn that folds the first hitch beyond this many degrees.
const tightest_turn = 60.0

// From beyond this many degrees, a second in reverse may jackknife the first hitch.
const may_fold = 50.0

spec fn held(start: Rig, gear: Gear, wheel: Notch, steps: Int) -> Rig {
  if steps <= 0 { start } else { held(start, gear, wheel, steps - 1).rolled(gear, wheel) }
}

// `pulled` is how many steps the rig has gone forward since it last backed.
pub fn Spotter.call(self, current: Rig, place: Depot, pulled: Size) -> Call {
  // Whatever is called, a driver who goes on doing it for a second comes to no harm.
  claim if result is :roll(gear, wheel) {
    every steps in 1..=steps_per_second(gear) {
      judge.is_unharmed(held(current, gear, wheel, steps), place)
    }
  }

  // A rig that's in the bay only has to stop.
  if judge.miss(current, place.bay) is none { return :stop }

  // Backing is what gets it in, so that comes first if it's going to work.
  (forward, backward) = (eased(current, @wheel_forward(current)), @wheel_backward(current))
  has_room = is_safe(current, place, :forward, forward)
  if @should_back(current, place, pulled, has_room)
      and is_safe(current, place, :backward, backward) {
    return :roll(:backward, backward)
  }

  // Pulling forward along the route straightens the rig for another try.
  if has_room { return :roll(:forward, forward) }

  // The route is blocked, but another wheel may get past.
  if @last_resort(current, place, forward) is some(wheel) { return :roll(:forward, wheel) }

  :give_up
}

// It's harder to start backing than to keep on, or the calls would dither. `has_room` is whether
// the rig could pull forward instead.
fn Spotter.should_back(self, current: Rig, place: Depot, pulled: Size, has_room: Bool) -> Bool {
  // A rig that isn't pulling forward keeps backing, so long as a likely driver would get in.
  if pulled == 0 {
    return likely_paces.any(pace => @can_back_in(copy current, place, pace))
  }

  // A pull that has run out of room may end badly lined up, so backing has to work for everyone.
  if not has_room { return @can_back_in_at_any_pace(current, place) }

  // Any other pull goes on until both likely drivers would get in, so that the slower one, once
  // called back, is called all the way.
  pulled >= shortest_pull
    and @is_lined_up(current)
    and likely_paces.all(pace => @can_back_in(copy current, place, pace))
}

fn is_safe(current: Rig, place: Depot, gear: Gear, wheel: Notch) -> Bool {
  can_hold(copy current, place, gear, wheel, safe_steps(gear))
}

// Whether a driver can keep to this gear and wheel for some steps, with no crash.
fn can_hold(take current: Rig, place: Depot, gear: Gear, wheel: Notch, steps: Size) -> Bool {
  claim if result {
    every step in 1..=steps {
      judge.is_unharmed(held(old current, gear, wheel, step), place)
    }
  }

  for done in 0..steps {
    invariant identical(current, held(old current, gear, wheel, done))

    current = current.rolled(gear, wheel)
    if judge.crash(current, place) is not none { return false }
  }

  true
}

fn after_a_second_forward(take current: Rig, wheel: Notch) -> Rig {
  for _ in 0..steps_per_second(:forward) { current = current.rolled(:forward, wheel) }
  current
}

// Near full lock the truck turns too tightly for its trailer to follow, so this unwinds the wheel.
fn eased(current: Rig, take wheel: Notch) -> Notch {
  limit = max(tightest_turn, current.hitch_degrees(1).abs())
  while wheel != 0 and after_a_second_forward(copy current, wheel).hitch_degrees(1).abs() > limit {
    wheel -= wheel.sign()
  }

  wheel
}

// Returns the wheel nearest to `blocked` that has room, and leaves the rig fit to back in.
fn Spotter.last_resort(self, current: Rig, place: Depot, blocked: Notch) -> Notch? {
  wheels: List<Notch> = List.filled_by(2 * full_lock + 1, index => index - full_lock)
  for wheel in wheels.sorted_by(each => (each - blocked).abs()) {
    if is_safe(current, place, :forward, wheel)
        and @can_back_in_at_any_pace(after_a_second_forward(copy current, wheel), place) {
      return wheel
    }
  }

  none
}

// Rehearses the rest of the job in reverse, with a driver of this pace.
fn Spotter.can_back_in(self, take current: Rig, place: Depot, pace: Int) -> Bool {
  var wheel: Notch = 0
  for step in 0..2 * @route.size {
    if step % pace == 0 {
      if judge.miss(current, place.bay) is none { return true }
      wheel = @rehearsed_wheel(current, place) else return false
    }

    current = current.rolled(:backward, wheel)
    if judge.crash(current, place) is not none { return false }
  }

  false
}

// Returns the wheel that the spotter would call for backing, or none if he couldn't call it. That
// stops a rehearsal from steering out of a fold with a wheel that only a quick driver survives.
// It's slow to find out, so a rig that's too straight to fold is taken on trust.
fn Spotter.rehearsed_wheel(self, current: Rig, place: Depot) -> Notch? {
  wheel = @wheel_backward(current)
  is_bent = current.hitch_degrees(1).abs() > may_fold
  if is_bent and not is_safe(current, place, :backward, wheel) { none } else { wheel }
}

// The slowest pace is the likeliest to fail, and the quickest to try.
fn Spotter.can_back_in_at_any_pace(self, current: Rig, place: Depot) -> Bool {
  for pace in reverse 1..=slowest_pace {
    if not @can_back_in(copy current, place, pace) { return false }
  }

  true
}

fn Spotter.is_lined_up(self, current: Rig) -> Bool {
  ideal = @nearest(current, current.trailers()).rig
  every trailer in 1..current.axles.size {
    (current.hitch_degrees(trailer) - ideal.hitch_degrees(trailer)).abs() < 10.0
  }
}

// Returns the waypoint at which a unit is nearest to where it is now.
fn Spotter.nearest(self, current: Rig, unit: Size) -> read Waypoint {
  at = current.axles[unit].at
  @route.min_by(waypoint => (waypoint.rig.axles[unit].at - at).length_squared())
    else panic("a route has at least its first waypoint")
}

// Notches of left wheel for each meter that the last trailer is left of the route, each radian that
// it points left of it, and each radian of extra bend at each hitch. The signs alternate, since
// each trailer steers the next the opposite way.
data Gains { drift: F64, heading: F64, hitches: [F64; 3] }

// These are from a linear-quadratic regulator for a straight rig in reverse, with weights of 4 on
// drift, 50 on each angle and 1 on the wheel. They'd need working out again for other dimensions.
table gains(trailers: TrailerCount) -> Gains {
  1 => Gains { drift: 1.9, heading: -22.4, hitches: [21.9, 0.0, 0.0] }
  2 => Gains { drift: -1.9, heading: 29.4, hitches: [28.7, -48.9, 0.0] }
  3 => Gains { drift: 1.9, heading: -36.4, hitches: [34.2, -80.2, 97.3] }
}

fn Spotter.wheel_backward(self, current: Rig) -> Notch {
  last = current.trailers()
  (ideal, gain) = (@nearest(current, last), gains(last))
  var notches = F64(ideal.wheel)
    + gain.drift * ideal.rig.axles[last].local(current.axles[last].at).y
    + gain.heading * current.axles[last].angle_from(ideal.rig.axles[last])
  for trailer in 1..=last {
    extra = current.hitch_degrees(trailer) - ideal.rig.hitch_degrees(trailer)
    notches += gain.hitches[trailer - 1] * extra.to_radians()
  }

  nearest_notch(notches)
}

// Going forward, the trailers sort themselves out, so only the truck has to find the route.
fn Spotter.wheel_forward(self, current: Rig) -> Notch {
  ideal = @nearest(current, 0)
  (truck, on_route) = (current.axles[0], ideal.rig.axles[0])
  nearest_notch(
    F64(ideal.wheel) - 2.0 * on_route.local(truck.at).y - 18.0 * truck.angle_from(on_route)
  )
}

fn nearest_notch(notches: F64) -> Notch { notches.round().to_int_clamped(-full_lock, full_lock) }
