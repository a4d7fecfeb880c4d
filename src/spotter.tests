import ./app { Job }
import ./attempt { Attempt }
import ./depots
import ./fixtures { HeadStart, back_in, drive, pose, yard }

// How someone does what the spotter calls.
data Driver {
  pace: Int,                   // They listen again after this many steps.
  forward_pace: Int? = none,   // The same going forward, if it differs.
  turns_slowly: Bool = false,  // They turn the wheel by only a notch for each step.
  delay: Duration = 0s,        // They act on a call this long after they hear it.
}

fn Driver.pace_in(self, gear: Gear) -> Int {
  if gear is :forward { @forward_pace else @pace } else { @pace }
}

// Obeys until the attempt has ended or the spotter gives up. Returns the calls that were acted on.
fn obey(edit attempt: Attempt, driver: Driver) -> List<Call> {
  spotter = Spotter.new(attempt.depot)
  var unheeded = Deque<Call>(), calls = List<Call>()
  while attempt.status() is :driving and attempt.now() < 3000 {
    unheeded.push_back(spotter.call(attempt.rig(), attempt.depot, attempt.pulled()))
    engaged = attempt.gear else :forward
    calls_behind = steps_per_second(engaged) * driver.delay.ms() / 1000 / driver.pace_in(engaged)
    while unheeded.size > 1 + calls_behind { _ = unheeded.pop_front() }

    calls.push(unheeded[0])
    match unheeded[0] {
      :stop => attempt.shift(none)
      :give_up => break
      :roll(gear, wanted) => for _ in 0..driver.pace_in(gear) {
        wheel = if driver.turns_slowly {
          attempt.wheel + (wanted - attempt.wheel).sign()
        } else {
          wanted
        }

        drive(edit attempt, gear, wheel, 1)
      }
    }
  }

  calls
}

type ShortOfBay = Int where 30 <= it <= 300
type Pace = Int where 1 <= it <= 10

// Goes wrong until it's too late to back in, and then obeys the spotter.
fn expect_rescue(job: Job, short_of_bay: ShortOfBay, wrong_wheel: Notch, pace: Pace) {
  place = depots.all[job]
  spotter = Spotter.new(place)
  var attempt = Attempt.new(place)
  back_in(edit attempt, spotter.route.size - short_of_bay)
  while spotter.call(attempt.rig(), place, 0) is :roll(:backward, _) {
    drive(edit attempt, :backward, wrong_wheel, 5)
    if attempt.status() is not :driving { return }
  }

  calls = obey(edit attempt, Driver { pace })
  var gears = calls.filter_map(call => if call is :roll(gear, _) { gear } else { none })
  gears.dedup()
  expect gears.count(gear => gear is :forward) <= 2
  expect attempt.status() is :parked or calls.last() == :give_up
}

type Meters = Int where 1 <= it <= 12
type Mistake = (Gear, Notch, Meters)

// Makes the mistakes, and stops short of any crash.
fn gone_wrong(job: Job, head_start: HeadStart, mistakes: [Mistake]) -> Attempt {
  var attempt = Attempt.new(depots.all[job])
  back_in(edit attempt, head_start)
  for (gear, wheel, meters) in mistakes { drive(edit attempt, gear, wheel, meters * 10) }
  if attempt.status() is :crashed(_) { attempt.take_over(attempt.now() - 1) }
  attempt
}

const once_a_second = Driver { pace: 10, forward_pace: 25 }

// Obeys, and returns whether that parked. If not, the spotter has to have given up.
fn is_rescued(take attempt: Attempt, driver: Driver) -> Bool {
  calls = obey(edit attempt, driver)
  expect attempt.status() is :parked or (attempt.status() is :driving and calls.last() == :give_up)
  attempt.status() is :parked
}

test "every depot can be parked with no shunt, by a driver who is up to a second slow" {
  var attempt = Attempt.new(depots.all[each(0..depots.all.size)])
  _ = obey(edit attempt, Driver { pace: each(4, 7, 10), turns_slowly: true })
  expect attempt.status() is :parked and attempt.shunts() == 0
}

test "every depot can still be parked after a bad start" {
  var attempt = Attempt.new(depots.all[each(0..depots.all.size)])
  drive(edit attempt, :backward, each(-2, 2), 60)
  _ = obey(edit attempt, Driver { pace: 5, turns_slowly: true })
  expect attempt.status() is :parked
}

test "a road train that's too bent to save is pulled forward first" {
  var attempt = Attempt.new(yard(3))
  drive(edit attempt, :backward, 2, 80)
  _ = obey(edit attempt, Driver { pace: 5, turns_slowly: true })
  expect attempt.status() is :parked and attempt.shunts() == 1
}

test "the spotter gives up on a rig that has no way in and no room" {
  place = yard(3)
  expect Spotter.new(place).call(Rig.straight(3, pose(3.0, 19.0, 90.0)), place, 0) is :give_up
}

test "the spotter doesn't call a bent rig back into a jackknife" {
  (job, head_start, wheel, steps) = each((0, 22, 3, 60), (2, 46, 6, 40), (5, 337, 4, 40))
  var attempt = Attempt.new(depots.all[job])
  back_in(edit attempt, head_start)
  drive(edit attempt, :backward, wheel, steps)
  _ = obey(edit attempt, Driver { pace: 10 })
  expect attempt.status() == :parked
}

test "a move can be held just if a meter of it does no harm" {
  (tail, is_safe) = each((0.95, false), (1.05, true))
  expect can_hold(Rig.straight(3, pose(tail, 25.0)), yard(3), :backward, 0, 10) == is_safe
  expect can_hold(Rig.straight(3, pose(tail, 25.0)), yard(3), :forward, 0, 10)
}

test "the spotter doesn't send a rig back and forth over the same ground forever" {
  (job, head_start, gear, wheel, steps, pace) = each(
    (1, 248, Gear.backward, -4, 70, 5),
    (2, 412, Gear.backward, 6, 60, 2),
    (5, 408, Gear.forward, -6, 70, 8),
  )

  var attempt = Attempt.new(depots.all[job])
  back_in(edit attempt, head_start)
  drive(edit attempt, gear, wheel, steps)
  _ = obey(edit attempt, Driver { pace })
  expect attempt.status() == :parked
}

test "at any steady pace, two pulls forward are enough to park, or else the spotter gives up" (
  job: Job,
  short_of_bay: ShortOfBay,
  wrong_wheel: Notch,
  pace: Pace,
) {
  expect_rescue(job, short_of_bay, wrong_wheel, pace)
}

test "a driver who obeys at every step is rescued too" {
  expect_rescue(2, 251, 2, 1)
  expect_rescue(5, 247, -1, 1)
  expect_rescue(0, 287, -1, 1)
}

test "a rig that has pulled straight up to the fence is called back" {
  var attempt = Attempt.new(depots.all[each(0, 3, 5)])
  drive(edit attempt, :forward, 0, 1000)
  attempt.take_over(attempt.now() - 1)
  calls = obey(edit attempt, Driver { pace: 5 })
  expect calls[0] is :roll(:backward, _) and attempt.status() is :parked
}

test "a rig that's pulled forward to the fence and can't get in isn't sent back and forth there" {
  var attempt = Attempt.new(depots.all[6])
  back_in(edit attempt, 34)
  drive(edit attempt, :forward, -5, 20)
  drive(edit attempt, :forward, -4, 60)
  calls = obey(edit attempt, Driver { pace: 10 })
  expect attempt.status() is :parked or calls.last() == :give_up
}

test "after any mistakes, a driver who obeys once a second parks or is told to give up" (
  job: Job,
  head_start: HeadStart,
  mistakes: [Mistake; 3],
) {
  set_time_limit(120s)
  _ = is_rescued(gone_wrong(job, head_start, mistakes), once_a_second)
}

test "the spotter doesn't give up on a tight turn that has room to recover" {
  (job, head_start, mistakes): (Job, HeadStart, List<Mistake>) = each(
    (0, 0, [(:backward, 0, 6), (:backward, 4, 4), (:backward, -4, 11)]),
    (4, 39, [(:forward, 3, 5), (:forward, 4, 12)]),
    (5, 208, [(:forward, -8, 9)]),
    (6, 409, [(:forward, -5, 9)]),
  )

  expect is_rescued(gone_wrong(job, head_start, mistakes), once_a_second)
}

test "the spotter steers off his route to miss an obstacle, if the rig can then back in" {
  (job, head_start, mistakes): (Job, HeadStart, List<Mistake>) = each(
    (1, 303, [(:forward, 7, 10)]),
    (5, 110, [(:forward, 7, 3), (:forward, 8, 5)]),
    (6, 233, [(:forward, 7, 10)]),
  )

  expect is_rescued(gone_wrong(job, head_start, mistakes), once_a_second)
}

test "a quick driver isn't called back into a fold that only a forbidden wheel gets out of" {
  var attempt = gone_wrong(4, 0, [(:forward, -3, 1), (:backward, 0, 2), (:forward, 7, 12)])
  _ = obey(edit attempt, Driver { pace: 3, forward_pace: 7 })
  expect attempt.status() is :parked
}

test "a driver who watches all the time, and acts 0.4 s late, comes through a long turn" {
  _ = is_rescued(gone_wrong(4, 0, [(:forward, 4, 5), (:forward, 5, 9)]), Driver {
    pace: 1,
    delay: 400ms,
  })
}
