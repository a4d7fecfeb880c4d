// One try at a depot: the controls, and every moment that the rig has been through.
import ./depot { Depot }
import ./judge { Crash }
import ./rig { Gear, Notch, Rig, full_lock }
import ./score { Score, Stars }

// The rig at one moment, and how the step before it was driven. The first moment has no gear.
pub data Snapshot { rig: Rig, wheel: Notch, gear: Gear? }

pub type History = List<Snapshot> where it.size >= 1

spec fn follows(earlier: Snapshot, later: Snapshot) -> Bool {
  later.gear is some(gear) and identical(later.rig, earlier.rig.rolled(gear, later.wheel))
}

pub type Status = driving | crashed(Crash) | parked

pub type Attempt {
  pub readonly depot: Depot,
  pub readonly history: History,
  pub readonly wheel: Notch = 0,
  pub readonly gear: Gear? = none,  // This is none while the rig is stopped.
  pub readonly has_taken_over: Bool = false,
  pub readonly has_used_spotter: Bool = false,
}
  // A rig never drives on from a crash.
  claim every moment in 0..@history.size - 1 { judge.is_unharmed(@history[moment].rig, @depot) }

  // The history is one unbroken drive from the depot's start, however often it was taken over, and
  // each moment has the wheel and the gear that brought the rig there.
  claim identical(@history[0].rig, @depot.start())
  claim @history[0].wheel == 0 and @history[0].gear is none
  claim every moment in 1..@history.size { follows(@history[moment - 1], @history[moment]) }

pub fn Attempt.new(take depot: Depot) -> Attempt {
  history: History = [Snapshot { rig: depot.start(), wheel: 0, gear: none }]
  Attempt { depot, history }
}

pub fn Attempt.now(self) -> Size { @history.size - 1 }

pub fn Attempt.rig(self) -> read Rig { @history[@now()].rig }

pub fn Attempt.status(self) -> Status {
  claim (result is :crashed(_)) == not judge.is_unharmed(@rig(), @depot)
  claim (result is :parked)
    == (@gear is none
      and judge.is_backed_in(@rig(), @depot.bay)
      and every snapshot in @history { judge.is_unharmed(snapshot.rig, @depot) })

  if judge.crash(@rig(), @depot) is some(crash) { return :crashed(crash) }
  if @gear is none and judge.miss(@rig(), @depot.bay) is none { :parked } else { :driving }
}

// Turns the wheel, which stops at full lock. Left is positive.
pub fn Attempt.steer(edit self, notches: Notch) {
  @wheel = (@wheel + notches).clamp(-full_lock, full_lock)
}

// Starts the rig, or stops it if `gear` is none. An attempt that has ended stays as it is.
pub fn Attempt.shift(edit self, gear: Gear?) {
  if @status() is :driving { @gear = gear }
}

// Rolls one step, if the rig is in gear.
pub fn Attempt.roll(edit self) {
  claim if old @gear is some(gear) and judge.is_unharmed((old self).rig(), @depot) {
    @history.size == (old @history).size + 1
      and identical(@rig(), (old self).rig().rolled(gear, @wheel))
      and @history[@now()].wheel == old @wheel
      and @history[@now()].gear == gear
  } else {
    @history.size == (old @history).size
  }

  // What has happened is never rewritten.
  claim identical(@history[..(old @history).size], (old @history)[..])

  gear = @gear else return
  if @status() is :crashed(_) { return }
  @history.push(Snapshot { rig: @rig().rolled(gear, @wheel), wheel: @wheel, gear })
}

// Goes back to an earlier moment, with the rig stopped, and forgets what came after it.
pub fn Attempt.take_over(edit self, moment: Size) {
  require moment < @history.size

  claim identical(@history[..], (old @history)[..moment + 1])
  claim @wheel == (old @history)[moment].wheel and @gear is none
  claim judge.is_unharmed(@rig(), @depot) or moment == (old self).now()

  if moment < @now() { @has_taken_over = true }
  @history.truncate(moment + 1)
  @wheel = @history[moment].wheel
  @gear = none
}

pub fn Attempt.use_spotter(edit self) { @has_used_spotter = true }

// A star for parking, another if there was no spotter, and another if there was no takeover.
pub fn Attempt.stars(self) -> Stars {
  claim (result > 0) == (@status() is :parked)

  if @status() is not :parked { return 0 }
  3 - Int(@has_used_spotter) - Int(@has_taken_over)
}

pub fn Attempt.score(self) -> Score { Score { stars: @stars(), shunts: @shunts(), steps: @now() } }

// Counts the times that the driver has pulled forward.
pub fn Attempt.shunts(self) -> Size {
  var count: Size = 0
  for moment in 1..@history.size {
    if @history[moment].gear == :forward and @history[moment - 1].gear != :forward { count += 1 }
  }

  count
}

// Counts the steps that the rig has gone forward since it last backed.
pub fn Attempt.pulled(self) -> Size {
  var moment = @now()
  while moment > 0 and @history[moment].gear == :forward { moment -= 1 }
  @now() - moment
}

pub data Step { gear: Gear, wheel: Notch }

// What the driver did, which is all that's saved of an attempt. The rest follows by the rules.
pub data Recording {
  depot: Text,
  steps: List<Step>,
  wheel: Notch,
  has_taken_over: Bool,
  has_used_spotter: Bool,
}

pub spec fn is_recording_of(recording: Recording, attempt: Attempt) -> Bool {
  recording.depot == attempt.depot.name
    and recording.wheel == attempt.wheel
    and recording.has_taken_over == attempt.has_taken_over
    and recording.has_used_spotter == attempt.has_used_spotter
    and recording.steps.size == attempt.history.size - 1
    and every moment in 1..attempt.history.size {
      attempt.history[moment].gear == recording.steps[moment - 1].gear
        and attempt.history[moment].wheel == recording.steps[moment - 1].wheel
    }
}

pub fn Attempt.recording(self) -> Recording {
  claim is_recording_of(result, self)

  steps = @history[1..].map(snapshot => Step {
    gear: snapshot.gear else panic("only the first moment has no gear"),
    wheel: snapshot.wheel,
  })

  Recording {
    depot: @depot.name,
    steps,
    wheel: @wheel,
    has_taken_over: @has_taken_over,
    has_used_spotter: @has_used_spotter,
  }
}

// Drives a recording again, or returns none if it drives on from a crash. The rig is left in gear,
// so it hasn't parked until it's stopped.
pub fn Attempt.redriven(take depot: Depot, recording: Recording) -> Attempt? {
  // Whatever attempt was recorded comes back, with every moment as it was, and no star regained.
  claim every original: Attempt {
    if is_recording_of(recording, original) and identical(original.depot, old depot) {
      result is some(again)
        and identical(again.depot, original.depot)
        and identical(again.history, original.history)
        and again.wheel == original.wheel
        and again.has_taken_over == original.has_taken_over
        and again.has_used_spotter == original.has_used_spotter
    }
  }

  var attempt = Attempt.new(depot)
  for moment, step in recording.steps {
    invariant every original: Attempt {
      if is_recording_of(recording, original) and identical(original.depot, old depot) {
        identical(attempt.history[..], original.history[..moment + 1])
      }
    }

    (attempt.gear, attempt.wheel) = (step.gear, step.wheel)
    attempt.roll()
    if attempt.now() == moment { return none }
  }

  attempt.wheel = recording.wheel
  attempt.has_taken_over = recording.has_taken_over
  attempt.has_used_spotter = recording.has_used_spotter
  attempt
}
