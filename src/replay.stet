// Winds through an attempt's history, which it only reads.
import ./attempt { History }
import ./rig { TrailerCount }

pub data Replay {
  moment: Size,
  is_playing: Bool = false,
  only_unit: Size? = none,  // Tracks cover each other, so one unit's can be shown alone.
}

// Goes from all tracks to each trailer's in turn, then the truck's, and back to all.
pub fn Replay.next_tracks(edit self, trailers: TrailerCount) {
  @only_unit = match @only_unit {
    none => 1
    some(0) => none
    some(unit) => (unit + 1) % (trailers + 1)
  }
}

// Moves by some steps, and stops at either end.
pub fn Replay.wind(edit self, steps: Int, history: History) {
  claim @moment < history.size
  claim if 0 <= old @moment + steps < history.size { @moment == old @moment + steps }

  @moment = (@moment + steps).clamp(0, history.size - 1)
  @is_playing = false
}

// Plays or pauses. At the end, it plays from the start.
pub fn Replay.toggle(edit self, history: History) {
  if @moment == history.size - 1 { @moment = 0 }
  @is_playing = not @is_playing
}

pub fn Replay.advance(edit self, history: History) {
  @wind(1, history)
  @is_playing = @moment < history.size - 1
}

// A hitch within this many degrees of straight hasn't begun to fold.
const nearly_straight = 5.0

pub data Origin { moment: Size, trailer: TrailerCount }

// Traces the jackknife that ends a history back to where it began. One hitch throws the next, so if
// the hitch in front was already folding by then, the trouble began with that one.
pub fn origin(history: History, jackknifed: TrailerCount) -> Origin {
  claim result.moment < history.size and result.trailer <= jackknifed

  var found = Origin {
    moment: fold_began(history, jackknifed, history.size - 1),
    trailer: jackknifed,
  }

  while TrailerCount.of(found.trailer - 1) is some(trailer) {
    moment = fold_began(history, trailer, found.moment)
    if moment == found.moment { break }
    found = Origin { moment, trailer }
  }

  found
}

// Returns the moment from which a hitch did nothing but fold further, until the moment `end`.
fn fold_began(history: History, trailer: TrailerCount, end: Size) -> Size {
  require end < history.size

  claim result <= end
  claim every later in result + 1..=end {
    bend(history, later, trailer) > bend(history, later - 1, trailer)
  }

  claim result == 0
    or bend(history, result, trailer) <= 5.0
    or not bend(history, result, trailer) > bend(history, result - 1, trailer)

  var moment = end
  while moment > 0 {
    now = bend(history, moment, trailer)
    if now <= nearly_straight or not now > bend(history, moment - 1, trailer) { break }
    moment -= 1
  }

  moment
}

fn bend(history: History, moment: Size, trailer: TrailerCount) -> F64 {
  history[moment].rig.hitch_degrees(trailer).abs()
}
