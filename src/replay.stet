// Winds through an attempt's history, which it only reads.
import ./attempt { History }
import ./rig { TrailerCount }

pub data Replay { moment: Size, is_playing: Bool = false }

// Moves by some steps, and stops at either end.
pub fn Replay.wind(edit self, steps: Int, history: History) {
  claim @moment < history.size
  claim if 0 <= old @moment + steps < history.size { @moment == old @moment + steps }

  @moment = (@moment + steps).clamp(0, history.size - 1)
  @is_playing = false
}

// Plays or pauses. At the end, it plays from the start.
pub fn Replay.toggle(edit self, history: History) {
  if @moment == history.size - 1 { @moment = 0 }
  @is_playing = not @is_playing
}

pub fn Replay.advance(edit self, history: History) {
  @wind(1, history)
  @is_playing = @moment < history.size - 1
}

// A hitch within this many degrees of straight hasn't begun to fold.
const nearly_straight = 5.0

// Returns the moment from which a hitch did nothing but fold further, up to the end of the history.
pub fn fold_began(history: History, trailer: TrailerCount) -> Size {
  claim result < history.size
  claim every later in result + 1..history.size {
    bend(history, later, trailer) > bend(history, later - 1, trailer)
  }

  claim result == 0
    or bend(history, result, trailer) <= 5.0
    or not bend(history, result, trailer) > bend(history, result - 1, trailer)

  var moment: Size = history.size - 1
  while moment > 0 {
    now = bend(history, moment, trailer)
    if now <= nearly_straight or not now > bend(history, moment - 1, trailer) { break }
    moment -= 1
  }

  moment
}

fn bend(history: History, moment: Size, trailer: TrailerCount) -> F64 {
  history[moment].rig.hitch_degrees(trailer).abs()
}
