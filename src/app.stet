// The state of the game, apart from the screen.
import ./attempt { Attempt }
import ./depots

pub type App { pub attempt: Attempt }

pub fn App.new() -> App { App { attempt: Attempt.new(depots.all[0]) } }
