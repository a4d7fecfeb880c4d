// The map on a terminal with 256 colors or 16.
import ./app
import ./fixtures { Steps, drive }
import ./keyboard { down, home, left }
import ./paint { Paint }
import ./player { Game }
import ./rig { Notch }
import ./sight

type Columns = Int where 80 <= it <= 130
type Rows = Int where 24 <= it <= 40

test "the third trailer's tracks show on a terminal with 16 colors" {
  var game = Game.at_job(6)
  game.press(down)
  game.wait(60)
  game.press("rttt{home}")
  tracks = game.map().flat_map(row => row).filter(cell => {
    cell.char is '⠁'..='⣿' and cell.style.background == Paint.dirt.rgb.color()
  })

  expect tracks.size > 0
  for cell in tracks {
    expect sight.swatch(cell.style.color, :ansi16) != sight.swatch(cell.style.background, :ansi16)
  }
}

test "whatever the map shows in true color, it shows on a terminal with 256 colors or 16" (
  job: app.Job,
  size: (Columns, Rows),
  wheel: Notch,
  steps: Steps,
) {
  var game = Game.at_job(job, size.0, size.1)
  drive(edit game.app.attempt, :backward, wheel, steps)

  // With the spotter, in the close-up, and in the replay with each unit's tracks.
  for keys in ["h", "z", "r{left}{left}", "t", "t", "t", "t", "z"] {
    game.press(keys)
    expect sight.lost_with_fewer_colors(game.map()) == []
  }
}
