// The map on a terminal with no colors, where only what's solid has blocks and the bay is dotted.
import server/scenarios
import ./app
import ./depots
import ./fixtures { HeadStart }
import ./geometry
import ./keyboard { Player, down, up }
import ./map
import ./player { Game }
import ./remarks
import ./showing { Showing }
import ./sight
import ./terminal_player { OpenGame, game_about_to_park, on_machine }

// Returns part of the map as it looks with no colors, with a # for each cell that's inverted.
fn OpenGame.patch(self, left: Size, top: Size, columns: Size, rows: Size) -> List<Text> {
  sight.cells(@frame())[top..top + rows].map(line => {
    line[left..left + columns]
      .map(cell => if cell.style.reverse { "#" } else { "{cell.char}" })
      .join("")
  })
}

// Expects the map to be true without colors, in the overview and the close-up, and in the replay
// with its tracks and the angles.
fn Game.expect_dotted_bay(edit self) {
  @app.display.has_colors = false
  (place, current) = (copy @app.attempt.depot, copy @app.attempt.rig())
  for keys in ["", "z", "rg", "z"] {
    @press(keys)
    screen = @frame()
    camera = if @app.display.is_zoomed {
      showing = Showing(@app)
      remark = remarks.on_moment(showing, @app.verdict)
      map.close_up(showing, remark.mark, screen.columns, screen.rows - 5)
    } else {
      @overview(place)
    }

    expect sight.misdrawn_without_colors(@map(), camera, current, place) == []
  }
}

type AnyColumns = Int where 20 <= it <= 160
type AnyRows = Int where 8 <= it <= 50

test "with no colors a bay is dotted to its edges, and its mouth is open" with scenarios {
  on_machine(settings: ["NO_COLOR=1"], () => {
    game = OpenGame()
    game.press("{down.repeat(6)}\r")
    expect game.patch(14, 13, 9, 3) == [".........", "...BAY...", "........."]
    game.press("m{up.repeat(5)}\r")
    expect game.patch(21, 8, 6, 3) == ["      ", ".....⠄", "......"]
    expect game.map().contains(".BAY.")
    game.quit()
  })
}

test "with no colors a parked rig stands out from the bay on both sides" with scenarios {
  on_machine(settings: ["NO_COLOR=1", "HOME=home"], () => {
    game = game_about_to_park(6, 0)
    game.press("\x1b")
    expect game.shows("PARKED!") and game.patch(7, 13, 4, 3) == ["▁▁▁▁", "####", "...."]
    game.quit()
  })
}

test "the labels can be read on a terminal with no colors" with scenarios {
  on_machine(settings: ["NO_COLOR=1"], () => {
    var game = OpenGame()
    game.press("{down.repeat(5)}\rg")
    expect game.map().count(" 0° ") == 1 and game.map().count(" 1°R ") == 2
    game.back_and_stop(2, 50)
    expect [" 23°R ", " 12°L ", " 9°R "].all(label => game.map().contains(label))
    expect ["38;", "96m"].all(color => not game.process.terminal_output().contains(color))
    game.quit()
  })
}

test "the south edge of the Roadhouse's bay has a character, with colors or without" {
  var game = Game.new()
  game.app.display.has_colors = each(true, false)
  (column, row) =
    game.overview(depots.all[0]).cell_at(geometry.point(6.0, 8.0)) else panic("it's out of view")
  lines = game.frame().text().lines()[1..].map(line => line.char_list())
  expect lines[row - 1][column] != ' ' or lines[row][column] != ' '
}

test "with no colors the bay is dotted and only what's solid has blocks, at any size" (
  job: app.Job,
  size: (AnyColumns, AnyRows),
  short_of_bay: HeadStart,
) {
  set_time_limit(120s)
  var game = Game.at_job(job, size.0, size.1)
  fixtures.back_in(edit game.app.attempt, depots.all[job].route().size - 1 - short_of_bay)
  game.expect_dotted_bay()
}

test "with no colors a row may end in a blank, and the rig's side may run through a sample" {
  (columns, rows, steps) = each((20, 13, 378), (94, 27, 390))
  var game = Game.at_job(1, columns, rows)
  fixtures.back_in(edit game.app.attempt, steps)
  game.expect_dotted_bay()
}

test "with no colors the dock isn't dotted in a cell that it shares with a sliver of the rig" {
  var game = Game.at_job(4, 24, 11)
  fixtures.back_in(edit game.app.attempt, 476)
  game.expect_dotted_bay()
}

test "with no colors every bay is dotted at 80 by 24, whether it's empty or the rig is in it" {
  job = each(0..depots.all.size)
  var game = Game.at_job(job)
  if each(false, true) { game.app.attempt = fixtures.parked(job) }
  game.expect_dotted_bay()
}
