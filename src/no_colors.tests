// The map on a terminal with no colors, where only what's solid has blocks and the bay is dotted.
import server/scenarios
import ./keyboard { Player, down, up }
import ./sight
import ./terminal_player { OpenGame, game_about_to_park, on_machine }

// Returns part of the map as it looks with no colors, with a # for each cell that's inverted.
fn OpenGame.patch(self, left: Size, top: Size, columns: Size, rows: Size) -> List<Text> {
  sight.cells(@frame())[top..top + rows].map(line => {
    line[left..left + columns]
      .map(cell => if cell.style.reverse { "#" } else { "{cell.char}" })
      .join("")
  })
}

test "with no colors a bay is dotted to its edges, and its mouth is open" with scenarios {
  on_machine(settings: ["NO_COLOR=1"], () => {
    game = OpenGame()
    game.press("{down.repeat(6)}\r")
    expect game.patch(14, 13, 9, 3) == [".........", "...BAY...", "........."]
    game.press("m{up.repeat(5)}\r")
    expect game.patch(21, 8, 6, 3) == ["      ", ".....⠄", "......"]
    expect game.map().contains(".BAY.")
    game.quit()
  })
}

test "with no colors a parked rig stands out from the bay on both sides" with scenarios {
  on_machine(settings: ["NO_COLOR=1", "HOME=home"], () => {
    game = game_about_to_park(6, 0)
    game.press("\x1b")
    expect game.shows("PARKED!") and game.patch(7, 13, 4, 3) == ["▁▁▁▁", "####", "...."]
    game.quit()
  })
}

test "the labels can be read on a terminal with no colors" with scenarios {
  on_machine(settings: ["NO_COLOR=1"], () => {
    var game = OpenGame()
    game.press("{down.repeat(5)}\rg")
    expect game.map().count(" 0° ") == 1 and game.map().count(" 1°R ") == 2
    game.back_and_stop(2, 50)
    expect [" 23°R ", " 12°L ", " 9°R "].all(label => game.map().contains(label))
    expect ["38;", "96m"].all(color => not game.process.terminal_output().contains(color))
    game.quit()
  })
}
