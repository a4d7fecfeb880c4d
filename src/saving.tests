// Best runs are saved as they park, and a logbook that can't be used is left alone. These tests
// open and close whole games.
import io
import server/scenarios {
  becomes_true, main_host, power_loss, read_file, read_file_bytes, write_file,
}
import ./fixtures { logbook_with, parked }
import ./keyboard { Player, end, first_21 }
import ./terminal_player {
  OpenGame, game_about_to_park, logbook_at_home, on_machine, runs_in_next_game, saved_steps,
}

fn logbook_with_only_the_first_21() -> List<u8> {
  steps = first_21.flat_map(((wheel, count)) => {
    List.filled(count, "\{\"gear\":\"backward\",\"wheel\":{wheel}}")
  })

  concat([
    `{"best_runs":[{"depot":"Roadhouse","steps":[`,
    steps.join(","),
    `],"wheel":4,"has_taken_over":false,"has_used_spotter":false}]}`,
  ])
}

test "a best run is saved the moment that it parks, in the home folder" with scenarios {
  on_machine(() => {
    var first = OpenGame()
    first.press("\r")
    first.park_at_roadhouse(11)
    expect first.shows("New best") and not first.shows("Not saved")
    first.kill()

    second = OpenGame()
    expect second.runs() == ["Roadhouse ★★★ 0 shunts, 32.0 m"]
    expect read_file(logbook_at_home) is not none and not second.shows("can't be used")
    second.quit()
  })
}

test "a logbook that can't be used is named, and never written to" with scenarios {
  whole = logbook_with([parked(0, beyond: 10)]).encode()
  (contents, reason): (List<u8>, Str) = each(
    (copy "hello".bytes, "it isn't a whole logbook"),
    (copy whole[..whole.size / 2], "it isn't a whole logbook"),
    (logbook_with_only_the_first_21(), "it holds a drive that the rules don't allow"),
  )

  on_machine(() => {
    write_file("home/book", contents)
    var game = OpenGame("--logbook home/book")
    expect game.shows("The logbook can't be used") and game.shows("home/book: {reason}")
    expect game.runs() == [] and game.shows("Space      stop")
    game.press("\r")
    game.park_at_roadhouse(9)
    expect game.shows("PARKED! ★★★") and game.shows("Not saved")
    game.quit()
    expect game.process.stderr().contains("road-train: Not saved: home/book: {reason}")
    expect read_file_bytes("home/book") == contents and read_file(logbook_at_home) is none
  })
}

test "with no home folder the game still plays" with scenarios {
  on_machine(settings: [], () => {
    game = OpenGame()
    expect game.shows("The logbook can't be used") and game.shows("HOME isn't set")
    game.quit()
  })
}

test "a run that had no folder to go in still counts, and is saved at the quit" with scenarios {
  on_machine(() => {
    var game = OpenGame("--logbook later/book")
    game.press("\r")
    game.park_at_roadhouse(9)
    expect game.shows("Not saved") and game.shows("New best")
    game.press("m")
    expect game.runs() == ["Roadhouse ★★★ 0 shunts, 30.0 m"]
    game.press("b{end}")
    expect game.shows("BEST RUN 30.0 m of 30.0 m") and not game.shows("Not saved")
    expect not main_host().run_function(() => io.exists("later"))

    write_file("later/notes", "")
    game.quit()
    expect not game.process.stderr().contains("Not saved")
    expect runs_in_next_game("--logbook later/book") == ["Roadhouse ★★★ 0 shunts, 30.0 m"]
  })
}

test "whatever fails during a save, a saved run is lost only to a better one" with scenarios {
  set_time_limit(120s)
  on_machine(has_faults: true, () => {
    game = game_about_to_park(0, -10)
    was_told_saved = simulate(() => {
      game.process.type_text("\x1b")
      is_saved = becomes_true(1m, () => game.shows("PARKED!")) and not game.shows("Not saved")
      game.process.type_text("q")
      _ = game.process.wait_for_exit(1m)
      is_saved
    })

    power_loss()
    expect saved_steps("The Bore") == 710
    expect saved_steps("Roadhouse") == 300
      or (saved_steps("Roadhouse") == 310 and not was_told_saved)
  })
}
