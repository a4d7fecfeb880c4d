// These tests open and close whole games, by the real main, on a simulated machine.
import server/scenarios { read_file, read_file_bytes, write_file }
import ./attempt { Attempt }
import ./best_runs { BestRuns }
import ./fixtures { parked }
import ./logbook { Logbook }
import ./main
import ./player { first_21 }
import ./terminal_player { OpenGame }

fn on_machine(scene: fn()) {
  run_as_written()
  scenarios.run(
    main.main,
    autostart: false,
    settings: ["HOME=home"],
    files: [("home/notes", "")],
    scene,
  )
}

const logbook_at_home = "home/.road-train-logbook"

test "a best run is saved the moment that it parks, in the home folder" with scenarios {
  on_machine(() => {
    first = OpenGame()
    first.press("\r")
    first.park_at_roadhouse(11)
    expect first.shows("New best") and not first.shows("Not saved")
    first.kill()

    second = OpenGame()
    expect second.runs() == ["Roadhouse ★★★ 0 shunts, 32.0 m"]
    expect read_file(logbook_at_home) is not none and not second.shows("can't be used")
    second.quit()
  })
}

test "a logbook that can't be used is named, and never written to" with scenarios {
  whole = Logbook { best: best_of(parked(0, beyond: 10)) }.encode()
  (contents, reason): (List<u8>, Str) = each(
    (copy "hello".bytes, "it isn't a whole logbook"),
    (copy whole[..whole.size / 2], "it isn't a whole logbook"),
    (logbook_with_only_the_first_21(), "it holds a drive that the rules don't allow"),
  )

  on_machine(() => {
    write_file("home/book", contents)
    game = OpenGame("--logbook home/book")
    expect game.shows("The logbook can't be used") and game.shows("home/book: {reason}")
    expect game.runs() == [] and game.shows("Space      stop")
    game.press("\r")
    game.park_at_roadhouse(9)
    expect game.shows("PARKED! ★★★") and game.shows("Not saved")
    game.quit()
    expect read_file_bytes("home/book") == contents and read_file(logbook_at_home) is none
  })
}

fn logbook_with_only_the_first_21() -> List<u8> {
  steps = first_21.flat_map(((wheel, count)) => {
    List.filled(count, "\{\"gear\":\"backward\",\"wheel\":{wheel}}")
  })

  concat([
    `{"best_runs":[{"depot":"Roadhouse","steps":[`,
    steps.join(","),
    `],"wheel":4,"has_taken_over":false,"has_used_spotter":false}]}`,
  ])
}

fn best_of(run: Attempt) -> BestRuns {
  var best = BestRuns.new()
  expect best.enter(run)
  best
}

test "two games share a logbook" with scenarios {
  on_machine(() => {
    (first, second) = (OpenGame(), OpenGame())
    first.press("\r")
    first.park_at_roadhouse(9)
    second.press("\r")
    second.park_at_roadhouse(11)
    expect second.shows("Best ★★★, 0 shunts, 30.0 m") and not second.shows("New best")

    second.press("\r")
    for (wheel, steps) in [(0, 200), (-5, 130)] { second.back(wheel, steps) }
    second.finish_with(6)
    first.quit()
    second.quit()

    third = OpenGame()
    expect third.runs() == ["Roadhouse ★★★ 0 shunts, 30.0 m", "Wool Shed ★★★ 0 shunts, 39.0 m"]
    third.quit()
  })
}

test "with no home folder the game still plays" with scenarios {
  run_as_written()
  scenarios.run(main.main, autostart: false, () => {
    game = OpenGame()
    expect game.shows("The logbook can't be used") and game.shows("HOME isn't set")
    game.quit()
  })
}
