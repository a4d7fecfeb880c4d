// These tests open and close whole games, by the real main, on a simulated machine.
import io
import sim
import server/scenarios {
  becomes_true, main_host, power_loss, read_file, read_file_bytes, run_command, wait, write_file,
}
import ./fixtures { logbook_with, parked }
import ./keyboard { Player, down, end, first_21, home, keys_to_roll, up }
import ./logbook
import ./sight
import ./terminal_player { OpenGame, on_machine }

const logbook_at_home = "home/.road-train-logbook"

test "a best run is saved the moment that it parks, in the home folder" with scenarios {
  on_machine(() => {
    var first = OpenGame()
    first.press("\r")
    first.park_at_roadhouse(11)
    expect first.shows("New best") and not first.shows("Not saved")
    first.kill()

    second = OpenGame()
    expect second.runs() == ["Roadhouse ★★★ 0 shunts, 32.0 m"]
    expect read_file(logbook_at_home) is not none and not second.shows("can't be used")
    second.quit()
  })
}

test "a logbook that can't be used is named, and never written to" with scenarios {
  whole = logbook_with([parked(0, beyond: 10)]).encode()
  (contents, reason): (List<u8>, Str) = each(
    (copy "hello".bytes, "it isn't a whole logbook"),
    (copy whole[..whole.size / 2], "it isn't a whole logbook"),
    (logbook_with_only_the_first_21(), "it holds a drive that the rules don't allow"),
  )

  on_machine(() => {
    write_file("home/book", contents)
    var game = OpenGame("--logbook home/book")
    expect game.shows("The logbook can't be used") and game.shows("home/book: {reason}")
    expect game.runs() == [] and game.shows("Space      stop")
    game.press("\r")
    game.park_at_roadhouse(9)
    expect game.shows("PARKED! ★★★") and game.shows("Not saved")
    game.quit()
    expect game.process.stderr().contains("road-train: Not saved: home/book: {reason}")
    expect read_file_bytes("home/book") == contents and read_file(logbook_at_home) is none
  })
}

fn logbook_with_only_the_first_21() -> List<u8> {
  steps = first_21.flat_map(((wheel, count)) => {
    List.filled(count, "\{\"gear\":\"backward\",\"wheel\":{wheel}}")
  })

  concat([
    `{"best_runs":[{"depot":"Roadhouse","steps":[`,
    steps.join(","),
    `],"wheel":4,"has_taken_over":false,"has_used_spotter":false}]}`,
  ])
}

test "two games share a logbook" with scenarios {
  on_machine(() => {
    var first = OpenGame(), second = OpenGame()
    first.press("\r")
    first.park_at_roadhouse(9)
    second.press("\r")
    second.park_at_roadhouse(11)
    expect second.shows("Best ★★★, 0 shunts, 30.0 m") and not second.shows("New best")

    second.press("\r")
    second.back_along([(0, 200), (-5, 130)])
    second.finish_with(6)
    first.quit()
    second.quit()

    third = OpenGame()
    expect third.runs() == ["Roadhouse ★★★ 0 shunts, 30.0 m", "Wool Shed ★★★ 0 shunts, 39.0 m"]
    third.quit()
  })
}

test "with no home folder the game still plays" with scenarios {
  on_machine(settings: [], () => {
    game = OpenGame()
    expect game.shows("The logbook can't be used") and game.shows("HOME isn't set")
    game.quit()
  })
}

test "a run that had no folder to go in still counts, and is saved at the quit" with scenarios {
  on_machine(() => {
    var game = OpenGame("--logbook later/book")
    game.press("\r")
    game.park_at_roadhouse(9)
    expect game.shows("Not saved") and game.shows("New best")
    game.press("m")
    expect game.runs() == ["Roadhouse ★★★ 0 shunts, 30.0 m"]
    game.press("b{end}")
    expect game.shows("BEST RUN 30.0 m of 30.0 m") and not game.shows("Not saved")
    expect not main_host().run_function(() => io.exists("later"))

    write_file("later/notes", "")
    game.quit()
    expect not game.process.stderr().contains("Not saved")
    expect runs_in_next_game("--logbook later/book") == ["Roadhouse ★★★ 0 shunts, 30.0 m"]
  })
}

fn runs_in_next_game(arguments: Str = "") -> List<Text> {
  game = OpenGame(arguments)
  runs = game.runs()
  game.kill()
  runs
}

test "a drive waits for the next game, without its spotter or the spotter's star" with scenarios {
  on_machine(() => {
    var first = OpenGame()
    expect not first.shows("waiting")
    first.press("\rh")
    first.back_along(first_21)
    first.quit()

    var second = OpenGame()
    expect second.shows("> 1. Roadhouse") and second.shows("A drive is waiting at Roadhouse")
    second.press("\x1b")
    wait(1s)
    expect second.shows("21.0 m   0 shunts     STOPPED") and second.shows("Wheel 20°L")
    expect not second.shows("Spotter:")
    second.press("r{home}")
    expect second.shows("REPLAY  0.0 m of 21.0 m")
    second.press("rm")
    expect not second.shows("waiting")
    second.press("m")
    second.finish_with(9)
    expect second.shows("PARKED! ★★☆")
    second.quit()

    third = OpenGame()
    expect not third.shows("waiting") and third.runs() == ["Roadhouse ★★☆ 0 shunts, 30.0 m"]
    third.quit()
  })
}

// Returns the lines of the map.
fn OpenGame.map(self) -> Text { @screen().lines()[1..20].join("\n") }

test "the angles are off in the next game, and leave no trace in the logbook" with scenarios {
  on_machine(() => {
    var first = OpenGame()
    first.press("\rgnmg{down}\r")
    expect first.map().contains("2°R")
    first.back_and_stop(0, 10)
    first.quit()
    saved_with_angles = read_file(logbook_at_home)

    second = OpenGame()
    expect second.shows("A drive is waiting at Wool Shed")
    second.press("\x1b")
    expect second.shows(" 1.0 m ") and not second.map().contains("°")
    second.quit()
    expect read_file(logbook_at_home) == saved_with_angles
  })
}

test "the labels can be read on a terminal with no colors" with scenarios {
  on_machine(settings: ["NO_COLOR=1"], () => {
    var game = OpenGame()
    game.press("{down.repeat(5)}\rg")
    expect game.map().count(" 0° ") == 1 and game.map().count(" 1°R ") == 2
    game.back_and_stop(2, 50)
    expect [" 23°R ", " 12°L ", " 9°R "].all(label => game.map().contains(label))
    expect ["38;", "96m"].all(color => not game.process.terminal_output().contains(color))
    game.quit()
  })
}

// Returns part of the map as it looks with no colors, with a # for each cell that's inverted.
fn OpenGame.patch(self, left: Size, top: Size, columns: Size, rows: Size) -> List<Text> {
  sight.cells(@frame())[top..top + rows].map(line => {
    line[left..left + columns]
      .map(cell => if cell.style.reverse { "#" } else { "{cell.char}" })
      .join("")
  })
}

test "with no colors a bay is dotted to its edges, and its mouth is open" with scenarios {
  on_machine(settings: ["NO_COLOR=1"], () => {
    game = OpenGame()
    game.press("{down.repeat(6)}\r")
    expect game.patch(14, 13, 9, 3) == [".........", "...BAY...", "........."]
    game.press("m{up.repeat(5)}\r")
    expect game.patch(21, 8, 6, 3) == ["      ", ".....⠄", "......"]
    expect game.map().contains(".BAY.")
    game.quit()
  })
}

test "with no colors a parked rig stands out from the bay on both sides" with scenarios {
  on_machine(settings: ["NO_COLOR=1", "HOME=home"], () => {
    game = game_about_to_park(6, 0)
    game.press("\x1b")
    expect game.shows("PARKED!") and game.patch(7, 13, 4, 3) == ["▁▁▁▁", "####", "...."]
    game.quit()
  })
}

// Backs 1 m at Two Up, and then turns the wheel.
fn game_at_two_up() -> OpenGame {
  var game = OpenGame()
  game.press("{down.repeat(3)}\r")
  game.back_and_stop(0, 10)
  game.press("dd")
  game
}

fn expect_waiting_at_two_up() {
  game = OpenGame()
  expect game.shows("> 4. Two Up") and game.shows("A drive is waiting at Two Up")
  game.press("\x1b")
  expect game.shows(" 1.0 m   0 shunts     STOPPED") and game.shows("Wheel 10°R")
  game.kill()
}

test "every way of quitting keeps the drive" with scenarios {
  way = each("q", "mq", "r{home}q", "\x03", "hangup", "terminate", "end of input")
  on_machine(() => {
    game = game_at_two_up()
    match way {
      "hangup" => game.process.signal(:hup)
      "terminate" => game.process.signal(:term)
      "end of input" => game.process.close_input()
      else => game.press(way)
    }

    expect game.process.wait_for_exit(1s) is not none
    expect_waiting_at_two_up()
  })
}

test "a waiting drive outlasts a park, a kill and a game that only watches" with scenarios {
  on_machine(() => {
    game_at_two_up().quit()
    var killed = OpenGame()
    killed.press("www\r\r")
    killed.park_at_roadhouse(9)
    killed.kill()

    watcher = OpenGame()
    watcher.press("wwwbd")
    expect watcher.shows("BEST RUN  1.0 m")
    watcher.quit()
    expect_waiting_at_two_up()
  })
}

test "each quit replaces the waiting drive, or clears it at 0.0 m" with scenarios {
  steps = each(0, 1)
  on_machine(() => {
    game_at_two_up().quit()
    var second = OpenGame()
    second.press("s\r\r")
    second.back_and_stop(0, steps)
    second.quit()

    third = OpenGame()
    expect third.shows("waiting") == (steps > 0) and third.shows("> 5. Opal Mine") == (steps > 0)
    third.quit()
  })
}

test "a crashed drive waits too, and can be taken over" with scenarios {
  on_machine(() => {
    var first = OpenGame()
    first.press("\r")
    first.back_and_stop(8, 50)
    crash = first.screen()
    first.quit()

    var second = OpenGame()
    second.press("\x1b")
    expect second.screen() == crash and second.shows("JACKKNIFE")
    second.press("r{home}\r")
    second.back_and_stop(0, 5)
    second.quit()

    var third = OpenGame()
    third.press("\x1b")
    third.back_along([(0, 85), (-4, 60), (4, 60)])
    third.finish_with(9)
    expect third.shows("PARKED! ★★☆")
    third.quit()
  })
}

test "a rig that's still rolling in the bay waits until Esc parks it" with scenarios {
  on_machine(() => {
    var first = OpenGame()
    first.press("\r")
    first.back_along(first_21)
    first.press(keys_to_roll(:backward, 0))
    wait(10s)
    first.quit()
    OpenGame().quit()

    third = OpenGame()
    expect third.shows("A drive is waiting") and third.runs() == []
    third.press("\x1b")
    expect third.shows("PARKED! ★★★") and third.shows("New best")
    third.kill()
    expect runs_in_next_game() == ["Roadhouse ★★★ 0 shunts, 31.0 m"]
  })
}

// Returns the heading of the drive that a new game returns to, if one is waiting.
fn waiting_in_next_game() -> Text? {
  game = OpenGame()
  is_waiting = game.shows("A drive is waiting")
  game.press("\x1b")
  heading = game.screen().lines()[0].words().list().join(" ")
  game.kill()
  if is_waiting { heading } else { none }
}

fn leave_the_15_m_drive() {
  var game = OpenGame()
  game.press("\r")
  game.back_along(first_21[..2])
  game.quit()
}

test "another game's drive outlasts my quit, unless I've driven too" with scenarios {
  (keys, steps, waiting) =
    each(("", 0, "Roadhouse 1.0 m"), ("s\r", 0, "Roadhouse 1.0 m"), ("s\r", 20, "Wool Shed 2.0 m"))

  on_machine(() => {
    var first = OpenGame(), second = OpenGame()
    first.press("\r")
    first.back_and_stop(0, 10)
    first.quit()
    second.press(keys)
    if steps > 0 { second.back_and_stop(0, steps) }
    second.quit()
    expect waiting_in_next_game() == "{waiting} 0 shunts STOPPED"
  })
}

test "a game that only turned the wheel undoes no driving, and wins back no star" with scenarios {
  on_machine(() => {
    leave_the_15_m_drive()
    var first = OpenGame()
    second = OpenGame()
    first.press("\x1bh")
    first.back_and_stop(4, 60)
    first.quit()
    second.press("\x1ba")
    second.quit()

    var third = OpenGame()
    third.press("\x1b")
    expect third.shows("Roadhouse") and third.shows(" 21.0 m ")
    third.finish_with(10)
    expect third.shows("PARKED! ★★☆")
    third.quit()
  })
}

test "a best run that I've taken over replaces another game's drive only once it has rolled"
    with scenarios {
  (steps, waiting) = each((0, "Two Up 1.0 m"), (5, "Roadhouse 2.5 m"))
  on_machine(() => {
    write_file(logbook_at_home, logbook_with([parked(0)]).encode())
    var game = OpenGame()
    game_at_two_up().quit()
    game.press("\r")
    game.back_and_stop(0, 10)
    game.press("mbdd\r")
    if steps > 0 { game.back_and_stop(0, steps) }
    game.quit()
    expect waiting_in_next_game() == "{waiting} 0 shunts STOPPED"
  })
}

test "a drive that another game has parked doesn't come back" with scenarios {
  on_machine(() => {
    leave_the_15_m_drive()
    var first = OpenGame()
    second = OpenGame()
    first.press("\x1b")
    first.back_and_stop(4, 60)
    first.finish_with(10)
    first.quit()
    second.quit()
    expect waiting_in_next_game() is none
    expect runs_in_next_game() == ["Roadhouse ★★★ 0 shunts, 31.0 m"]
  })
}

fn OpenGame.asks_about(self, depot: Str) -> Bool {
  @screen().lines().any(line => line.contains("Enter again") and line.contains(depot))
}

test "Enter asks before it replaces a waiting drive" with scenarios {
  on_machine(() => {
    leave_the_15_m_drive()
    first = OpenGame()
    first.press("\r")
    expect first.shows("> 1. Roadhouse") and first.asks_about("Roadhouse")
    first.quit()

    second = OpenGame()
    second.press("\r\x1b")
    expect second.shows(" 15.0 m ") and not second.shows("Enter again")
    second.quit()

    third = OpenGame()
    third.press("\r{down}")
    expect not third.shows("Enter again")
    third.press("\r")
    expect third.shows("> 2. Wool Shed") and third.asks_about("Roadhouse")
    third.press("\r")
    expect third.screen().starts_with(" Wool Shed") and third.shows(" 0.0 m ")
    third.quit()
  })
}

test "Enter in a best run asks too, but not once I've returned to the drive" with scenarios {
  on_machine(() => {
    write_file(logbook_at_home, logbook_with([parked(0)]).encode())
    leave_the_15_m_drive()
    first = OpenGame()
    first.press("b\r")
    expect first.shows("BEST RUN") and first.asks_about("Roadhouse")
    first.press("\r")
    expect first.shows(" 0.0 m   0 shunts     STOPPED")
    first.kill()

    second = OpenGame()
    second.press("\x1b")
    expect second.shows(" 15.0 m ")
    second.press("m\r")
    expect second.shows(" 0.0 m   0 shunts     STOPPED")
    second.quit()
  })
}

// Opens a game that Esc will park, some steps beyond the middle of a job's bay. The logbook has a
// run of 31.0 m for Roadhouse, and one for The Bore.
fn game_about_to_park(job: Size, beyond: Int) -> OpenGame {
  book = logbook_with([parked(0), parked(2)], waiting: parked(job, beyond))
  write_file(logbook_at_home, book.encode())
  OpenGame()
}

fn saved_steps(depot: Str) -> Size? {
  book = logbook.decode(read_file_bytes(logbook_at_home) else panic("the logbook is gone"))
  book.best.by_depot.get(depot)?.now()
}

test "whatever fails during a save, a saved run is lost only to a better one" with scenarios {
  set_time_limit(120s)
  on_machine(has_faults: true, () => {
    game = game_about_to_park(0, -10)
    was_told_saved = simulate(() => {
      game.process.type_text("\x1b")
      is_saved = becomes_true(1m, () => game.shows("PARKED!")) and not game.shows("Not saved")
      game.process.type_text("q")
      _ = game.process.wait_for_exit(1m)
      is_saved
    })

    power_loss()
    expect saved_steps("The Bore") == 710
    expect saved_steps("Roadhouse") == 300
      or (saved_steps("Roadhouse") == 310 and not was_told_saved)
  })
}

test "games that park and quit at the same time lose none of each other's runs" with scenarios {
  set_time_limit(120s)
  on_machine(has_faults: true, () => {
    games = [game_about_to_park(0, -5), game_about_to_park(0, -10), game_about_to_park(1, 0)]
    sim.set_max_delay(200ms)  // A game that's held up for seconds makes the others' saves fail.
    simulate(only: [:slow], () => {
      for game in games { game.process.type_text("\x1bq") }
      for game in games { expect game.process.wait_for_exit(1m) == 0 }
    })

    expect games.all(game => not game.process.terminal_output().contains("Not saved"))
    expect ["Roadhouse", "Wool Shed", "The Bore"].map(saved_steps) == [300, 390, 710]
  })
}

test "only a key that works in the menu ends the question, and Ctrl-C keeps the drive"
    with scenarios {
  on_machine(() => {
    leave_the_15_m_drive()
    game = OpenGame()
    for (key, has_no_run, is_asking) in [
      ("b", true, false),
      ("\r", true, true),
      ("z", true, true),
      ("g", true, true),
      ("b", true, false),
      ("\r", true, true),
      (up, false, false),
      ("\r", false, true),
    ] {
      game.press(key)
      expect game.shows("> 1. Roadhouse") and game.shows("No run to watch yet") == has_no_run
      expect game.asks_about("Roadhouse") == is_asking
    }

    game.press("\x03")
    expect game.process.wait_for_exit(1s) == 130
    expect waiting_in_next_game() == "Roadhouse 15.0 m 0 shunts STOPPED"
  })
}

test "the command line has help, and refuses what it doesn't know" with scenarios {
  on_machine(() => {
    (help, unknown, bare) = (run_command("--help"), run_command("--fast"), run_command("--logbook"))
    expect help.exit_code == 0 and help.stdout.contains("--logbook FILE")
    expect unknown.exit_code == 2 and unknown.stderr.contains("unknown option --fast")
    expect bare.exit_code == 2 and bare.stderr.contains("needs a value")
  })
}
