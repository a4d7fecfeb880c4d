// A quit keeps a drive for the next game. These tests open one game at a time, and sharing.tests
// has those with several.
import server/scenarios { wait }
import ./keyboard { Player, first_21, home, keys_to_roll }
import ./terminal_player { OpenGame, game_at_two_up, on_machine, runs_in_next_game }

fn expect_waiting_at_two_up() {
  game = OpenGame()
  expect game.shows("> 4. Two Up") and game.shows("A drive is waiting at Two Up")
  game.press("\x1b")
  expect game.shows(" 1.0 m   0 shunts     STOPPED") and game.shows("Wheel 10°R")
  game.kill()
}

test "a drive waits for the next game, without its spotter or the spotter's star" with scenarios {
  on_machine(() => {
    var first = OpenGame()
    expect not first.shows("waiting")
    first.press("\rh")
    first.back_along(first_21)
    first.quit()

    var second = OpenGame()
    expect second.shows("> 1. Roadhouse") and second.shows("A drive is waiting at Roadhouse")
    second.press("\x1b")
    wait(1s)
    expect second.shows("21.0 m   0 shunts     STOPPED") and second.shows("Wheel 20°L")
    expect not second.shows("Spotter:")
    second.press("r{home}")
    expect second.shows("REPLAY  0.0 m of 21.0 m")
    second.press("rm")
    expect not second.shows("waiting")
    second.press("m")
    second.finish_with(9)
    expect second.shows("PARKED! ★★☆")
    second.quit()

    third = OpenGame()
    expect not third.shows("waiting") and third.runs() == ["Roadhouse ★★☆ 0 shunts, 30.0 m"]
    third.quit()
  })
}

test "every way of quitting keeps the drive" with scenarios {
  way = each("q", "mq", "r{home}q", "\x03", "hangup", "terminate", "end of input")
  on_machine(() => {
    game = game_at_two_up()
    match way {
      "hangup" => game.process.signal(:hup)
      "terminate" => game.process.signal(:term)
      "end of input" => game.process.close_input()
      else => game.press(way)
    }

    expect game.process.wait_for_exit(1s) is not none
    expect_waiting_at_two_up()
  })
}

test "a waiting drive outlasts a park, a kill and a game that only watches" with scenarios {
  on_machine(() => {
    game_at_two_up().quit()
    var killed = OpenGame()
    killed.press("www\r\r")
    killed.park_at_roadhouse(9)
    killed.kill()

    watcher = OpenGame()
    watcher.press("wwwbd")
    expect watcher.shows("BEST RUN  1.0 m")
    watcher.quit()
    expect_waiting_at_two_up()
  })
}

test "with no other game open, a quit replaces the waiting drive, or clears it at 0.0 m"
    with scenarios {
  steps = each(0, 1)
  on_machine(() => {
    game_at_two_up().quit()
    var second = OpenGame()
    second.press("s\r\r")
    second.back_and_stop(0, steps)
    second.quit()

    third = OpenGame()
    expect third.shows("waiting") == (steps > 0) and third.shows("> 5. Opal Mine") == (steps > 0)
    third.quit()
  })
}

test "a crashed drive waits too, and can be taken over" with scenarios {
  on_machine(() => {
    var first = OpenGame()
    first.press("\r")
    first.back_and_stop(8, 50)
    crash = first.screen()
    first.quit()

    var second = OpenGame()
    second.press("\x1b")
    expect second.screen() == crash and second.shows("JACKKNIFE")
    second.press("r{home}\r")
    second.back_and_stop(0, 5)
    second.quit()

    var third = OpenGame()
    third.press("\x1b")
    third.back_along([(0, 85), (-4, 60), (4, 60)])
    third.finish_with(9)
    expect third.shows("PARKED! ★★☆")
    third.quit()
  })
}

test "a rig that's still rolling in the bay waits until Esc parks it" with scenarios {
  on_machine(() => {
    var first = OpenGame()
    first.press("\r")
    first.back_along(first_21)
    first.press(keys_to_roll(:backward, 0))
    wait(10s)
    first.quit()
    OpenGame().quit()

    third = OpenGame()
    expect third.shows("A drive is waiting") and third.runs() == []
    third.press("\x1b")
    expect third.shows("PARKED! ★★★") and third.shows("New best")
    third.kill()
    expect runs_in_next_game() == ["Roadhouse ★★★ 0 shunts, 31.0 m"]
  })
}
