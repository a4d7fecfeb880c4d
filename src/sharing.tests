// Games that are open on one logbook at the same time. Some tests play generated visits to two of
// them, and compare the waiting drive with a plain model of README.md's rules after each quit.
import sim
import server/scenarios { read_file_bytes, write_file }
import ./attempt { Attempt }
import ./depots
import ./fixtures { logbook_with, parked }
import ./keyboard { Player }
import ./logbook
import ./terminal_player {
  OpenGame, game_about_to_park, game_at_two_up, leave_the_15_m_drive, logbook_at_home, on_machine,
  runs_in_next_game, saved_steps, waiting_in_next_game,
}

// Every step that's driven here is straight back, so this tells any two drives apart.
data Drive {
  depot: Text,
  steps: Size = 0,
  wheel: Int = 0,
  has_taken_over: Bool = false,
  has_used_spotter: Bool = false,
}

fn Drive.is_in_bay(self) -> Bool { @steps >= 300 }

fn saved_drive() -> Drive? {
  attempt = try logbook.decode(read_file_bytes("book") else panic("the logbook is gone")).waiting
  Drive {
    depot: attempt.depot.name,
    steps: attempt.now(),
    wheel: attempt.wheel,
    has_taken_over: attempt.has_taken_over,
    has_used_spotter: attempt.has_used_spotter,
  }
}

// A game, and what the model knows of it.
type Seat {
  game: OpenGame,
  found: Drive?,
  mine: Drive,
  is_in_menu: Bool = true,
  has_rolled: Bool = false,
}

fn Seat.new() -> Seat {
  found = saved_drive()
  mine = copy found else Drive { depot: "Roadhouse" }
  Seat { game: OpenGame("--logbook book"), found, mine }
}

fn Seat.has_parked(self) -> Bool { @mine.is_in_bay() and not @is_in_menu }

type Move = roll | steer | call_spotter | go_back | start_again | start_wool_shed

fn Seat.make(edit self, move: Move) {
  if move is :start_wool_shed {
    @game.press(if @is_in_menu { "ws\r" } else { "mws\r" })
    if @is_in_menu and @found is not none { @game.press("\r") }
    (@mine, @has_rolled, @is_in_menu) = (Drive { depot: "Wool Shed" }, false, false)
    return
  }

  if replace(edit @is_in_menu, false) { @game.press("\x1b") }
  match move {
    :roll if not @has_parked() => {
      @game.back_and_stop(0, 1)
      (@mine.steps, @mine.wheel, @has_rolled) = (@mine.steps + 1, 0, true)
    }
    :steer if not @has_parked() => {
      @game.press("ca")
      @mine.wheel = 1
    }
    :call_spotter if not @has_parked() => {
      @game.press("hh")
      @mine.has_used_spotter = true
    }
    :go_back if @mine.steps > 0 => {
      @game.press("rs\r")
      (@mine.steps, @mine.wheel, @mine.has_taken_over) = (@mine.steps - 1, 0, true)
    }
    :start_again => {
      @game.press("n")
      (@mine, @has_rolled) = (Drive { depot: @mine.depot }, false)
    }
    else => {}
  }
}

// Returns the drive that should be waiting after a quit, given the one that's waiting before it.
fn Seat.after_quit(self, before: Drive?) -> Drive? {
  is_under_way = @mine.steps > 0 and not @has_parked()
  if is_under_way and (@has_rolled or before == @found) { return @mine }
  if before == @found { none } else { before }
}

type Moves = List<Move> where it.size <= 3

data Visit { is_to_first: Bool, moves: Moves }

type FirstWaiting = nothing | short_drive | drive_in_bay

fn FirstWaiting.attempt(self) -> Attempt? {
  if self is :nothing { return none }
  var attempt = Attempt.new(depots.all[0])
  fixtures.back_in(edit attempt, if self is :short_drive { 2 } else { 310 })
  attempt
}

// Each visit ends in a quit, and a new game takes that seat.
fn play(first: FirstWaiting, visits: [Visit]) {
  on_machine(() => {
    write_file("book", fixtures.logbook_with([], first.attempt()).encode())
    var seats = [Seat(), Seat()]
    for visit in visits {
      edit seat = seats[if visit.is_to_first { 0 } else { 1 }]
      for move in visit.moves { seat.make(move) }
      before = saved_drive()
      seat.game.quit()
      if visit.moves.is_empty() { expect saved_drive() == before }
      expect saved_drive() == seat.after_quit(before)
      seat = Seat()
    }

    for seat in seats { seat.game.kill() }
  })
}

test "whatever two games do, each quit leaves the drive waiting that it should" (
  first: FirstWaiting,
  visits: [Visit; 4],
) with scenarios {
  set_time_limit(120s)
  play(first, visits)
}

test "after another game has only turned the wheel, my quit counts just if I've rolled"
    with scenarios {
  set_time_limit(120s)
  moves: Moves = each(
    [],
    [:call_spotter],
    [:go_back],
    [:roll],
    [:roll, :go_back],
    [:roll, :start_again],
    [:start_again, :roll, :go_back],
  )

  play(:short_drive, [
    Visit { is_to_first: true, moves: [:steer] },
    Visit { is_to_first: false, moves },
  ])
}

test "two games share a logbook" with scenarios {
  on_machine(() => {
    var first = OpenGame(), second = OpenGame()
    first.press("\r")
    first.park_at_roadhouse(9)
    second.press("\r")
    second.park_at_roadhouse(11)
    expect second.shows("Best ★★★, 0 shunts, 30.0 m") and not second.shows("New best")

    second.press("\r")
    second.back_along([(0, 200), (-5, 130)])
    second.finish_with(6)
    first.quit()
    second.quit()

    third = OpenGame()
    expect third.runs() == ["Roadhouse ★★★ 0 shunts, 30.0 m", "Wool Shed ★★★ 0 shunts, 39.0 m"]
    third.quit()
  })
}

test "another game's drive outlasts my quit, unless I've driven too" with scenarios {
  (keys, steps, waiting) =
    each(("", 0, "Roadhouse 1.0 m"), ("s\r", 0, "Roadhouse 1.0 m"), ("s\r", 20, "Wool Shed 2.0 m"))

  on_machine(() => {
    var first = OpenGame(), second = OpenGame()
    first.press("\r")
    first.back_and_stop(0, 10)
    first.quit()
    second.press(keys)
    if steps > 0 { second.back_and_stop(0, steps) }
    second.quit()
    expect waiting_in_next_game() == "{waiting} 0 shunts STOPPED"
  })
}

test "a game that only turned the wheel undoes no driving, and wins back no star" with scenarios {
  on_machine(() => {
    leave_the_15_m_drive()
    var first = OpenGame()
    second = OpenGame()
    first.press("\x1bh")
    first.back_and_stop(4, 60)
    first.quit()
    second.press("\x1ba")
    second.quit()

    var third = OpenGame()
    third.press("\x1b")
    expect third.shows("Roadhouse") and third.shows(" 21.0 m ")
    third.finish_with(10)
    expect third.shows("PARKED! ★★☆")
    third.quit()
  })
}

test "a best run that I've taken over replaces another game's drive only once it has rolled"
    with scenarios {
  (steps, waiting) = each((0, "Two Up 1.0 m"), (5, "Roadhouse 2.5 m"))
  on_machine(() => {
    write_file(logbook_at_home, logbook_with([parked(0)]).encode())
    var game = OpenGame()
    game_at_two_up().quit()
    game.press("\r")
    game.back_and_stop(0, 10)
    game.press("mbdd\r")
    if steps > 0 { game.back_and_stop(0, steps) }
    game.quit()
    expect waiting_in_next_game() == "{waiting} 0 shunts STOPPED"
  })
}

test "a drive that another game has parked doesn't come back" with scenarios {
  on_machine(() => {
    leave_the_15_m_drive()
    var first = OpenGame()
    second = OpenGame()
    first.press("\x1b")
    first.back_and_stop(4, 60)
    first.finish_with(10)
    first.quit()
    second.quit()
    expect waiting_in_next_game() is none
    expect runs_in_next_game() == ["Roadhouse ★★★ 0 shunts, 31.0 m"]
  })
}

test "games that park and quit at the same time lose none of each other's runs" with scenarios {
  set_time_limit(120s)
  on_machine(has_faults: true, () => {
    games = [game_about_to_park(0, -5), game_about_to_park(0, -10), game_about_to_park(1, 0)]
    sim.set_max_delay(200ms)  // A game that's held up for seconds makes the others' saves fail.
    simulate(only: [:slow], () => {
      for game in games { game.process.type_text("\x1bq") }
      for game in games { expect game.process.wait_for_exit(1m) == 0 }
    })

    expect games.all(game => not game.process.terminal_output().contains("Not saved"))
    expect ["Roadhouse", "Wool Shed", "The Bore"].map(saved_steps) == [300, 390, 710]
  })
}
