// Plays generated visits to two games on one logbook, by the real main, and compares the waiting
// drive with a plain model of README.md's rules after each quit.
import server/scenarios { read_file_bytes, write_file }
import ./attempt { Attempt }
import ./depots
import ./fixtures
import ./logbook
import ./terminal_player { OpenGame, on_machine }

// Every step that's driven here is straight back, so this tells any two drives apart.
data Drive {
  depot: Text,
  steps: Size = 0,
  wheel: Int = 0,
  has_taken_over: Bool = false,
  has_used_spotter: Bool = false,
}

fn Drive.is_in_bay(self) -> Bool { @steps >= 300 }

fn saved_drive() -> Drive? {
  attempt = try logbook.decode(read_file_bytes("book") else panic("the logbook is gone")).waiting
  Drive {
    depot: attempt.depot.name,
    steps: attempt.now(),
    wheel: attempt.wheel,
    has_taken_over: attempt.has_taken_over,
    has_used_spotter: attempt.has_used_spotter,
  }
}

// A game, and what the model knows of it.
type Seat {
  game: OpenGame,
  found: Drive?,
  mine: Drive,
  is_in_menu: Bool = true,
  has_rolled: Bool = false,
}

fn Seat.new() -> Seat {
  found = saved_drive()
  mine = copy found else Drive { depot: "Roadhouse" }
  Seat { game: OpenGame("--logbook book"), found, mine }
}

fn Seat.has_parked(self) -> Bool { @mine.is_in_bay() and not @is_in_menu }

type Move = roll | steer | call_spotter | go_back | start_again | start_wool_shed

fn Seat.make(edit self, move: Move) {
  if move is :start_wool_shed {
    @game.press(if @is_in_menu { "ws\r" } else { "mws\r" })
    if @is_in_menu and @found is not none { @game.press("\r") }
    (@mine, @has_rolled, @is_in_menu) = (Drive { depot: "Wool Shed" }, false, false)
    return
  }

  if replace(edit @is_in_menu, false) { @game.press("\x1b") }
  match move {
    :roll if not @has_parked() => {
      @game.back_and_stop(0, 1)
      (@mine.steps, @mine.wheel, @has_rolled) = (@mine.steps + 1, 0, true)
    }
    :steer if not @has_parked() => {
      @game.press("ca")
      @mine.wheel = 1
    }
    :call_spotter if not @has_parked() => {
      @game.press("hh")
      @mine.has_used_spotter = true
    }
    :go_back if @mine.steps > 0 => {
      @game.press("rs\r")
      (@mine.steps, @mine.wheel, @mine.has_taken_over) = (@mine.steps - 1, 0, true)
    }
    :start_again => {
      @game.press("n")
      (@mine, @has_rolled) = (Drive { depot: @mine.depot }, false)
    }
    else => {}
  }
}

// Returns the drive that should be waiting after a quit, given the one that's waiting before it.
fn Seat.after_quit(self, before: Drive?) -> Drive? {
  is_under_way = @mine.steps > 0 and not @has_parked()
  if is_under_way and (@has_rolled or before == @found) { return @mine }
  if before == @found { none } else { before }
}

type Moves = List<Move> where it.size <= 3
data Visit { is_to_first: Bool, moves: Moves }
type FirstWaiting = nothing | short_drive | drive_in_bay

fn FirstWaiting.attempt(self) -> Attempt? {
  if self is :nothing { return none }
  var attempt = Attempt.new(depots.all[0])
  fixtures.back_in(edit attempt, if self is :short_drive { 2 } else { 310 })
  attempt
}

// Each visit ends in a quit, and a new game takes that seat.
fn play(first: FirstWaiting, visits: [Visit]) {
  on_machine(() => {
    write_file("book", fixtures.logbook_with([], first.attempt()).encode())
    var seats = [Seat(), Seat()]
    for visit in visits {
      edit seat = seats[if visit.is_to_first { 0 } else { 1 }]
      for move in visit.moves { seat.make(move) }
      before = saved_drive()
      seat.game.quit()
      if visit.moves.is_empty() { expect saved_drive() == before }
      expect saved_drive() == seat.after_quit(before)
      seat = Seat()
    }

    for seat in seats { seat.game.kill() }
  })
}

test "whatever two games do, each quit leaves the drive waiting that it should" (
  first: FirstWaiting,
  visits: [Visit; 4],
) with scenarios {
  set_time_limit(120s)
  play(first, visits)
}

test "after another game has only turned the wheel, my quit counts just if I've rolled"
    with scenarios {
  set_time_limit(120s)
  moves: Moves = each(
    [],
    [:call_spotter],
    [:go_back],
    [:roll],
    [:roll, :go_back],
    [:roll, :start_again],
    [:start_again, :roll, :go_back],
  )

  play(:short_drive, [
    Visit { is_to_first: true, moves: [:steer] },
    Visit { is_to_first: false, moves },
  ])
}
