// Enter asks before it replaces a waiting drive.
import extra/tui
import server/scenarios { write_file }
import ./attempt { Attempt }
import ./depots
import ./fixtures { logbook_with, parked }
import ./keyboard { down, end, up }
import ./player { Game }
import ./terminal_player {
  OpenGame, leave_the_15_m_drive, logbook_at_home, on_machine, waiting_in_next_game,
}

// A drive of 2 m is waiting at The Last Job, whose name is the longest. Long Paddock is selected,
// and has a best run.
fn game_with_a_waiting_drive() -> Game {
  var waiting = Attempt.new(depots.all[6])
  fixtures.back_in(edit waiting, 20)
  var game = Game.opened(fixtures.logbook_with([fixtures.parked(5)], waiting))
  game.press(up)
  game
}

fn Game.is_asking(edit self) -> Bool {
  @shows("Enter again") and @line_with("Enter again").ends_with("The Last Job.")
}

// A Session always lists Tab, though the game has no use for it.
fn Game.working_keys(self) -> List<tui.Event> {
  @session.active_events().filter(event => event is not :key(:tab, _))
}

// Presses the keys that work on each screen, by their positions, or Enter for none. Until I've
// returned to the drive, nothing but the answer to a question on the screen may replace it.
fn Game.expect_fair_questions(edit self, choices: [u8?]) {
  waiting = copy @app.attempt.history
  for choice in choices {
    (was_asking, would_replace) = (@is_asking(), @shows("Enter start") or @shows("Enter take over"))
    events = @working_keys()
    event = if choice is some(at) { events[at % events.size] } else { :key(:enter, :plain) }
    @session.send_event(event)
    _ = @frame()
    if @session.has_quit() { return }

    is_enter = event is :key(:enter, _)
    expect (@app.attempt.history != waiting) == (is_enter and was_asking)
    expect @is_asking() == (is_enter and would_replace and not was_asking)
    if not @app.is_drive_waiting() { return }
  }
}

type Choices = List<u8?> where it.size <= 12

fn OpenGame.asks_about(self, depot: Str) -> Bool {
  @screen().lines().any(line => line.contains("Enter again") and line.contains(depot))
}

test "whatever is pressed, a waiting drive is replaced only by Enter, after a question" (
  is_watching: Bool,
  choices: Choices,
) {
  var game = game_with_a_waiting_drive()
  if is_watching { game.press("b") }
  game.expect_fair_questions(choices)
}

test "each key that works in the menu or the replay ends the question, and does its usual job" {
  var opened = game_with_a_waiting_drive()
  opened.press(each("", "s", "w", "b", "bdd"))
  for event in opened.working_keys() {
    if event is :key(:enter, _) { continue }
    var asked = copy opened, unasked = copy opened
    asked.press("\r")
    expect asked.is_asking()
    asked.session.send_event(event)
    unasked.session.send_event(event)
    (screen, usual) = (asked.frame().text(), unasked.frame().text())
    expect asked.session.has_quit() == unasked.session.has_quit()
    if not asked.session.has_quit() { expect screen == usual }
  }
}

test "a best run that's playing pauses for the question, which a key that does nothing leaves up" {
  var game = game_with_a_waiting_drive()
  game.press("b ")
  game.wait(7)
  game.press("\r")
  game.wait(1000)
  game.press("x")
  expect game.is_asking() and game.shows("BEST RUN  0.7 m")
  game.press("\r")
  expect game.line_with("Long Paddock").ends_with(" 0.7 m   0 shunts     STOPPED")
}

test "the end of a best run can't be taken over, so Enter doesn't ask there" {
  var game = game_with_a_waiting_drive()
  game.press("b{end}\r")
  expect game.shows("PARKED!") and not game.shows("Enter again")
}

test "the question leaves room for all of the menu" {
  var game = game_with_a_waiting_drive()
  before = game.frame().text()
  game.press("\r")
  expect game.is_asking() and before.lines().all(line => game.shows(line))
}

test "Enter asks before it replaces a waiting drive" with scenarios {
  on_machine(() => {
    leave_the_15_m_drive()
    first = OpenGame()
    first.press("\r")
    expect first.shows("> 1. Roadhouse") and first.asks_about("Roadhouse")
    first.quit()

    second = OpenGame()
    second.press("\r\x1b")
    expect second.shows(" 15.0 m ") and not second.shows("Enter again")
    second.quit()

    third = OpenGame()
    third.press("\r{down}")
    expect not third.shows("Enter again")
    third.press("\r")
    expect third.shows("> 2. Wool Shed") and third.asks_about("Roadhouse")
    third.press("\r")
    expect third.screen().starts_with(" Wool Shed") and third.shows(" 0.0 m ")
    third.quit()
  })
}

test "Enter in a best run asks too, but not once I've returned to the drive" with scenarios {
  on_machine(() => {
    write_file(logbook_at_home, logbook_with([parked(0)]).encode())
    leave_the_15_m_drive()
    first = OpenGame()
    first.press("b\r")
    expect first.shows("BEST RUN") and first.asks_about("Roadhouse")
    first.press("\r")
    expect first.shows(" 0.0 m   0 shunts     STOPPED")
    first.kill()

    second = OpenGame()
    second.press("\x1b")
    expect second.shows(" 15.0 m ")
    second.press("m\r")
    expect second.shows(" 0.0 m   0 shunts     STOPPED")
    second.quit()
  })
}

test "only a key that works in the menu ends the question, and Ctrl-C keeps the drive"
    with scenarios {
  on_machine(() => {
    leave_the_15_m_drive()
    game = OpenGame()
    for (key, has_no_run, is_asking) in [
      ("b", true, false),
      ("\r", true, true),
      ("z", true, true),
      ("g", true, true),
      ("b", true, false),
      ("\r", true, true),
      (up, false, false),
      ("\r", false, true),
    ] {
      game.press(key)
      expect game.shows("> 1. Roadhouse") and game.shows("No run to watch yet") == has_no_run
      expect game.asks_about("Roadhouse") == is_asking
    }

    game.press("\x03")
    expect game.process.wait_for_exit(1s) == 130
    expect waiting_in_next_game() == "Roadhouse 15.0 m 0 shunts STOPPED"
  })
}
