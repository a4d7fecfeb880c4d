// These tests play by the keys, in a game that has opened on a waiting drive.
import extra/tui
import ./attempt { Attempt }
import ./depots
import ./fixtures
import ./keyboard { end, up }
import ./player { Game }

// A drive of 2 m is waiting at The Last Job, whose name is the longest. Long Paddock is selected,
// and has a best run.
fn game_with_a_waiting_drive() -> Game {
  var waiting = Attempt.new(depots.all[6])
  fixtures.back_in(edit waiting, 20)
  var game = Game.opened(fixtures.logbook_with([fixtures.parked(5)], waiting))
  game.press(up)
  game
}

fn Game.is_asking(edit self) -> Bool {
  @shows("Enter again") and @line_with("Enter again").ends_with("The Last Job.")
}

// A Session always lists Tab, though the game has no use for it.
fn Game.working_keys(self) -> List<tui.Event> {
  @session.active_events().filter(event => event is not :key(:tab, _))
}

// Presses the keys that work on each screen, by their positions, or Enter for none. Until I've
// returned to the drive, nothing but the answer to a question on the screen may replace it.
fn Game.expect_fair_questions(edit self, choices: [u8?]) {
  waiting = copy @app.attempt.history
  for choice in choices {
    (was_asking, would_replace) = (@is_asking(), @shows("Enter start") or @shows("Enter take over"))
    events = @working_keys()
    event = if choice is some(at) { events[at % events.size] } else { :key(:enter, :plain) }
    @session.send_event(event)
    _ = @frame()
    if @session.has_quit() { return }

    is_enter = event is :key(:enter, _)
    expect (@app.attempt.history != waiting) == (is_enter and was_asking)
    expect @is_asking() == (is_enter and would_replace and not was_asking)
    if not @app.is_drive_waiting() { return }
  }
}

type Choices = List<u8?> where it.size <= 12

test "whatever is pressed, a waiting drive is replaced only by Enter, after a question" (
  is_watching: Bool,
  choices: Choices,
) {
  var game = game_with_a_waiting_drive()
  if is_watching { game.press("b") }
  game.expect_fair_questions(choices)
}

test "each key that works in the menu or the replay ends the question, and does its usual job" {
  var opened = game_with_a_waiting_drive()
  opened.press(each("", "s", "w", "b", "bdd"))
  for event in opened.working_keys() {
    if event is :key(:enter, _) { continue }
    var asked = copy opened, unasked = copy opened
    asked.press("\r")
    expect asked.is_asking()
    asked.session.send_event(event)
    unasked.session.send_event(event)
    (screen, usual) = (asked.frame().text(), unasked.frame().text())
    expect asked.session.has_quit() == unasked.session.has_quit()
    if not asked.session.has_quit() { expect screen == usual }
  }
}

test "a best run that's playing pauses for the question, which a key that does nothing leaves up" {
  var game = game_with_a_waiting_drive()
  game.press("b ")
  game.wait(7)
  game.press("\r")
  game.wait(1000)
  game.press("x")
  expect game.is_asking() and game.shows("BEST RUN  0.7 m")
  game.press("\r")
  expect game.line_with("Long Paddock").ends_with(" 0.7 m   0 shunts     STOPPED")
}

test "the end of a best run can't be taken over, so Enter doesn't ask there" {
  var game = game_with_a_waiting_drive()
  game.press("b{end}\r")
  expect game.shows("PARKED!") and not game.shows("Enter again")
}

test "the question leaves room for all of the menu" {
  var game = game_with_a_waiting_drive()
  before = game.frame().text()
  game.press("\r")
  expect game.is_asking() and before.lines().all(line => game.shows(line))
}
