import ./keyboard { down }
import ./player { Game }

test "any size of terminal can be drawn on" {
  var game = Game.new(each(0, 1, 7, 200), each(0, 1, 5, 60))
  game.press(down)
  game.wait(1)
  expect game.app.attempt.now() == 1
}

test "any keys, at any size, leave a game that can be drawn" (choices: List<u8>, size: (u8, u8)) {
  var game = Game.new(size.0 % 90, size.1 % 12)
  for choice in choices.first_items(40) {
    events = game.session.active_events()
    game.session.send_event(events[choice % events.size])
    _ = game.frame()
    game.wait(choice % 4)
    expect game.app.moment() <= game.app.attempt.now()
  }
}
