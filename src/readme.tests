// README.md's first park, key by key. If this changes, so must that.
import ./keyboard { down, left, right }
import ./logbook { Logbook }
import ./player { Game }

// Each stretch has the keys that start it, its steps, and the distance and the gauges at its end.
const stretches: List<(Text, Int, Text, Text)> = [
  (down, 90, "9.0 m", "Wheel 0° Hitch 1 14°R"),
  (right.repeat(4) + down, 60, "15.0 m", "Wheel 20°R Hitch 1 24°L"),
  (left.repeat(8) + down, 60, "21.0 m", "Wheel 20°L Hitch 1 0°"),
  ("c" + down, 100, "31.0 m", "Wheel 0° Hitch 1 0°"),
]

fn Game.gauges(edit self) -> Text { @line_with("Wheel ").words().list().join(" ") }

test "the first park goes as it's shown, and an overshoot can be undone for a star" {
  (overshoot, praise) =
    each((0, "★★★  You beauty!"), (3, "★★☆  Now try it in one go, with no takeover."))
  var game = Game.opened(Logbook.new())
  expect game.shows("> 1. Roadhouse")
  game.press("\r")
  expect game.shows("Back in beside the roadhouse. Steer left and the trailer goes right.")
  expect game.shows(" 0.0 m ") and game.gauges() == "Wheel 0° Hitch 1 3°R"

  for (keys, steps, distance, gauges) in stretches {
    game.press(keys)
    expect game.shows("↓ BACKING")
    game.wait(steps + overshoot)
    game.press(" ")
    if overshoot > 0 { game.press("r{down.repeat(overshoot)}\r") }
    expect game.shows(" {distance}   0 shunts     STOPPED")
    expect game.gauges() == gauges
    expect game.shows("Trailer 1's front left corner is outside the bay.") == (distance == "21.0 m")
  }

  expect game.shows("PARKED! {praise}") and game.shows("New best!")
}
