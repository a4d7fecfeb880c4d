import ./depots
import ./fixtures { after, pose }
import ./player { Game }

fn drawn(current: Rig, wheel: Notch) -> Text {
  var frame = Frame.new((80, rows))
  draw(edit frame, current, wheel)
  frame.text()
}

test "there's a gauge for every hitch, and each leans the way its trailer has swung" {
  bent = after(Rig.straight(3, pose(0.0, 0.0)), :backward, 2, 70)
  expect drawn(bent, 2).lines() == [
    "    Wheel 10°L         Hitch 1 36°R        Hitch 2 30°L        Hitch 3 18°R",
    " ├─────●━┿───────┤   ├───────┿━━━●─○─┤   ├─○──●━━┿───────┤   ├───────┿━●─○───┤",
  ]
}

test reading {
  74.99 => "74°L"
  -75.0 => "75°R"
  -0.4  => " 0° "
}

test "the wheel gauge follows the keys before the rig has moved, but a replay's doesn't" {
  var game = Game.at_job(6)
  game.press("ddd")
  game.expect_gauges(depots.all[6].start(), -3)
  game.press("r")
  game.expect_gauges(depots.all[6].start(), 0)
}
