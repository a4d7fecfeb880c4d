import extra/tui { Frame }
import ./attempt { Attempt }
import ./fixtures { drive, yard }

test "each unit's tracks are in its own color, up to the moment of the replay" {
  var attempt = Attempt.new(yard(3))
  drive(edit attempt, :forward, 0, 200)
  drive(edit attempt, :forward, 3, 100)
  bright_until = each(0, attempt.now())
  var picture = Picture.new(overview(attempt.depot, 100, 25)), frame = Frame.new((100, 25))
  paint_tracks(edit picture, attempt.history, bright_until)
  picture.draw(edit frame)

  colors = frame.runs().flat_map(row => row.map(run => run.style.color))
  for unit in 0..=3 {
    expect colors.has(unit_paint(unit).rgb.color()) == (bright_until > 0)
  }
}
