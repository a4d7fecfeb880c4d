import ./depot { block }
import ./fixtures { drawn, small_view }
import ./paint { blend }

test "an edge is drawn to an eighth of a row" {
  var picture = Picture.new(small_view)
  for step in 0..6 {
    picture.fill(block(:shed, F64(step), -9.0, F64(step + 1), 4.25 + 0.25 * F64(step)).shape, :iron)
  }

  expect drawn(picture).text().lines()[0] == "▁▂▃▄▅▆"
}

test "a dot shows on open ground, and not through something solid" {
  var picture = Picture.new(small_view)
  picture.fill(block(:shed, 3.0, 0.0, 6.0, 6.0).shape, :iron)
  for x in [0.2, 1.7, 4.2] { picture.dot(point(x, 5.9 - x), :red) }
  expect drawn(picture).text().trim() == "⠁⢀"
}

test "a gap between the rig and a wall shows, even inside one cell" {
  var picture = Picture.new(small_view)
  picture.fill(block(:shed, 0.0, 5.5, 6.0, 9.0).shape, :iron)
  picture.fill(block(:shed, 0.0, 0.0, 6.0, 5.0).shape, :first)
  run = drawn(picture).runs()[0][0]
  expect run.text == "▄▄▄▄▄▄" and run.style.background == blend([:iron, :dirt]).color()
}
