import ./depot { block }

// Each column is 1 m wide and each row is 2 m tall, with (0, 0) at the bottom left.
const camera = Camera.framing(6, 3, point(3.0, 3.0), point(6.0, 6.0))

fn drawn(picture: Picture) -> Frame {
  var frame = Frame.new((6, 3))
  picture.draw(edit frame)
  frame
}

test "north is up, and what's out of view has no cell" {
  expect camera.cell_at(point(0.1, 5.9)) == (0, 0) and camera.cell_at(point(5.9, 0.1)) == (5, 2)
  expect camera.cell_at(each(point(-0.1, 3.0), point(6.0, 3.0), point(3.0, 6.1))) is none
  expect camera.on_ground(1.0, 1.0) == point(1.0, 4.0)
}

test "a camera pans only for a place that's near its edge or beyond" {
  expect camera.panned_to_show(point(1.0, 5.0)) == camera
  expect camera.panned_to_show(point(20.0, 3.0)).cell_at(point(20.0, 3.0)) == (5, 1)
  expect camera.panned_to_show(point(-9.0, -9.0)).cell_at(point(-9.0, -9.0)) == (0, 2)
}

test "an edge is drawn to an eighth of a row" {
  var picture = Picture.new(camera)
  for step in 0..6 {
    picture.fill(block(:shed, F64(step), -9.0, F64(step + 1), 4.25 + 0.25 * F64(step)).shape, :iron)
  }

  expect drawn(picture).text().lines()[0] == "▁▂▃▄▅▆"
}

test "a dot shows on open ground, and not through something solid" {
  var picture = Picture.new(camera)
  picture.fill(block(:shed, 3.0, 0.0, 6.0, 6.0).shape, :iron)
  for x in [0.2, 1.7, 4.2] { picture.dot(point(x, 5.9 - x), :red) }
  expect drawn(picture).text().trim() == "⠁⢀"
}

test "a gap between the rig and a wall shows, even inside one cell" {
  var picture = Picture.new(camera)
  picture.fill(block(:shed, 0.0, 5.5, 6.0, 9.0).shape, :iron)
  picture.fill(block(:shed, 0.0, 0.0, 6.0, 5.0).shape, :first)
  run = drawn(picture).runs()[0][0]
  expect run.text == "▄▄▄▄▄▄" and run.style.background == blend([:iron, :dirt]).color()
}
