import ./depot { block }
import ./sight

// Each column is 1 m wide and each row is 2 m tall, with (0, 0) at the bottom left.
const camera = Camera.framing(6, 3, point(3.0, 3.0), point(6.0, 6.0))

fn drawn(picture: Picture) -> Frame {
  var frame = Frame.new((6, 3))
  picture.draw(edit frame)
  frame
}

test "north is up, and what's out of view has no cell" {
  expect camera.cell_at(point(0.1, 5.9)) == (0, 0) and camera.cell_at(point(5.9, 0.1)) == (5, 2)
  expect camera.cell_at(each(point(-0.1, 3.0), point(6.0, 3.0), point(3.0, 6.1))) is none
  expect camera.on_ground(1.0, 1.0) == point(1.0, 4.0)
}

test "a camera pans only for a place that's near its edge or beyond" {
  expect camera.panned_to_show(point(1.0, 5.0)) == camera
  expect camera.panned_to_show(point(20.0, 3.0)).cell_at(point(20.0, 3.0)) == (5, 1)
  expect camera.panned_to_show(point(-9.0, -9.0)).cell_at(point(-9.0, -9.0)) == (0, 2)
}

test "an edge is drawn to an eighth of a row" {
  var picture = Picture.new(camera)
  for step in 0..6 {
    picture.fill(block(:shed, F64(step), -9.0, F64(step + 1), 4.25 + 0.25 * F64(step)).shape, :iron)
  }

  expect drawn(picture).text().lines()[0] == "▁▂▃▄▅▆"
}

test "a dot shows on open ground, and not through something solid" {
  var picture = Picture.new(camera)
  picture.fill(block(:shed, 3.0, 0.0, 6.0, 6.0).shape, :iron)
  for x in [0.2, 1.7, 4.2] { picture.dot(point(x, 5.9 - x), :red) }
  expect drawn(picture).text().trim() == "⠁⢀"
}

test "a gap between the rig and a wall shows, even inside one cell" {
  var picture = Picture.new(camera)
  picture.fill(block(:shed, 0.0, 5.5, 6.0, 9.0).shape, :iron)
  picture.fill(block(:shed, 0.0, 0.0, 6.0, 5.0).shape, :first)
  run = drawn(picture).runs()[0][0]
  expect run.text == "▄▄▄▄▄▄" and run.style.background == blend([:iron, :dirt]).color()
}

fn Picture.note_near(edit self, spot: Point, text: Str) {
  @note(text, :red, middle => (middle - spot).length())
}

// Writes a note, by default for the top row, and returns the column and row where it begins.
fn Picture.try_note(edit self, spot: Point = point(2.5, 5.0)) -> List<(Size, Size)> {
  @note_near(spot, "3°R")
  sight.find_all(sight.cells(drawn(self)), '3')
}

test "a note is centered on its place, and stays whole at the edge of the view" {
  (spot, column, row) =
    each((point(2.5, 5.0), 1, 0), (point(5.9, 3.0), 3, 1), (point(-9.0, -9.0), 0, 2))
  var picture = Picture.new(camera)
  expect picture.try_note(spot) == [(column, row)] and drawn(picture).text().trim() == "3°R"
}

test "a note moves off the rig, and off the edge of a shed or of the bay" {
  (paint, south) = each((Paint.first, 4.0), (Paint.iron, 5.0), (Paint.bay, 5.0))
  var picture = Picture.new(camera)
  picture.fill(block(:shed, 0.0, south, 6.0, 9.0).shape, paint)
  expect picture.try_note() == [(1, 1)]
}

test "a note may cover a sliver of the bay's edge, but not of anything solid" {
  (paint, south) = (each(Paint.bay, :iron, :first), each(4.25, 5.75))
  var picture = Picture.new(camera)
  picture.fill(block(:shed, 0.0, south, 6.0, 9.0).shape, paint)
  expect picture.try_note() == [(1, if paint is :bay { 0 } else { 1 })]
}

test "a note keeps a cell away from other writing, and from a place that's reserved" {
  var picture = Picture.new(camera)
  match each("name", "note", "mark") {
    "name" => picture.label(point(0.5, 5.0), "A", :red)
    "note" => picture.note_near(point(0.5, 5.0), "A")
    else => picture.reserve(point(0.5, 5.0))
  }

  expect picture.try_note() == [(2, 0)]
}

test "a note takes open ground that's near, and otherwise a sign on the scenery" {
  var near = Picture.new(camera), far = Picture.new(camera)
  near.fill(block(:shed, 0.0, 4.0, 6.0, 9.0).shape, :iron)
  expect near.try_note(point(2.5, 4.5)) == [(1, 1)]

  far.fill(block(:shed, 0.0, 2.0, 6.0, 9.0).shape, :iron)
  expect far.try_note(point(2.5, 4.5)) == [(1, 0)]
  expect sight.cells(drawn(far))[0][1].style
    == Style { color: Paint.sign.rgb.color(), background: :red, reverse: true }
}

test "a note that has no room is left out" {
  var picture = Picture.new(camera)
  picture.note_near(point(3.0, 3.0), "too long")
  expect drawn(picture).text().is_blank()
  picture.fill(block(:shed, 2.0, 0.0, 4.0, 6.0).shape, :first)
  expect picture.try_note() == []
}
