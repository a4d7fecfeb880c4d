import extra/tui
import ./depot { block }
import ./fixtures { drawn, small_view }
import ./geometry { point }
import ./picture { Picture }
import ./sight

fn Picture.label_near(edit self, spot: Point, text: Str) {
  @write_label(text, :red, middle => (middle - spot).length())
}

// Writes a label, by default for the top row, and returns the column and row where it begins.
fn Picture.try_label(edit self, spot: Point = point(2.5, 5.0)) -> List<(Size, Size)> {
  @label_near(spot, "3°R")
  sight.find_all(sight.cells(drawn(self)), '3')
}

test "a label is centered on its place, and stays whole at the edge of the view" {
  (spot, column, row) =
    each((point(2.5, 5.0), 1, 0), (point(5.9, 3.0), 3, 1), (point(-9.0, -9.0), 0, 2))
  var picture = Picture.new(small_view)
  expect picture.try_label(spot) == [(column, row)] and drawn(picture).text().trim() == "3°R"
}

test "a label moves off the rig, and off the edge of a shed or of the bay" {
  (paint, south) = each((Paint.first, 4.0), (Paint.iron, 5.0), (Paint.bay, 5.0))
  var picture = Picture.new(small_view)
  picture.fill(block(:shed, 0.0, south, 6.0, 9.0).shape, paint)
  expect picture.try_label() == [(1, 1)]
}

test "a label may cover a sliver of the bay's edge, but not of anything solid" {
  (paint, south) = (each(Paint.bay, :iron, :first), each(4.25, 5.75))
  var picture = Picture.new(small_view)
  picture.fill(block(:shed, 0.0, south, 6.0, 9.0).shape, paint)
  expect picture.try_label() == [(1, if paint is :bay { 0 } else { 1 })]
}

test "a label keeps a cell away from other writing, and from a place that's reserved" {
  var picture = Picture.new(small_view)
  match each("name", "label", "mark") {
    "name" => picture.write_name(point(0.5, 5.0), "A", :red)
    "label" => picture.label_near(point(0.5, 5.0), "A")
    else => picture.reserve(point(0.5, 5.0))
  }

  expect picture.try_label() == [(2, 0)]
}

test "a label takes open ground that's near, and otherwise a sign on the scenery" {
  var near = Picture.new(small_view), far = Picture.new(small_view)
  near.fill(block(:shed, 0.0, 4.0, 6.0, 9.0).shape, :iron)
  expect near.try_label(point(2.5, 4.5)) == [(1, 1)]

  far.fill(block(:shed, 0.0, 2.0, 6.0, 9.0).shape, :iron)
  expect far.try_label(point(2.5, 4.5)) == [(1, 0)]
  expect sight.cells(drawn(far))[0][1].style
    == tui.Style { color: Paint.sign.rgb.color(), background: :red, reverse: true }
}

test "a label that has no room is left out" {
  var picture = Picture.new(small_view)
  picture.label_near(point(3.0, 3.0), "too long")
  expect drawn(picture).text().is_blank()
  picture.fill(block(:shed, 2.0, 0.0, 4.0, 6.0).shape, :first)
  expect picture.try_label() == []
}
