import ./fixtures { small_view }

test "north is up, and what's out of view has no cell" {
  expect small_view.cell_at(point(0.1, 5.9)) == (0, 0)
    and small_view.cell_at(point(5.9, 0.1)) == (5, 2)
  expect small_view.cell_at(each(point(-0.1, 3.0), point(6.0, 3.0), point(3.0, 6.1))) is none
  expect small_view.on_ground(1.0, 1.0) == point(1.0, 4.0)
}

test "a camera pans only for a place that's near its edge or beyond" {
  expect small_view.panned_to_show(point(1.0, 5.0)) == small_view
  expect small_view.panned_to_show(point(20.0, 3.0)).cell_at(point(20.0, 3.0)) == (5, 1)
  expect small_view.panned_to_show(point(-9.0, -9.0)).cell_at(point(-9.0, -9.0)) == (0, 2)
}
