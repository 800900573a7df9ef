import ../fixtures/sketches { box, line, polygon }

fn check_second(places: [(F64, F64)]) {
  check(Drawing { shapes: [box("a", 0.0, 0.0, 1.0, 1.0), polygon("b", places)] })
}

test "a coordinate has to be one that a mesh could have" {
  far = each(F64.nan(), F64.infinity(), -1.1e150)
  expect check_second([(0.0, 0.0), (1.0, 0.0), (0.0, far)]) fails :shape_out_of_range(1)
  lines = [line("x", [(0.0, 0.0), (far, 0.0)])]
  expect check(Drawing { shapes: [], lines }) fails :line_out_of_range(0)
}

test "a shape needs three corners, and a repeat doesn't count" {
  expect check_second([(0.0, 0.0), (1.0, 0.0), (0.0, 0.0)][..each(0..=3)]) fails :too_few_corners(1)
  expect check_second([(0.0, 0.0), (1.0, 0.0), (0.0, 1.0), (each(0.0, 1e-17), 0.0)]) succeeds
  expect check_second([(0.0, 0.0), (1.0, 0.0), (1.0, 0.0), (0.0, 1.0)]) succeeds
}

test "a shape whose corners line up, to within rounding, has no area" {
  expect check_second([
    (0.0, 0.0),
    (2.0, 6.0),
    (each(5.0 / 3.0, 1.6666666666666663), 5.0),
  ]) fails :flat_shape(1)
  expect check_second([(0.0, 0.0), (1.0, 0.0), (1.0, 1e-15), (0.0, 1e-15)]) fails :flat_shape(1)
  expect check_second([(0.0, 0.0), (2.0, 6.0), (1.666667, 5.0)]) succeeds
}

test "a shape can't cross or touch itself, or double back" {
  places = each<List<(F64, F64)>>(
    [(0.0, 0.0), (2.0, 2.0), (2.0, 0.0), (0.0, 1.0)],
    [(0.0, 0.0), (2.0, 2.0), (2.0, 0.0), (0.0, 2.0)],
    [(0.0, 0.0), (2.0, 0.0), (2.0, 2.0), (1.0, 0.0), (0.0, 2.0)],
    [(0.0, 0.0), (2.0, 0.0), (1.0, 1.0), (2.0, 2.0), (0.0, 2.0), (1.0, 1.0)],
    [(0.0, 0.0), (3.0, 0.0), (2.0, 0.0), (2.0, 2.0)],
    [(0.0, 0.0), (1.0, 0.0), (0.0, 1.0), (0.0, 0.0), (1.0, 0.0), (0.0, 1.0)],
  )

  expect check_second(places) fails :crossed_shape(1)
  expect check_second(places.reversed()) fails :crossed_shape(1)
}
