import ../fixtures/sketches { at }

test "the first of two points that are within the resolution stands for both, across any square" {
  first = at(each(0.0, -0.0, 3.9, 4.0, -4.0), 0.0)
  var vertices = Vertices([first, at(9.0, 9.0)], 1.0)
  expect vertices.add(first + at(each(-0.9, 0.9), 0.1)) == 0
  expect vertices.find(first + at(0.0, 1.1)) is none and vertices.add(first + at(0.0, 1.1)) == 2
  expect vertices.points.size == 3 and vertices.points[0] == first
}

fn grid() -> PointTree {
  PointTree(List.filled_by(400, step => at(F64(step / 20), F64(step % 20))))
}

test "a tree gives the nearest of its points, if that's within the distance" {
  expect grid().nearest_within(at(3.25, 7.0), each(0.25, 5.0)) == at(3.0, 7.0)
  expect grid().nearest_within(at(3.25, 7.0), 0.24) is none
}

test "a tree gives just the points that are along a line" {
  found = grid().along(Line { from: at(0.0, 0.0), to: at(6.0, 3.0) }, 0.1)
  expect found.sorted_by(point => point.x)
    == [at(0.0, 0.0), at(2.0, 1.0), at(4.0, 2.0), at(6.0, 3.0)]
}
