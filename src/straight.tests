import math { tau }

fn ring(count: Int) -> List<Edge> { List.filled_by(count, at => Edge(at, (at + 1) % count)) }

test "a stretch runs through points that line up, and ends at a turn or a branch" {
  points = [(1.0, 0.0), (2.0, 1e-15), (3.0, 0.0), (3.0, 1.0), (1.5, 0.5), (0.0, 0.0)].map(
    ((x, y)) => Point { x, y }
  )
  expect stretches(points, ring(6), 1e-13) == [[2, 1, 0, 5], [2, 3], [3, 4, 5]]
  expect stretches(points, ring(6) + [Edge(1, 4)], 1e-13).size == 6
}

test "a curve isn't straightened by more than the resolution, however fine it is" {
  points = List.filled_by(400, at => {
    Point { x: (tau * F64(at) / 400.0).cos(), y: (tau * F64(at) / 400.0).sin() }
  })

  found = stretches(points, ring(400), 0.01)
  expect found.sum(stretch => stretch.size - 1) == 400
  for stretch in found {
    chord = Line { from: points[stretch[0]], to: points[stretch[stretch.size - 1]] }
    expect stretch.all(vertex => chord.distance_to(points[vertex]) <= 0.01)
  }
}
