// Plates with a gap so narrow that it's likelier to come from rounding than to be meant.

import trifem { Condition, Mesh, NamedEdge, Options, Point, Problem, Triangle }

import ../src/samples { plain, posed }

const once = Options { max_rounds: 1 }

// "left" is fixed at 1 and "right" at 0.
fn driven(take plate: Mesh, left: List<[Int; 2]>, right: [Int; 2]) -> Problem {
  plate.edges = left.map(ends => NamedEdge { ends, name: "left" })
  plate.edges.push(NamedEdge { ends: right, name: "right" })
  posed(plate, [("left", :fixed(1.0)), ("right", :fixed(0.0))])
}

fn with_faces(
  take problem: Problem,
  faces: List<[Int; 2]>,
  condition: Condition = :insulated,
) -> Problem {
  for ends in faces { problem.mesh.edges.push(NamedEdge { ends, name: "face" }) }
  problem.conditions["face"] = condition
  problem
}

// A rectangle whose point 6 is on side [4, 5] if `x` is 5/3.
fn t_junction(x: F64) -> Problem {
  plate = plain(
    [(0.0, 0.0), (3.0, 0.0), (3.0, 5.0), (0.0, 5.0), (1.0, 1.0), (2.0, 4.0), (x, 3.0)],
    [[0, 1, 4], [0, 4, 3], [4, 5, 3], [3, 5, 2], [4, 1, 6], [1, 2, 6], [6, 2, 5]],
  )

  driven(plate, [[0, 3]], [1, 2])
}

// One block covers x from 0 to 1, and the other from `start` to 2. Their faces are [1, 2] and
// [4, 7].
fn blocks(start: F64) -> Problem {
  first = [(0.0, 0.0), (1.0, 0.0), (1.0, 1.0), (0.0, 1.0)]
  second = [(start, 0.0), (2.0, 0.0), (2.0, 1.0), (start, 1.0)]
  driven(plain(first[..] + second, [[0, 1, 2], [0, 2, 3], [4, 5, 6], [4, 6, 7]]), [[0, 3]], [5, 6])
}

test "a point that's rounded off its neighbor's side is refused" {
  expect trifem.solve(t_junction(each(1.666667, 1.667)), once) fails _
  expect trifem.solve(t_junction(5.0 / 3.0)) fails :hanging_point(6)
}

test "that plate is whole once it's joined, and has a slit once its faces are named" {
  set_time_limit(120s)  // The default options refine the slit to a large mesh.

  var joined = t_junction(1.666667)
  joined.mesh.triangles[2].corners = [4, 6, 3]
  joined.mesh.triangles.push(Triangle { corners: [6, 5, 3], material: "a" })
  expect trifem.solve(joined).inflows["left"].is_near(5.0 / 3.0, 1e-12)

  slit = with_faces(t_junction(1.666667), [[4, 5], [4, 6], [5, 6]])
  expect trifem.solve(slit).inflows["left"].is_near(1.087, 0.0005)
}

test "blocks that nearly touch are refused, unless both faces are named" {
  problem = blocks(1.0000001)
  expect trifem.solve(problem) fails _
  expect trifem.solve(with_faces(problem, [each([1, 2], [4, 7])])) fails _
  expect trifem.solve(with_faces(problem, [[1, 2], [4, 7]])).inflows.all((_, flow) => flow == 0.0)
}

test "a gap of a thousandth or more is taken as meant, in any units and at any angle" {
  start = each(1.0009, 1.001, 1.0011)
  angle = each(0.0, 30.0).to_radians()
  turn = Point { x: angle.cos(), y: angle.sin() }.scale(each(1.0, 1000.0, 0.001))
  var problem = blocks(start)
  for edit point in problem.mesh.points { point = point.rotate(turn) }
  if start < 1.001 {
    expect trifem.solve(problem) fails _
  } else {
    expect trifem.solve(problem) succeeds
  }
}

test "thin material isn't a gap" {
  strip = plain([(0.0, 0.0), (1e4, 0.0), (1e4, 1.0), (0.0, 1.0)], [[0, 1, 2], [0, 2, 3]])
  expect trifem.solve(driven(strip, [[0, 3]], [1, 2])).inflows["left"].is_near(0.0001, 1e-12)
}

test "a small step in the outline isn't a gap" {
  squares = [(0.0, 0.0), (1.0, 0.0), (2.0, 0.0), (0.0, 1.0), (1.0, 1.0), (2.0, 1.0)]
  plate = plain(squares[..] + [(0.0, 1.0001), (1.0, 1.0001)], [
    [0, 1, 4],
    [0, 4, 3],
    [1, 2, 5],
    [1, 5, 4],
    [3, 4, 7],
    [3, 7, 6],
  ])

  expect trifem.solve(driven(plate, [[0, 3], [3, 6]], [2, 5])).inflows["left"].is_near(0.5, 0.00005)
}
