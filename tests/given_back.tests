// A solution's mesh has to be accepted when it's given back. That's most at risk where the coarse
// mesh is only just accepted.

import trifem { Material, Mesh, NamedEdge, Options, Point, Problem }

import ../src/mesh
import ../src/samples { plain, posed }

// A heated plate, whose named edges are all held at 0.
fn heated(take plate: Mesh) -> Problem {
  posed(plate, [("cold", :fixed(0.0))], Material { conductivity: 1.0, source: 1.0 })
}

fn with_cold(take plate: Mesh, sides: List<[Int; 2]>) -> Mesh {
  plate.edges.append(sides.map(ends => NamedEdge { ends, name: "cold" }))
  plate
}

fn placed(take plate: Mesh, angle: F64, distance: F64) -> Mesh {
  for edit point in plate.points {
    point = point.rotate(Point { x: angle.cos(), y: angle.sin() })
    point.x += distance
  }

  plate
}

// A unit square, and a block whose face is `width` from its right side, from `low` up to `high`.
fn blocks(width: F64, low: F64, high: F64) -> Mesh {
  square = [(0.0, 0.0), (1.0, 0.0), (1.0, 1.0), (0.0, 1.0)]
  block = [(1.0 + width, low), (2.0, 0.0), (2.0, 1.0), (1.0 + width, high)]
  with_cold(plain(square[..] + block, [[0, 1, 2], [0, 2, 3], [4, 5, 6], [4, 6, 7]]), [
    [0, 3],
    [5, 6],
  ])
}

fn expect_given_back(plate: Mesh, options: Options) {
  solution = trifem.solve(heated(plate), options)
  expect trifem.solve(heated(solution.mesh), Options { max_rounds: 1 }) succeeds
}

test "a named slit that's barely wide enough for its survey coordinates stays open" {
  slit = with_cold(blocks(1e-7, 0.0, 1.0), [[1, 2], [4, 7]])
  expect_given_back(placed(slit, 0.1, 7e6), Options { max_triangles: 400 })
}

test "a sliver that's barely thick enough is judged alike from each of its corners" {
  corners = each([0, 1, 2], [1, 2, 0], [2, 0, 1])
  sliver = plain([(0.0, 0.0), (1.0, 0.0), (0.3, 1.174e-14)], [corners])
  plate = placed(with_cold(sliver, [[0, 1], [1, 2]]), 0.6, 0.0)
  mesh.check(plate) catch :flat_triangle(_) { return }
  expect_given_back(plate, Options { max_rounds: 1 })
}
