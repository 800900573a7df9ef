import random

import ../fixtures/samples { plain, tiles, turned }
import ./refinements { expect_refinement }

test "splitting a triangle splits the neighbor across its longest side" {
  refined = Triangulation(tiles(["ab"])).refined([0])
  expect refined.points[6..] == [Point { x: 0.5, y: 0.5 }]
  expect refined.cells.map(cell => cell.origin) == [0, 0, 1, 1, 2, 3]
}

test "marking nothing changes nothing" {
  coarse = Triangulation(tiles(["ab"]))
  expect coarse.refined([]) == coarse
}

test "a ring of triangles whose longest sides tie is split all the way round" {
  rim: List<(F64, F64)> = [(5.0, 0.0), (3.0, 4.0), (0.0, 5.0), (-4.0, 3.0)]
  places = [(0.0, 0.0)] + rim + rim.map(((x, y)) => (-x, -y))
  coarse = plain(places, List.filled_by(8, at => [at + 1, (at + 1) % 8 + 1, 0]))
  refined = Triangulation(coarse).refined([0])
  expect refined.cells.size == 24
  expect_refinement(coarse, refined.to_mesh(coarse))
}

test "any marks on a crooked plate give a sound refinement" (seed: u32) {
  var rng = random.new(seed), coarse = tiles(["ab ", "cad"])
  coarse.edges.push(NamedEdge { ends: [0, 2], name: "inside" })
  for edit point in coarse.points { point += Point { x: rng.float(), y: rng.float() }.scale(0.3) }

  var current = Triangulation(coarse)
  for _ in 0..4 {
    marked = List.filled_by(rng.between(1, 4), _ => rng.below(current.cells.size))
    refined = current.refined(marked)
    expect marked.all(at => not refined.cells.has(current.cells[at]))
    expect_refinement(current.to_mesh(coarse), refined.to_mesh(coarse))
    current = refined
  }
}

test "triangles don't get thinner as they get smaller" {
  var current = Triangulation(plain([(0.0, 0.0), (5.0, 0.0), (1.0, 2.0)], [[0, 1, 2]]))
  var shapes = List<List<F64>>()
  corner = each(0..3)
  for _ in 0..30 {
    current = current.refined(current.cells_at[corner])
    for cell in current.cells {
      [a, b, c] = cell.corners().map(at => current.points[at]) else panic("it has three corners")
      sides = [b - a, c - b, a - c]
      shapes.push_unique(sides.map(side => side.length_squared() / (b - a).cross(c - a)).sorted())
    }
  }

  expect shapes.size <= 4
}

test "a slit's gap is measured at the end of its shorter face, on either side" {
  width = 1.0 / 1024.0
  (left_length, right_length) = each((1.0, 4.0), (4.0, 1.0))
  left_top = (0.0, left_length)
  right_top = (width * right_length, right_length)
  var plate = plain(
    [(0.0, 0.0), left_top, right_top, (-9.0, 0.0), (9.0, 0.0), (0.0, -9.0)],
    [[0, 1, 3], [0, 3, 5], [0, 5, 4], [0, 4, 2]],
  )

  plate.edges = [1, 2].map(top => NamedEdge { ends: [0, top], name: "face" })
  if each(false, true) { plate.triangles.reverse() }
  expect Triangulation(plate).gap_at(0) is some(gap) and gap.is_near(width, 1e-9)
}

test "a mesh that's refined toward the middle of a short side is accepted until it's too fine" (
  seed: u32,
) {
  var rng = random.new(seed)
  (angle, distance) = (7.0 * rng.float(), 1.0.ldexp(42) * (1.0 - 0.005 * rng.float()))
  spike = plain([(0.0, 0.0), (1.0, 0.0), (0.5, 20.0)], [[0, 1, 2]])
  plate = turned(spike, angle, Point { x: distance, y: 0.0 })
  middle = geometry.midpoint(plate.points[0], plate.points[1])
  var current = Triangulation(plate)
  while not current.is_too_fine() {
    expect mesh.check(current.to_mesh(plate)) succeeds
    current = current.refined(current.cells_at[current.points.find(middle) else 0])
  }
}
