// Makes and checks refined meshes, for several modules' tests.

import random

import ../fixtures/measures { area }
import ./geometry { Point }
import ./mesh { Mesh }
import ./triangulation { Triangulation }

// Refines a mesh unevenly, by marking a third of its triangles at random in each round.
pub fn scattered(coarse: Mesh, rounds: Int, seed: Int = 0) -> Triangulation {
  var rng = random.new(seed), current = Triangulation(coarse)
  for _ in 0..rounds {
    count = current.cells.size
    current = current.refined(List.filled_by(count / 3 + 1, _ => rng.below(count)))
  }

  current
}

// Checks the spec's rules for a refined mesh, by brute force and from the coordinates alone.
pub fn expect_refinement(coarse: Mesh, fine: Mesh) {
  var areas = List.filled(coarse.triangles.size, 0.0)
  for triangle in fine.triangles {
    [a, b, c] = triangle.corners
    for side in [[a, b], [b, c], [c, a]] {
      expect fine.points.count(point => is_on_edge(fine, side, point)) == 2
    }

    parent = coarse.triangles.find_where(around => {
      triangle.corners.all(at => is_in_triangle(coarse, around.corners, fine.points[at]))
    }) else panic("a triangle is outside every coarse one")

    expect triangle.material == coarse.triangles[parent].material
    areas[parent] += area(fine.points[a], fine.points[b], fine.points[c])
  }

  for at, triangle in coarse.triangles {
    [a, b, c] = triangle.corners
    expect areas[at].is_near(area(coarse.points[a], coarse.points[b], coarse.points[c]), slack)
  }

  expect_names_kept(coarse, fine)
}

fn expect_names_kept(coarse: Mesh, fine: Mesh) {
  var lengths = List.filled(coarse.edges.size, 0.0)
  for edge in fine.edges {
    expect fine.triangles.any(triangle => edge.ends.all(end => triangle.corners.has(end)))
    parent = coarse.edges.find_where(along => {
      edge.ends.all(end => is_on_edge(coarse, along.ends, fine.points[end]))
    }) else panic("an edge is off every coarse one")

    expect edge.name == coarse.edges[parent].name
    lengths[parent] += length(fine, edge.ends)
  }

  for at, edge in coarse.edges { expect lengths[at].is_near(length(coarse, edge.ends), slack) }
}

const slack = 1e-12

fn length(plate: Mesh, ends: [Int; 2]) -> F64 {
  (plate.points[ends[0]] - plate.points[ends[1]]).length()
}

fn is_on_edge(plate: Mesh, ends: [Int; 2], point: Point) -> Bool {
  (a, b) = (plate.points[ends[0]], plate.points[ends[1]])
  (a - point).dot(b - point) <= 0.0 and area(a, b, point) <= slack
}

fn is_in_triangle(plate: Mesh, corners: [Int; 3], point: Point) -> Bool {
  (a, b, c) = (plate.points[corners[0]], plate.points[corners[1]], plate.points[corners[2]])
  area(a, b, point) + area(b, c, point) + area(c, a, point) <= area(a, b, c) + slack
}
