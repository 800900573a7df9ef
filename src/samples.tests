// Meshes and checks that several modules' tests use.

import random

import ./geometry { Point }
import ./mesh { Mesh, NamedEdge, Triangle }
import ./problem { Condition, Material, Problem }
import ./triangulation { Triangulation }

// A mesh of the material "a", with no named edges.
pub fn plain(places: [(F64, F64)], triangles: [[Int; 3]]) -> Mesh {
  Mesh {
    points: places.map(((x, y)) => Point { x, y }),
    triangles: triangles.map(corners => Triangle { corners, material: "a" }),
    edges: [],
  }
}

// A plate of unit squares, drawn with its top row first. Each letter names a square's material, and
// a space leaves it out. Edges on the drawing's frame are named "left", "right", "top" and
// "bottom".
pub fn tiles(rows: [Str]) -> Mesh {
  var plate = Mesh { points: [], triangles: [], edges: [] }
  for from_top, row in rows {
    y = rows.size - 1 - from_top
    for x, letter in row.bytes {
      if letter == ' ' { continue }
      a = vertex_at(edit plate, x, y)
      b = vertex_at(edit plate, x + 1, y)
      c = vertex_at(edit plate, x + 1, y + 1)
      d = vertex_at(edit plate, x, y + 1)
      for corners in [[a, b, c], [a, d, c]] {
        plate.triangles.push(Triangle { corners, material: "{Char(letter)}" })
      }

      if x == 0 { plate.edges.push(NamedEdge { ends: [a, d], name: "left" }) }
      if x == row.size - 1 { plate.edges.push(NamedEdge { ends: [b, c], name: "right" }) }
      if y == 0 { plate.edges.push(NamedEdge { ends: [a, b], name: "bottom" }) }
      if from_top == 0 { plate.edges.push(NamedEdge { ends: [d, c], name: "top" }) }
    }
  }

  plate
}

pub fn vertex_at(edit plate: Mesh, x: Int, y: Int) -> Int {
  point = Point { x: F64(x), y: F64(y) }
  plate.points.push_unique(point)
  plate.points.find(point) else panic("it was just added")
}

// A problem on a mesh of the materials "a" and "b".
pub fn posed(
  plate: Mesh,
  conditions: List<(Text, Condition)>,
  a: Material = Material { conductivity: 1.0 },
  b: Material = Material { conductivity: 1.0 },
) -> Problem {
  Problem {
    mesh: plate,
    materials: Map.of_pairs([("a", a), ("b", b)]),
    conditions: Map.of_pairs(conditions),
  }
}

// A drawing of tiles, with a condition on each side of its frame.
pub fn framed(
  rows: [Str],
  left: Condition = :insulated,
  right: Condition = :insulated,
  top: Condition = :insulated,
  bottom: Condition = :insulated,
  a: Material = Material { conductivity: 1.0 },
  b: Material = Material { conductivity: 1.0 },
) -> Problem {
  posed(tiles(rows), [("left", left), ("right", right), ("top", top), ("bottom", bottom)], a, b)
}

// A crooked plate with two materials, sources, every kind of condition and an edge inside it.
pub fn random_problem(seed: Int) -> Problem {
  var rng = random.new(seed)
  level = rng.normal()
  var problem = framed(
    ["ab ", "bab"],
    left: :fixed(level),
    right: :inflow(rng.normal()),
    top: :exchange(coefficient: (3.0 * rng.normal()).exp(), ambient: rng.normal()),
    bottom: if rng.chance(0.5) { :fixed(level) } else { :insulated },
    a: Material { conductivity: (3.0 * rng.normal()).exp(), source: rng.normal() },
    b: Material { conductivity: (3.0 * rng.normal()).exp(), source: rng.normal() },
  )

  problem.mesh.edges.push(NamedEdge { ends: [0, 2], name: "wire" })
  problem.conditions["wire"] = if rng.chance(0.5) { :fixed(level) } else { :inflow(rng.normal()) }
  for edit point in problem.mesh.points {
    point += Point { x: rng.float(), y: rng.float() }.scale(0.3)
  }

  problem
}

// Refines a mesh unevenly, by marking a third of its triangles at random in each round.
pub fn scattered(coarse: Mesh, rounds: Int, seed: Int = 0) -> Triangulation {
  var rng = random.new(seed), current = Triangulation(coarse)
  for _ in 0..rounds {
    count = current.cells.size
    current = current.refined(List.filled_by(count / 3 + 1, _ => rng.below(count)))
  }

  current
}

// Checks the spec's rules for a refined mesh, by brute force and from the coordinates alone.
pub fn expect_refinement(coarse: Mesh, fine: Mesh) {
  var areas = List.filled(coarse.triangles.size, 0.0)
  for triangle in fine.triangles {
    [a, b, c] = triangle.corners
    for side in [[a, b], [b, c], [c, a]] {
      expect fine.points.count(point => is_on_edge(fine, side, point)) == 2
    }

    parent = coarse.triangles.find_where(around => {
      triangle.corners.all(at => is_in_triangle(coarse, around.corners, fine.points[at]))
    }) else panic("a triangle is outside every coarse one")

    expect triangle.material == coarse.triangles[parent].material
    areas[parent] += area(fine.points[a], fine.points[b], fine.points[c])
  }

  for at, triangle in coarse.triangles {
    [a, b, c] = triangle.corners
    expect areas[at].is_near(area(coarse.points[a], coarse.points[b], coarse.points[c]), slack)
  }

  expect_names_kept(coarse, fine)
}

fn expect_names_kept(coarse: Mesh, fine: Mesh) {
  var lengths = List.filled(coarse.edges.size, 0.0)
  for edge in fine.edges {
    expect fine.triangles.any(triangle => edge.ends.all(end => triangle.corners.has(end)))
    parent = coarse.edges.find_where(along => {
      edge.ends.all(end => is_on_edge(coarse, along.ends, fine.points[end]))
    }) else panic("an edge is off every coarse one")

    expect edge.name == coarse.edges[parent].name
    lengths[parent] += length(fine, edge.ends)
  }

  for at, edge in coarse.edges { expect lengths[at].is_near(length(coarse, edge.ends), slack) }
}

const slack = 1e-12

pub fn area(a: Point, b: Point, c: Point) -> F64 { (b - a).cross(c - a).abs() / 2.0 }

fn length(plate: Mesh, ends: [Int; 2]) -> F64 {
  (plate.points[ends[0]] - plate.points[ends[1]]).length()
}

fn is_on_edge(plate: Mesh, ends: [Int; 2], point: Point) -> Bool {
  (a, b) = (plate.points[ends[0]], plate.points[ends[1]])
  (a - point).dot(b - point) <= 0.0 and area(a, b, point) <= slack
}

fn is_in_triangle(plate: Mesh, corners: [Int; 3], point: Point) -> Bool {
  (a, b, c) = (plate.points[corners[0]], plate.points[corners[1]], plate.points[corners[2]])
  area(a, b, point) + area(b, c, point) + area(c, a, point) <= area(a, b, c) + slack
}
