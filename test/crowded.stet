// A point that very many triangles share mustn't make a round much slower than a strip's.

import math { tau }
import random
import trifem { Material, Mesh, NamedEdge, Options, Point, Problem, Triangle }

import ../fixtures/sketches { toward }
import ./timing { check_time, timed_solve }

const triangle_count = 60_000

// A cost that's quadratic in the triangles at a point takes over a hundred times as long.
const max_slowdown = 15

fn foil(corners: [Int; 3]) -> Triangle { Triangle { corners, material: "foil" } }

fn strip() -> Mesh {
  Mesh {
    points: List.filled_by(triangle_count + 2, at => Point { x: F64(at / 2), y: F64(at % 2) }),
    triangles: List.filled_by(triangle_count, at => foil([at, at + 1, at + 2])),
    edges: [NamedEdge { ends: [0, 1], name: "cold" }],
  }
}

// A disc, whose center is point 0.
fn fan() -> Mesh {
  rim = List.filled_by(triangle_count, at => toward(tau * F64(at) / F64(triangle_count)))
  Mesh {
    points: [Point.zero()] + rim,
    triangles: List.filled_by(rim.size, at => foil([0, at + 1, (at + 1) % rim.size + 1])),
    edges: List.filled_by(rim.size, at => NamedEdge {
      ends: [at + 1, (at + 1) % rim.size + 1],
      name: "cold",
    }),
  }
}

// The same mesh, with its points and its triangles in a random order.
fn shuffled(take mesh: Mesh) -> Mesh {
  var rng = random.new(1), numbers = List.filled_by(mesh.points.size, at => Int(at))
  rng.shuffle(edit numbers)
  rng.shuffle(edit mesh.triangles)
  for at, point in copy mesh.points { mesh.points[numbers[at]] = point }
  for edit triangle in mesh.triangles {
    for edit corner in triangle.corners { corner = numbers[corner] }
  }

  for edit edge in mesh.edges {
    for edit end in edge.ends { end = numbers[end] }
  }

  mesh
}

// Points 0 and 1 are both joined to each point of a line between them, and are on the outline.
fn kite() -> Mesh {
  steps = triangle_count / 2
  line = List.filled_by(steps + 1, at => Point { x: F64(at) / F64(steps) - 0.5, y: 0.0 })
  Mesh {
    points: [Point { x: 0.0, y: 1.0 }, Point { x: 0.0, y: -1.0 }] + line,
    triangles: List.filled_by(2 * steps, at => foil([at % 2, at / 2 + 2, at / 2 + 3])),
    edges: [NamedEdge { ends: [0, 2], name: "cold" }],
  }
}

fn time_of(name: Str, take mesh: Mesh) -> Duration {
  problem = Problem {
    mesh,
    materials: Map.of_pairs([("foil", Material { conductivity: 1.0, source: 1.0 })]),
    conditions: Map.of_pairs([("cold", :fixed(0.0))]),
  }

  timed_solve(name, problem, Options { tolerance: 0.0, max_rounds: 2 }).1
}

fn main() {
  strip_took = time_of("strip", strip())
  for (shape, mesh) in [("fan", fan()), ("kite", kite())] {
    for (name, ordered) in [(copy shape, mesh), ("shuffled {shape}", shuffled(mesh))] {
      check_time(name, time_of(name, ordered), strip_took * max_slowdown)
    }
  }
}
