// Solves meshes of a real size, and prints how long each took.

import trifem {
  Material, Mesh, NamedEdge, Options, Point, Problem, ProblemError, Solution, Triangle,
}

data WrongAnswer { name: Text, found: F64, expected: F64 }
data NotRefused {}

// A plate of conductivity 1, with a drop of 1 from its edges named "in" to those named "out".
fn resistor(take mesh: Mesh, longest_side: F64?) -> Problem {
  Problem {
    mesh,
    materials: Map.of_pairs([("foil", Material { conductivity: 1.0, longest_side })]),
    conditions: Map.of_pairs([("in", :fixed(1.0)), ("out", :fixed(0.0))]),
  }
}

fn elbow() -> Mesh {
  places = [(0, 0), (1, 0), (2, 0), (0, 1), (1, 1), (2, 1), (0, 2), (1, 2)]
  triangles = [[0, 1, 4], [0, 4, 3], [1, 2, 5], [1, 5, 4], [3, 4, 7], [3, 7, 6]]
  Mesh {
    points: places.map(((x, y)) => Point { x: F64(x), y: F64(y) }),
    triangles: triangles.map(corners => Triangle { corners, material: "foil" }),
    edges: [NamedEdge { ends: [6, 7], name: "in" }, NamedEdge { ends: [2, 5], name: "out" }],
  }
}

// A strip that's one square wide, and runs from end to end along `direction`.
fn strip(square_count: Size, direction: Point) -> Mesh {
  var mesh = Mesh { points: [], triangles: [], edges: [] }
  for step in 0..=square_count {
    mesh.points.push(direction.scale(F64(step)))
    mesh.points.push(direction.scale(F64(step)) + direction.perpendicular())
  }

  last = 2 * square_count
  mesh.triangles =
    List.filled_by(last, at => Triangle { corners: [at, at + 1, at + 2], material: "foil" })
  mesh.edges = [
    NamedEdge { ends: [0, 1], name: "in" },
    NamedEdge { ends: [last, last + 1], name: "out" },
  ]
  mesh
}

fn solve_and_check(
  name: Str,
  mesh: Mesh,
  options: Options,
  conductance: F64,
  longest_side: F64? = none,
) -> Solution {
  start = Clock.monotonic()
  solution = trifem.solve(resistor(mesh, longest_side), options)
  (size, rounds) = (solution.mesh.triangles.size, solution.history.size)
  Console.print("{name}: {size} triangles, {rounds} rounds, {Clock.monotonic() - start}")

  found = solution.inflows["in"]
  if not found.is_near(conductance, 1e-5 * conductance) {
    fail WrongAnswer { name, found, expected: conductance }
  }

  solution
}

fn check_refusal(problem: Problem, options: Options) {
  start = Clock.monotonic()
  _ = trifem.solve(problem, options) catch ProblemError(:side_over_budget(_, _)) {
    Console.print("refused for the budget: {Clock.monotonic() - start}")
    return
  }

  fail NotRefused {}
}

fn main() {
  finest = Options { tolerance: 0.0, max_triangles: 1_000_000 }
  refined = solve_and_check("elbow", elbow(), finest, 0.390850)
  _ = solve_and_check("refined elbow", refined.mesh, Options {}, 0.390850)
  for direction in [Point { x: 1.0, y: 0.0 }, Point { x: 0.0, y: 1.0 }] {
    _ = solve_and_check("strip", strip(50_000, direction), Options {}, 1.0 / 50_000.0)
  }

  // Each square becomes 1,024 triangles.
  options = Options { max_triangles: 1_000_000 }
  short = strip(976, Point { x: 1.0, y: 0.0 })
  sized = solve_and_check("sized strip", short, options, 1.0 / 976.0, longest_side: 0.0625)
  if sized.mesh.triangles.size != 999_424 {
    fail WrongAnswer {
      name: "sized strip",
      found: F64(sized.mesh.triangles.size),
      expected: 999_424.0,
    }
  }

  check_refusal(resistor(short, longest_side: 1e-300), options)
}
