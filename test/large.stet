// Solves meshes of a real size, and prints how long each took.

import trifem { Material, NamedEdge, Options, Point, Problem, ProblemError, Solution }

import ../fixtures/samples { elbow, elbow_conductance, plain, posed }
import ./timing { Wrong, check_near, timed, timed_solve }

// A strip that's one square wide, and runs along `direction` from its "top" to its "bottom". It
// conducts 1, and has a drop of 1.
fn strip(square_count: Size, direction: Point, longest_side: F64? = none) -> Problem {
  last = 2 * square_count
  var mesh = plain([], List.filled_by(last, at => [at, at + 1, at + 2]))
  for step in 0..=square_count {
    mesh.points.push(direction.scale(F64(step)))
    mesh.points.push(direction.scale(F64(step)) + direction.perpendicular())
  }

  mesh.edges = [
    NamedEdge { ends: [0, 1], name: "top" },
    NamedEdge { ends: [last, last + 1], name: "bottom" },
  ]

  foil = Material { conductivity: 1.0, longest_side }
  posed(mesh, [("top", :fixed(1.0)), ("bottom", :fixed(0.0))], foil)
}

fn solve_and_check(name: Str, problem: Problem, options: Options, conductance: F64) -> Solution {
  (solution, _) = timed_solve(name, problem, options)
  check_near(name, solution.inflows["top"], conductance, 1e-5 * conductance)
  solution
}

fn is_over_budget(problem: Problem, options: Options) -> Bool {
  _ = trifem.solve(problem, options) catch ProblemError(:side_over_budget(_, _)) { return true }
  false
}

fn check_refusal(name: Str, problem: Problem, options: Options) {
  (is_refused, _) = timed(
    name,
    () => is_over_budget(problem, options),
    found => {
      if found { "refused for the budget" } else { "solved" }
    },
  )

  if not is_refused { fail Wrong { name, reason: "it was solved" } }
}

fn main() {
  finest = Options { tolerance: 0.0, max_triangles: 1_000_000 }
  refined = solve_and_check("elbow", elbow(), finest, elbow_conductance)
  again = Problem { ..elbow(), mesh: refined.mesh }
  _ = solve_and_check("refined elbow", again, Options {}, elbow_conductance)

  (along_x, along_y) = (Point { x: 1.0, y: 0.0 }, Point { x: 0.0, y: 1.0 })
  for direction in [along_x, along_y] {
    _ = solve_and_check("strip", strip(50_000, direction), Options {}, 1.0 / 50_000.0)
  }

  // Each square becomes 1,024 triangles.
  options = Options { max_triangles: 1_000_000 }
  sized = solve_and_check("sized strip", strip(976, along_x, 0.0625), options, 1.0 / 976.0)
  check_near("sized strip's triangles", F64(sized.mesh.triangles.size), 999_424.0, 0.0)
  check_refusal("oversized strip", strip(976, along_x, 1e-300), options)
}
