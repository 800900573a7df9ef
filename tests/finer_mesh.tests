// A field on a finer mesh lies between the coarse field and the true one. So the true error is at
// least the difference between the two, whatever the problem, and the estimate has to be too.

import random
import trifem { Options, Problem, Solution }

import ../fixtures/measures { area }
import ../fixtures/samples { RoundCount, random_problem }

type Tenfolds = Int where -3 <= it <= 3

// Its materials are scattered, so that they may meet crosswise, and its triangles are stretched.
fn awkward_problem(seed: u32, stretch: Tenfolds, contrast: Tenfolds) -> Problem {
  var problem = random_problem(seed), rng = random.new(seed)
  for edit point in problem.mesh.points { point.x *= 10.0.powi(stretch) }
  for edit triangle in problem.mesh.triangles {
    triangle.material = if rng.chance(0.5) { "a" } else { "b" }
  }

  problem.materials["b"].conductivity *= 10.0.powi(contrast)
  if rng.chance(0.5) {
    for name in ["a", "b"] { problem.materials[name].source = 0.0 }
  }

  problem
}

// Returns the energy norm of what the fluxes change by, if every triangle is split a few times.
fn change_on_refining(problem: Problem, coarse: Solution) -> F64 {
  // Each triangle gets a material that's named for its position, so that its pieces can be traced.
  var traced = Problem { ..problem, mesh: coarse.mesh }
  for at, triangle in coarse.mesh.triangles {
    traced.materials["{at}"] = problem.materials[triangle.material]
    traced.mesh.triangles[at].material = "{at}"
  }

  fine = trifem.solve(traced, Options { tolerance: 0.0, share: 1, max_rounds: 5 })
  var energy = 0.0
  for at, piece in fine.mesh.triangles {
    parent = piece.material.to_int() else panic("each material is named for a position")
    [a, b, c] = piece.corners
    weight = area(fine.mesh.points[a], fine.mesh.points[b], fine.mesh.points[c])
      / traced.materials[piece.material].conductivity
    energy += (fine.fluxes[at] - coarse.fluxes[parent]).length_squared() * weight
  }

  energy.sqrt()
}

test "refining never changes the field by more than its estimated error" (
  seed: u32,
  stretch: Tenfolds,
  contrast: Tenfolds,
  rounds: RoundCount,
) {
  problem = awkward_problem(seed, stretch, contrast)
  coarse = trifem.solve(problem, Options { tolerance: 0.0, max_rounds: rounds })
  expect change_on_refining(problem, coarse) <= coarse.history[rounds - 1].error
}
