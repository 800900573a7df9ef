import math

import ./fixtures/samples { RoundCount, elbow, framed, random_problem, reason_against }
import ./src/refinements { expect_refinement }

test "a field that the coarse mesh gets right isn't refined" {
  wall = framed(["ab"], left: :fixed(8.0), right: :fixed(0.0), b: Material { conductivity: 3.0 })
  solution = solve(wall)
  expect solution.stop == :tolerance_met and solution.history.size == 1
  expect solution.mesh.points == wall.mesh.points
  expect solution.values == [8.0, 2.0, 2.0, 8.0, 0.0, 0.0]
  expect solution.fluxes.all(flux => flux.x.is_near(6.0, 1e-12))
  expect solution.inflows["left"].is_near(6.0, 1e-12) and solution.inflows["top"] == 0.0
}

test "a plate that nothing flows through meets even a tolerance of 0" {
  solution = solve(framed(["ab"], left: :fixed(0.7)), Options { tolerance: 0.0 })
  expect solution.stop == :tolerance_met and solution.history.size == 1
  expect solution.inflows.all((_, flow) => flow == 0.0)
}

test "the options have the defaults and the ranges that the README gives" {
  expect Options {}
    == Options { tolerance: 0.01, share: 0.5, max_triangles: 200_000, max_rounds: none }
  expect Tolerance.of(each(-1e-300, F64.nan())) is none and Budget.of(0) is none
}

test "a bad mesh or problem is refused with a reason that can be shown" {
  var problem = framed(["a a"], left: :fixed(0.0))
  expect reason_against(problem)
    == "no fixed value or exchange sets the level of the part with point 4"
  problem.mesh.triangles.push(problem.mesh.triangles[0])
  expect reason_against(problem) == "triangle 4 overlaps another"
}

test "refining stops at the first round that meets the tolerance" {
  solution = solve(elbow(), Options { tolerance: 0.1 })
  expect solution.stop == :tolerance_met
  expect solution.history.find_where(round => round.relative_error <= 0.1)
    == solution.history.size - 1
}

test "a budget of triangles is used to the last one, and not beyond" {
  full = solve(elbow(), Options { max_rounds: 6 })
  expect full.stop == :round_budget and full.history.size == 6

  exact = solve(elbow(), Options { max_triangles: full.mesh.triangles.size })
  expect exact == Solution { ..full, stop: :triangle_budget }

  short = solve(elbow(), Options { max_triangles: full.mesh.triangles.size - 1 })
  expect short.stop == :triangle_budget and short.history.size == 5
}

test "a coarse mesh that's over the budget is solved as it is" {
  solution = solve(elbow(), Options { max_triangles: 1 })
  expect solution.stop == :triangle_budget and solution.mesh.triangles.size == 6
}

test "refining stops while the coordinates still tell the corners apart" {
  var distant = elbow()
  for edit point in distant.mesh.points { point.x += 1e12 }
  solution = solve(distant)
  expect solution.stop == :precision_limit
  expect meshes.check(solution.mesh) succeeds
}

test "each round splits the fewest triangles that hold the share" {
  (share, fraction) = each((Share.units(200_000), 0.2), (Share.units(700_000), 0.7))
  rounds = each(1..5)
  problem = random_problem(1)
  before = solve(problem, Options { share, max_rounds: rounds })
  after = solve(problem, Options { share, max_rounds: rounds + 1 })

  errors = before.squared_errors.sorted_by(error => -error)
  count = after.history[rounds - 1].marked_count
  expect math.sum(errors[..count - 1]) < fraction * math.sum(errors) <= math.sum(errors[..count])
  for at, triangle in before.mesh.triangles {
    if before.squared_errors[at] >= errors[count - 1] {
      expect not after.mesh.triangles.has(triangle)
    }
  }
}

// A solution lists a triangle's apex first, so the other two corners are where it will be cut.
fn base_of(triangle: Triangle) -> meshes.Edge {
  meshes.Edge(triangle.corners[1], triangle.corners[2])
}

test "a round splits just its worst triangles, and the neighbors that those need" (
  seed: u32,
  rounds: RoundCount,
) {
  problem = random_problem(seed)
  before = solve(problem, Options { tolerance: 0.0, max_rounds: rounds })
  after = solve(problem, Options { tolerance: 0.0, max_rounds: rounds + 1 })

  triangles = before.mesh.triangles
  worst_first = List.filled_by(triangles.size, at => at).sorted_by(at => -before.squared_errors[at])
  var halved =
    Set.of(worst_first[..after.history[rounds - 1].marked_count].map(at => base_of(triangles[at])))
  for _ in triangles {
    for triangle in triangles {
      [a, b, c] = triangle.corners
      if halved.has(meshes.Edge(a, b)) or halved.has(meshes.Edge(a, c)) {
        halved.add(base_of(triangle))
      }
    }
  }

  expect after.mesh.points.size == before.mesh.points.size + halved.size
  for triangle in triangles {
    expect after.mesh.triangles.has(triangle) != halved.has(base_of(triangle))
  }

  expect Round { ..after.history[rounds - 1], marked_count: 0 } == before.history[rounds - 1]
}

test "a solution's mesh refines the given one, and keeps its fixed values" (seed: u32) {
  problem = random_problem(seed)
  solution = solve(problem, Options { max_triangles: 50 })
  expect_refinement(problem.mesh, solution.mesh)
  for edge in solution.mesh.edges {
    :fixed(value) = problem.conditions[edge.name] else continue
    expect edge.ends.all(end => solution.values[end] == value)
  }
}

test "any number anywhere gives a finite answer or a refusal" (seed: u8, place: u8, number: F64) {
  var problem = random_problem(seed)
  match place % 8 {
    0 => problem.materials["a"].conductivity = number
    1 => problem.materials["b"].source = number
    2 => problem.conditions["right"] = :fixed(number)
    3 => problem.conditions["right"] = :inflow(number)
    4 => problem.conditions["top"] = :exchange(coefficient: number, ambient: 1.0)
    5 => problem.conditions["top"] = :exchange(coefficient: 1.0, ambient: number)
    6 => problem.mesh.points[3].y = number
    else => for edit point in problem.mesh.points { point = point.scale(number) }
  }

  solution = solve(problem, Options { max_rounds: 3 }) catch _ { return }
  numbers = solution.values + solution.squared_errors + solution.inflows.values()
  expect numbers.all(found => found.is_finite())
}

test "thin triangles are solved until rounding takes over, and then refused" {
  var rod = framed(["a"], left: :fixed(0.0), a: Material { conductivity: 1.0, source: 1.0 })
  for edit point in rod.mesh.points { point.x *= 1000.0 }
  expect solve(rod).values[1].is_near(500_000.0, 1.0)

  for edit point in rod.mesh.points { point.x *= 10_000.0 }
  expect solve(rod, Options { max_triangles: 1000 }) fails OutOfRange {}
}

test "the field can be read anywhere on the plate, up to its very edge" {
  solution = solve(framed(["aa"], left: :fixed(0.0), right: :fixed(6.0)))
  point = Point { x: each(0.0, 0.3, 1.0, 2.0000000000000004), y: each(-1e-17, 0.3, 1.0) }
  expect solution.value_at(point) is some(value) and value.is_near(3.0 * point.x, 1e-12)
}

test "a bent field is read from the triangle that holds the point" (seed: u32) {
  solution = solve(random_problem(seed), Options { max_rounds: 3 })
  largest = solution.values.map(value => value.abs()).max() else panic("there are points")
  for triangle in solution.mesh.triangles {
    var point = Point.zero(), expected = 0.0
    for at, weight in [0.001, 0.3, 0.699] {
      point += solution.mesh.points[triangle.corners[at]].scale(weight)
      expected += solution.values[triangle.corners[at]] * weight
    }

    expect solution.value_at(point) is some(value) and value.is_near(expected, 1e-12 * largest)
  }
}

test "there's no field off the plate" {
  solution = solve(elbow(), Options { max_rounds: 2 })
  expect solution.value_at(Point { x: each(1.5, -1e-9, 1e308, F64.infinity(), F64.nan()), y: 1.5 })
    is none
}
