// Compares the package with answers that are known from outside it.

import trifem { Material, Options, OutOfRange, Point, Problem, Solution, Tolerance }

import ../fixtures/samples { elbow, elbow_conductance, framed }

const options = Options { tolerance: 0.0, max_triangles: 6000 }

fn value_at(solution: Solution, x: F64, y: F64) -> F64 {
  solution.value_at(Point { x, y }) else panic("that point is on the plate")
}

test "an elbow's error falls at the best rate, despite its sharp corner" {
  solution = trifem.solve(elbow(), Options { ..options, max_triangles: each(10, 100, 500, 3000) })
  true_error = (solution.inflows["top"] - elbow_conductance).sqrt()
  last = solution.history[solution.history.size - 1]

  // If every triangle were split, the error would only fall with the cube root of their number.
  expect true_error * F64(last.triangle_count).sqrt() < 0.75
  expect true_error <= last.error <= 2.0 * true_error
}

// With a drop of 1, a solution's own energy is its inflow.
test "a tolerance that's said to be met is met by the true error, and not by far" {
  tolerance = each(0.3, 0.2, 0.1, 0.05, 0.03)
  solution = trifem.solve(elbow(), Options { tolerance })
  true_error = (1.0 - elbow_conductance / solution.inflows["top"]).sqrt()
  expect solution.stop == :tolerance_met
  expect tolerance / 2.0 <= true_error <= tolerance
}

test "a heated square's middle matches its Fourier series" {
  cold = trifem.Condition.fixed(0.0)
  square = framed(["a"], cold, cold, cold, cold, Material { conductivity: 1.0, source: 1.0 })
  solution = trifem.solve(square, options)
  expect value_at(solution, 0.5, 0.5).is_near(0.0736713, 2e-4)
  expect solution.inflows.all((_, flow) => flow.is_near(-0.25, 1e-3))
}

test "a plate with convection matches the NAFEMS T4 benchmark" {
  air = trifem.Condition.exchange(coefficient: 750.0, ambient: 0.0)
  var plate =
    framed(["a"], right: air, top: air, bottom: :fixed(100.0), a: Material { conductivity: 52.0 })
  for edit point in plate.mesh.points { point.x *= 0.6 }
  expect value_at(trifem.solve(plate, options), 0.6, 0.2).is_near(18.25, 0.05)
}

test "a checkerboard conducts as the geometric mean of its materials" {
  board =
    framed(["ab", "ba"], left: :fixed(1.0), right: :fixed(0.0), b: Material { conductivity: 9.0 })
  expect trifem.solve(board, options).inflows["left"].is_near(3.0, 0.01)
}

test "a very strong exchange acts as a fixed value" {
  bath = trifem.Condition.exchange(coefficient: 1e20, ambient: 1.0)
  solution = trifem.solve(elbow(top: bath), options)
  expect solution.inflows["top"].is_near(elbow_conductance, 1e-3)
}

// With a drop of 1, what a solution conducts above the true `conductance` is its squared error.
fn expect_honest(problem: Problem, conductance: F64, tolerance: Tolerance) {
  solution = trifem.solve(problem, Options { ..options, tolerance })
  last = solution.history[solution.history.size - 1]
  expect (solution.inflows["left"] - conductance).sqrt() <= last.error
}

// It's a wedge of a ring, whose ends are too short to be told from arcs.
test "a long tapered strip isn't taken for a straight one" {
  length = each(300.0, 1e4, 1e5)
  var taper = framed(["a"], left: :fixed(1.0), right: :fixed(0.0))
  for edit point in taper.mesh.points {
    point = Point { x: length * point.x, y: (point.y - 0.5) * (5.0 - 4.0 * point.x) }
  }

  expect_honest(taper, 2.0 * (2.0 / length).atan() / 5.0.ln(), each(0.1, 0.01))
}

// This is the textbook's formula, for a fin that's a thousand times as long as it's thick.
test "a thin cooling fin's error isn't overlooked" {
  var fin = framed(["a"], left: :fixed(1.0), top: :exchange(coefficient: 4e-6, ambient: 0.0))
  for edit point in fin.mesh.points { point.x *= 1000.0 }
  expect_honest(fin, 2e-3 * 2.0.tanh(), each(0.1, 0.01))
}

test "the error isn't overlooked where two very different materials meet crosswise" {
  good = Material { conductivity: each(100.0, 1e4, 1e8) }
  board = framed(["ab", "ba"], left: :fixed(1.0), right: :fixed(0.0), b: good)
  expect_honest(board, good.conductivity.sqrt(), 0.3)
}

// The plate is symmetric, so the loose piece of copper is halfway between the two voltages.
test "copper in an insulator takes its voltage or is refused, beside a large current" {
  (quartz, ptfe) = (1e-18, 1e-24)
  copper = Material { conductivity: 6e7 }
  insulator = Material { conductivity: each(quartz, ptfe, 1e-30) }
  rows = ["aa aa", "aaaaa", "bbbbb", "bbabb", "bbbbb"]
  board = framed(rows, left: :fixed(0.7), right: :fixed(0.1), a: copper, b: insulator)
  solution = trifem.solve(board, Options { share: 1, max_rounds: 5 }) catch OutOfRange(_) {
    expect insulator.conductivity <= ptfe
    return
  }

  expect value_at(solution, 2.5, 1.5).is_near(0.4, 1e-3)
}
