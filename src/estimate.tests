import ./problem { Material, Problem }
import ./samples { framed, scattered }

fn estimate_of(problem: Problem, rounds: Int) -> Estimate {
  physics = Physics(problem, Triangulation(problem.mesh))
  refined = scattered(problem.mesh, rounds)
  Estimate(refined, physics, field.solve(refined, physics))
}

test "an exact field has no error, though its gradient jumps between materials" {
  left = each(Condition.fixed(1.0), Condition.inflow(1.0), Condition.exchange(2.0, 1.0))
  wall = framed(["ab"], left: left, right: :fixed(0.0), b: Material { conductivity: 50.0 })
  expect estimate_of(wall, 3).relative_error < 1e-14
}

expect estimate_of(framed(["a"], left: :fixed(0.7)), 3).relative_error == 0.0

// Every vertex is fixed at 0, so the inflow of 6 along the top is all jump.
test "an inflow that the field doesn't carry counts against the triangle beside it" {
  found = estimate_of(framed(["a"], left: :fixed(0.0), right: :fixed(0.0), top: :inflow(6.0)), 0)
  expect found.squared_errors == [0.0, 9.0]
  expect found.relative_error == 1.0
}

test "a source counts even where there's no jump" {
  heater = Material { conductivity: 2.0, source: 12.0 }
  found = estimate_of(framed(["a"], left: :fixed(0.0), right: :fixed(0.0), a: heater), 0)
  expect found.squared_errors.all(squared => squared.is_near(3.0, 1e-12))
}

// The slab's true flux is source * (x - 1, 0). The middles of a triangle's sides integrate the
// squared difference exactly.
test "the estimate is between the true error and twice that" {
  heater = Material { conductivity: each(1e-9, 40.0), source: 3.0 }
  slab = framed(["aa"], left: :fixed(0.0), right: :fixed(0.0), a: heater)
  physics = Physics(slab, Triangulation(slab.mesh))
  refined = scattered(slab.mesh, each(0, 4, 8))
  solved = field.solve(refined, physics)
  var squared_error = 0.0
  for at, flux in solved.fluxes(refined, physics) {
    for (_, from, to) in refined.cells[at].turns() {
      x = (refined.points[from].x + refined.points[to].x) / 2.0
      miss = (flux.x - 3.0 * (x - 1.0)).hypot(flux.y)
      squared_error += miss * miss / heater.conductivity * refined.area(refined.cells[at]) / 3.0
    }
  }

  expect 1.0 <= Estimate(refined, physics, solved).error / squared_error.sqrt() <= 2.0
}

test "errors whose squares don't fit a float are refused" {
  extreme = framed(["a"], left: :fixed(0.0), top: :inflow(each(1e-200, 1e200)))
  expect estimate_of(extreme, 2) fails OutOfRange {}
}

test "an inflow too faint to square doesn't pass for an exact answer" {
  faint = framed(["a"], left: :fixed(0.0), right: :fixed(0.0), top: :inflow(1e-200))
  expect estimate_of(faint, 0) fails OutOfRange {}
}

// The corners' values are 0, 1/2, 1 and 0, so the lower triangle's flux is (-1/2, -1/2) and the
// upper one's is (-1, 0). Each side adds length^2 * jump^2 / conductance / 4.
test "one square with a source and an exchange matches an estimate by hand" {
  heater = Material { conductivity: 1.0, source: 6.0 }
  found = estimate_of(framed(["a"], left: :fixed(0.0), right: :exchange(3.0, 0.0), a: heater), 0)

  diagonal = 2.0 * 0.5 / (1.0 + 1.0) / 4.0
  bottom = 0.25 / 4.0
  right = 7.75 / (1.0 + 3.0) / 4.0  // The jump grows from 2 to 3.5, so its mean square is 7.75.
  source = 36.0 * 2.0 * 0.5 / 24.0
  expect found.squared_errors[0].is_near(diagonal / 2.0 + bottom + right + source, 1e-14)
  expect found.squared_errors[1].is_near(diagonal / 2.0 + source, 1e-14)

  (squared_error, energy) = (diagonal + bottom + right + 2.0 * source, 0.25 + 0.5)
  expect found.error.is_near(squared_error.sqrt(), 1e-14)
  expect found.relative_error.is_near((squared_error / (energy + squared_error)).sqrt(), 1e-14)
}

test "a source too faint to square doesn't either, beside a material that has none" {
  glow = Material { conductivity: 1.0, source: 1e-200 }
  faint = framed(["a", "b"], left: :fixed(0.0), right: :fixed(0.0), b: glow)
  expect estimate_of(faint, 0) fails OutOfRange {}
}

// The field's energy is 1e-300, which fits a float, but the square of an error of 1e-13 wouldn't.
test "an energy that leaves no room for small errors is refused" {
  faint = framed(["a ", "aa"], right: :fixed(0.0), top: :fixed(1e-150))
  expect estimate_of(faint, 0) fails OutOfRange {}
}

expect are_too_faint([Vec2.zero(), Vec2 { x: 0.0, y: -1e-310 }])
expect not are_too_faint([Vec2 { x: 1e-300, y: 0.0 }, Vec2 { x: 0.0, y: -1e-310 }])
