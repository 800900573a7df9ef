import ../fixtures/samples { elbow, framed }
import ./problem { Condition, Material, Problem }
import ./refinements { scattered }

fn estimate_of(problem: Problem, rounds: Int) -> Estimate {
  physics = Physics(problem, Triangulation(problem.mesh))
  refined = scattered(problem.mesh, rounds)
  Estimate(refined, physics, field.solve(refined, physics))
}

test "an exact field has no error, though its gradient jumps between materials" {
  left = each(Condition.fixed(1.0), Condition.inflow(1.0), Condition.exchange(2.0, 1.0))
  wall = framed(["ab"], left: left, right: :fixed(0.0), b: Material { conductivity: 50.0 })
  expect estimate_of(wall, 3).relative_error < 1e-14
}

expect estimate_of(framed(["a"], left: :fixed(0.7)), 3).relative_error == 0.0

// Every vertex is fixed at 0, so the inflow of 6 along the top is all jump. It has to go to the
// diagonal, and from there half goes to each fixed side. Each of those steps has a conductance
// of 2.
test "an inflow that the field doesn't carry counts all the way to a fixed edge" {
  found = estimate_of(framed(["a"], left: :fixed(0.0), right: :fixed(0.0), top: :inflow(6.0)), 0)
  expect found.squared_errors[0].is_near(9.0 / 2.0, 1e-14)
  expect found.squared_errors[1].is_near(36.0 / 2.0 + 9.0 / 2.0, 1e-14)
  expect found.relative_error == 1.0
}

// Each side gets 2 from each of its triangles, and each step now has a conductance of 4. Spreading
// the source to the sides takes an energy of 1.
test "a source counts even where there's no jump" {
  heater = Material { conductivity: 2.0, source: 12.0 }
  found = estimate_of(framed(["a"], left: :fixed(0.0), right: :fixed(0.0), a: heater), 0)
  expect found.squared_errors.all(squared => squared.is_near(4.0 / 4.0 + 16.0 / 4.0 + 1.0, 1e-12))
}

// The corners' values are 0, 1/2, 1 and 0, so the lower triangle's flux is (-1/2, -1/2) and the
// upper one's is (-1, 0). With the source, that leaves 1.5 at the bottom, 1 at the top, 1 at the
// diagonal and -1.75 at the right. So the diagonal passes on 1.75 to the right and to the left.
test "one square with a source and an exchange matches an estimate by hand" {
  heater = Material { conductivity: 1.0, source: 6.0 }
  found = estimate_of(framed(["a"], left: :fixed(0.0), right: :exchange(3.0, 0.0), a: heater), 0)

  (source, uneven_exchange) = (36.0 * 4.0 * 0.5 / 144.0, 3.0 * 0.25 / 12.0)
  lower = 1.5 * 1.5 / 2.0 + 1.75 * 1.75 / 2.0 + source + uneven_exchange
  upper = 1.0 / 2.0 + 1.75 * 1.75 / 2.0 + source
  expect found.squared_errors[0].is_near(lower, 1e-14)
  expect found.squared_errors[1].is_near(upper, 1e-14)

  (squared_error, energy) = (lower + upper, 0.25 + 0.5)
  expect found.error.is_near(squared_error.sqrt(), 1e-14)
  expect found.relative_error.is_near((squared_error / (energy + squared_error)).sqrt(), 1e-14)
}

// The slab's true flux is source * (x - 1, 0). The middles of a triangle's sides integrate the
// squared difference exactly.
test "the estimate is between the true error and twice that" {
  heater = Material { conductivity: each(1e-9, 40.0), source: 3.0 }
  slab = framed(["aa"], left: :fixed(0.0), right: :fixed(0.0), a: heater)
  physics = Physics(slab, Triangulation(slab.mesh))
  refined = scattered(slab.mesh, each(0, 4, 8))
  solved = field.solve(refined, physics)
  var squared_error = 0.0
  for at, flux in solved.fluxes(refined, physics) {
    for (_, from, to) in refined.cells[at].turns() {
      x = (refined.points[from].x + refined.points[to].x) / 2.0
      miss = (flux.x - 3.0 * (x - 1.0)).hypot(flux.y)
      squared_error += miss * miss / heater.conductivity * refined.area(refined.cells[at]) / 3.0
    }
  }

  expect 1.0 <= Estimate(refined, physics, solved).error / squared_error.sqrt() <= 2.0
}

test "errors whose squares don't fit a float are refused" {
  extreme = framed(["a"], left: :fixed(0.0), top: :inflow(each(1e-200, 1e200)))
  expect estimate_of(extreme, 2) fails OutOfRange {}
}

test "an inflow too faint to square doesn't pass for an exact answer" {
  faint = framed(["a"], left: :fixed(0.0), right: :fixed(0.0), top: :inflow(1e-200))
  expect estimate_of(faint, 0) fails OutOfRange {}
}

test "a source too faint to square doesn't pass for an exact answer, beside a material with none" {
  glow = Material { conductivity: 1.0, source: 1e-200 }
  faint = framed(["a", "b"], left: :fixed(0.0), right: :fixed(0.0), b: glow)
  expect estimate_of(faint, 0) fails OutOfRange {}
}

// The field's energy is 1e-300, which fits a float, but the square of an error of 1e-13 wouldn't.
test "an energy that leaves no room for small errors is refused" {
  faint = elbow(top: :fixed(1e-150))
  expect estimate_of(faint, 0) fails OutOfRange {}
}

expect are_too_faint([Vec2.zero(), Vec2 { x: 0.0, y: -1e-310 }])
expect not are_too_faint([Vec2 { x: 1e-300, y: 0.0 }, Vec2 { x: 0.0, y: -1e-310 }])
