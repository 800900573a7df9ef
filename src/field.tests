import ../fixtures/samples { framed }
import ./geometry { Point }
import ./problem { Material, Problem }
import ./refinements { scattered }

// Linear elements reproduce a field that's linear in each material, on any mesh.
fn expect_exact(problem: Problem, flux: Vec2<F64>, exact: fn(Point) -> F64) {
  physics = Physics(problem, Triangulation(problem.mesh))
  mesh = scattered(problem.mesh, each(0, 5))
  field = solve(mesh, physics)
  for at, value in field.values() { expect value.is_near(exact(mesh.points[at]), 1e-12) }
  for found in field.fluxes(mesh, physics) {
    expect (found - flux).length() <= 1e-9 * flux.length()
  }
}

test "two layers share the drop between two fixed values by their resistances" {
  wall = framed(["ab"], left: :fixed(8.0), right: :fixed(0.0), b: Material { conductivity: 3.0 })
  expect_exact(
    wall,
    Vec2 { x: 6.0, y: 0.0 },
    point => max(8.0 - 6.0 * point.x, 4.0 - 2.0 * point.x),
  )
}

test "an inflow leaves by exchange, with no fixed value" {
  slab = framed(["aa"], top: :exchange(coefficient: 2.0, ambient: 20.0), bottom: :inflow(6.0))
  expect_exact(slab, Vec2 { x: 0.0, y: 6.0 }, point => 29.0 - 6.0 * point.y)
}

test "a plate that nothing flows through is exactly uniform" {
  still = framed(["aa"], left: :fixed(0.7), top: :exchange(coefficient: 2.0, ambient: 0.7))
  expect_exact(still, Vec2.zero(), _ => 0.7)
}

test "the current through glass is found in the copper on either side of it" {
  (copper, glass) = (Material { conductivity: 6e7 }, Material { conductivity: 1e-12 })
  stack = framed(["ababa"], left: :fixed(5.0), right: :fixed(3.0), a: copper, b: glass)
  expect_exact(stack, Vec2 { x: 1e-12, y: 0.0 }, point => {
    5.0 - (point.x - 1.0).clamp(0.0, 1.0) - (point.x - 3.0).clamp(0.0, 1.0)
  })
}

// The free corners' equations are 2 * u1 + 0 * u2 = 1 and 0 * u1 + 2 * u2 = 2, as the exchange adds
// 1 to each diagonal and cancels the -1/2 between them.
test "one square with a source and an exchange matches a calculation by hand" {
  heater = Material { conductivity: 1.0, source: 6.0 }
  problem = framed(["a"], left: :fixed(0.0), right: :exchange(3.0, 0.0), a: heater)
  mesh = Triangulation(problem.mesh)
  expect solve(mesh, Physics(problem, mesh)).values() == [0.0, 0.5, 1.0, 0.0]
}

test "a field that overflows is refused" {
  problem = framed(["a"], left: :fixed(0.0), a: Material { conductivity: 1e-200, source: 1e200 })
  mesh = Triangulation(problem.mesh)
  expect solve(mesh, Physics(problem, mesh)) fails OutOfRange {}
}

test "one material whose conductivity has underflowed is enough for a refusal" {
  problem =
    framed(["ab"], left: :fixed(0.0), right: :fixed(1.0), b: Material { conductivity: 1e-320 })
  mesh = Triangulation(problem.mesh)
  expect solve(mesh, Physics(problem, mesh)) fails OutOfRange {}
}
